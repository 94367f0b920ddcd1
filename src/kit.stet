// A kit of keycaps, which is bought whole.
import json { Json }
import ./keycap { Label, Length, Name, RowShape }

const max_caps = 500

pub type Money = Decimal(2)
pub type Price = Money where 0 <= it <= 100_000_000
pub type Quantity = Int where 1 <= it <= max_caps

// One line of a kit's contents, which stands for `quantity` physical caps that are all alike.
pub data Cap is Json {
  width: Length,
  height: Length = 1,
  row: RowShape,
  label: Label,
  quantity: Quantity = 1,
}

pub type Caps = List<Cap>
  where 1 <= it.size <= max_caps and it.sum(cap => cap.quantity) <= max_caps,
    "must have 1 to 500 caps in all"

// `shop` tells a buyer where it's sold.
pub data Kit is Json { name: Name, shop: Name, price: Price, caps: Caps }

// A kit as a list or a plan shows it.
pub data KitSummary is Json { id: Text, name: Text, shop: Text, price: Price }

pub fn KitSummary.new(id: Str, kit: Kit) -> KitSummary {
  KitSummary { id, name: kit.name, shop: kit.shop, price: kit.price }
}

// What keys and caps have in common. Lengths are in units, where a letter key is 1 by 1.
import unicode

pub type Units = Decimal(3)
pub type Length = Units where 0 < it <= 100

// Labels and row shapes are compared as they're written, so a stray space would hide a match.
fn is_trimmed(text: Str) -> Bool { unicode.trim(text) == text }

// What's printed on a cap. It's empty for a blank one, such as a space bar.
pub type Label = Text
  where it.size <= 64 and is_trimmed(it), "must have at most 64 bytes, and no space at either end"

// The sculpt of a cap, such as "R3".
pub type RowShape = Text
  where 1 <= it.size <= 64 and is_trimmed(it), "must have 1 to 64 bytes, and no space at either end"

pub type Name = Text
  where 1 <= it.size <= 200 and is_trimmed(it),
    "must have 1 to 200 bytes, and no space at either end"

pub fn are_distinct(names: [Text]) -> Bool { Set.of(names).size == names.size }

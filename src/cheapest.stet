// Finds the cheapest combination of kits that covers a board. A shortlist is short, so this tries
// every combination, in order of price.
import ./cover { covers, Piece, Stock }
import ./kit { Kit, Money }

// A combination of kits, which has a Bool for each one on the shortlist.
pub data Order { buys: List<Bool>, total: Money }

pub spec fn cents(kits: [Kit], buys: [Bool]) -> Int {
  range_list(0, kits.size).sum(at => if buys.get(at) == true { kits[at].price.units } else { 0 })
}

// Among orders of the same price, it prefers fewer kits, and then those earlier on the shortlist.
pub fn cheapest_order(stock: Stock) -> Order? {
  claim if result is some(order) {
    order.total.units == cents(stock.build.kits, order.buys)
      and any pieces: List<Piece> { covers(stock.build, order.buys, pieces) }
  }

  claim every buys: List<Bool> {
    every pieces: List<Piece> {
      if covers(stock.build, buys, pieces) {
        result is some(order) and order.total.units <= cents(stock.build.kits, buys)
      }
    }
  }

  kits = stock.build.kits
  orders = combinations(kits.size)
    .map(buys => Order { buys, total: total_of(kits, buys) })
    .sorted_by(order => (order.total.units, order.buys.count(is_bought => is_bought)))
  orders.first_where(order => stock.is_covered_by(order.buys))
}

fn total_of(kits: [Kit], buys: [Bool]) -> Money {
  proved require buys.size == kits.size
  claim result.units == cents(kits, buys)

  var total: Money = 0
  for at, kit in kits {
    if buys[at] { total += kit.price }
  }

  total
}

// Every list of `count` Bools, with true before false.
fn combinations(count: Size) -> List<List<Bool>> {
  claim terminates
  claim every buys in result { buys.size == count }
  claim every buys: List<Bool> {
    if buys.size == count { result.has(buys) }
  }

  if count == 0 { return [[]] }

  // allow(deep-input): it goes one level deeper for each kit on the shortlist
  shorter = combinations(count - 1)
  all = shorter.map(rest => List<Bool>() + [true] + rest)
    + shorter.map(rest => List<Bool>() + [false] + rest)
  prove every buys: List<Bool> {
    if buys.size == count { all.has(buys) }
  } by {
    prove shorter.has(buys[1..])
  }

  all
}

// Finds the cheapest combination of kits that covers a board, together with the member's free caps.
// A shortlist is short, so this tries every combination, in order of price.
import ./cover { covers, Piece, Stock }
import ./kit { Kit, Money }

// A combination of kits, which has a Bool for each one on the shortlist.
pub data Order { buys: List<Bool>, total: Money }

pub spec fn cents(kits: [Kit], buys: [Bool]) -> Int {
  range_list(0, kits.size).sum(at => if buys.get(at) == true { kits[at].price.units } else { 0 })
}

// Among orders of the same price, fewer kits win, and then those earlier on the shortlist.
pub spec fn wins_tie(a: [Bool], b: [Bool]) -> Bool {
  (a_count, b_count) = (a.count(is_bought => is_bought), b.count(is_bought => is_bought))
  a_count < b_count or (a_count == b_count and is_as_early(a, b))
}

// Whether the first kit that only one of them has, if there is one, is in `a`.
pub spec fn is_as_early(a: [Bool], b: [Bool]) -> Bool {
  if a.is_empty() or b.is_empty() { return true }
  if a[0] == b[0] { is_as_early(a[1..], b[1..]) } else { a[0] }
}

pub fn cheapest_order(stock: Stock) -> Order? {
  claim if result is some(order) {
    order.total.units == cents(stock.problem.kits, order.buys)
      and any pieces: List<Piece> { covers(stock.problem, order.buys, pieces) }
  }

  claim every buys: List<Bool> {
    every pieces: List<Piece> {
      if covers(stock.problem, buys, pieces) {
        result is some(order) and order.total.units <= cents(stock.problem.kits, buys)
      }
    }
  }

  claim every buys: List<Bool> {
    every pieces: List<Piece> {
      if covers(stock.problem, buys, pieces)
          and result is some(order)
          and order.total.units == cents(stock.problem.kits, buys) {
        wins_tie(order.buys, buys)
      }
    }
  }

  kits = stock.problem.kits
  all = combinations(kits.size).map(buys => Order { buys, total: total_of(kits, buys) })

  orders = by_preference(all)
  prove every buys: List<Bool> {
    if buys.size == kits.size {
      any order in orders { order.buys == buys }
    }
  }

  prove every order in orders {
    order.buys.size == kits.size and order.total.units == cents(kits, order.buys)
  }

  orders.first_where(order => stock.is_covered_by(order.buys))
}

// The sort is stable, which keeps the earlier kits ahead.
fn by_preference(orders: [Order]) -> List<Order> {
  proved require every j in 0..orders.size {
    every i in 0..=j { is_as_early(orders[i].buys, orders[j].buys) }
  }

  claim every order in orders { result.has(order) }
  claim every order in result { orders.has(order) }
  claim every j in 0..result.size {
    every i in 0..=j {
      result[i].total.units < result[j].total.units
        or (result[i].total.units == result[j].total.units
          and wins_tie(result[i].buys, result[j].buys))
    }
  }

  orders.sorted_by(order => (order.total.units, order.buys.count(is_bought => is_bought)))
}

fn total_of(kits: [Kit], buys: [Bool]) -> Money {
  proved require buys.size == kits.size
  claim result.units == cents(kits, buys)

  var total: Money = 0
  for at, kit in kits {
    if buys[at] { total += kit.price }
  }

  total
}

// Every list of `count` Bools, with true before false.
fn combinations(count: Size) -> List<List<Bool>> {
  claim terminates
  claim every buys in result { buys.size == count }
  claim every buys: List<Bool> {
    if buys.size == count { result.has(buys) }
  }

  claim every j in 0..result.size {
    every i in 0..=j { is_as_early(result[i], result[j]) }
  }

  if count == 0 { return [[]] }

  // allow(deep-input): it goes one level deeper for each kit on the shortlist
  shorter = combinations(count - 1)
  all = shorter.map(rest => List<Bool>() + [true] + rest)
    + shorter.map(rest => List<Bool>() + [false] + rest)
  prove every buys: List<Bool> {
    if buys.size == count { all.has(buys) }
  } by {
    prove shorter.has(buys[1..])
  }

  all
}

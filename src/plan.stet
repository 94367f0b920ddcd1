// Solves a Problem: what to buy and where each cap goes, or what's missing.
import graph
import ./assignment { Difference }
import ./cheapest { cents, Order, wins_tie }
import ./cover { Problem, covers, covers_all_but, Piece, Stock }
import ./fit { Form }
import ./layout { Key }

pub type Plan =
  | covered(order: Order, pieces: List<Piece>)  // Key i takes `pieces[i]`.
  | missing(keys: List<Key>)                    // These are left bare even if every kit is bought.

pub fn plan_for(problem: Problem) -> Plan {
  claim if result is :covered(order, pieces) {
    covers(problem, order.buys, pieces) and order.total.units == cents(problem.kits, order.buys)
  }

  // Nobody is told that their kits fall short when they don't, or pays more than they have to.
  claim every buys: List<Bool> {
    every pieces: List<Piece> {
      if covers(problem, buys, pieces) {
        result is :covered(order, _)
          and order.total.units <= cents(problem.kits, buys)
          and (order.total.units < cents(problem.kits, buys) or wins_tie(order.buys, buys))
      }
    }
  }

  // Someone who finds caps for the missing keys won't then discover that another is missing.
  claim if result is :missing(keys) {
    any pieces: List<Piece?> { covers_all_but(problem, keys, pieces) }
  }

  stock = Stock(problem)
  order = cheapest.cheapest_order(stock) else return :missing(bare_keys(stock))
  :covered(order, assign(stock, order.buys))
}

fn assign(stock: Stock, buys: [Bool]) -> List<Piece> {
  proved require buys.size == stock.problem.kits.size
  claim covers(stock.problem, buys, result)

  var pieces = List<Piece>()
  for at in checked_fit(stock, stock.candidates_in(buys)) {
    pieces.push(stock.pieces[at else panic("the order covers every key")])
  }

  pieces
}

fn bare_keys(stock: Stock) -> List<Key> {
  claim any pieces: List<Piece?> { covers_all_but(stock.problem, result, pieces) }

  pieces = checked_fit(stock, stock.candidates).map(cap => cap.map(at => stock.pieces[at]))
  var bare = List<Key>()
  for key, piece in pieces {
    invariant bare
      == range_list(0, key).filter(at => pieces[at] is none).map(at => stock.problem.keys[at])

    if piece is none { bare.push(stock.problem.keys[key]) }
  }

  prove covers_all_but(stock.problem, bare, pieces)
  bare
}

// The library's assignment isn't proved, so it's checked before anyone relies on it.
fn checked_fit(stock: Stock, candidates: [List<Size>]) -> List<Size?> {
  claim result.size == candidates.size
  claim every key, cap in result {
    if cap is some(at) { candidates[key].has(at) and not result[..key].has(cap) }
  }

  proposed = closest_fit(stock, candidates)
  for key, cap in proposed {
    if cap is some(at) and (not candidates[key].has(at) or proposed[..key].has(cap)) {
      panic("a key's cap fits, and is its own")
    }
  }

  proposed
}

// Returns a cap for as many keys as can have one, with as few substitutions as that allows. Just
// any matching wouldn't do, since under "any label" it could put the W cap on Q, and the Q cap on
// W.
fn closest_fit(stock: Stock, candidates: [List<Size>]) -> List<Size?> {
  (key_count, cap_count) = (candidates.size, stock.pieces.size)
  misfit = u32(2 * key_count + 1)  // One bare key is worse than two substitutions on every key.
  keys = stock.problem.keys.map(key => Form.of_key(key))
  caps = stock.pieces.map(piece => Form.of_cap(stock.problem.cap(piece)))
  var costs = List.filled(key_count * cap_count, misfit)
  for key, fitting in candidates {
    for at in fitting {
      costs[key * cap_count + at] = u32(differences(keys[key], caps[at]).size)
    }
  }

  var fitted = List<Size?>()
  for key, column in graph.min_cost_assignment(key_count, cap_count, costs) {
    fitted.push(
      if column is some(at) and costs[key * cap_count + at] < misfit { Int(at) } else { none }
    )
  }

  fitted
}

// What's substituted when this cap goes on this key.
pub fn differences(key: Form, cap: Form) -> List<Difference> {
  var found = List<Difference>()
  if cap.row != key.row { found.push(:row) }
  if cap.label != key.label { found.push(:label) }
  found
}

// The planner takes each mention on a shortlist for a kit of its own, but a reply names all copies
// of a kit by one id. This proves that a reply still counts on no more caps than those copies have.
import ./cover { Piece, Problem }
import ./kit { Kit }

// Whether each kit has an id, and those that share one are copies of the same kit.
pub spec fn are_ids_of(ids: [Text], kits: [Kit]) -> Bool {
  ids.size == kits.size and every a in 0..ids.size {
    every b in 0..ids.size { ids[a] != ids[b] or kits[a] == kits[b] }
  }
}

// This and `copies_bought` look at just the first `count` places of the shortlist.
pub spec fn is_from_copy(piece: Piece, ids: [Text], id: Str, count: Int) -> Bool {
  piece.source is :kit(at) and at < count and ids.get(at) == id
}

pub spec fn copies_bought(buys: [Bool], ids: [Text], id: Str, count: Int) -> Int {
  range_list(0, count).count(at => buys.get(at) == true and ids.get(at) == id)
}

// The copies of the kit at `at` give no more caps of a line than those that are bought have in all.
pub proof fn copies_arent_overdrawn(
  problem: Problem,
  buys: [Bool],
  pieces: [Piece],
  ids: [Text],
  at: Size,
  line: Size,
  count: Size,
) {
  require cover.covers(problem, buys, pieces), are_ids_of(ids, problem.kits)
  require at < ids.size, line < problem.kits[at].caps.size, count <= ids.size
  claim pieces.count(piece => is_from_copy(piece, ids, ids[at], count) and piece.line == line)
    <= problem.kits[at].caps[line].quantity * copies_bought(buys, ids, ids[at], count)

  if count > 0 {
    (id, last) = (ids[at], count - 1)
    copies_arent_overdrawn(problem, buys, pieces, ids, at, line, last)
    cover.line_isnt_overdrawn(problem, pieces, :kit(last), line)
    earlier = pieces.count(piece => is_from_copy(piece, ids, id, last) and piece.line == line)
    in_all = pieces.count(piece => is_from_copy(piece, ids, id, count) and piece.line == line)
    if buys[last] and ids[last] == id {
      prove in_all
        == earlier + pieces.count(piece => piece.source == :kit(last) and piece.line == line)
    } else {
      prove in_all == earlier
    }
  }
}

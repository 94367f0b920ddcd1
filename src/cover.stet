// Whether a member's free caps and some of their shortlisted kits cover their board.
import ./fit { fits }
import ./kit { Cap, Kit }
import ./layout { Key }
import ./matching
import ./owned { OwnedLine }
import ./tolerance { Tolerance }

// The planner's input. `kits` is a member's shortlist, and `sets` are caps that they own.
pub data Problem {
  keys: List<Key>,
  kits: List<Kit>,
  sets: List<List<OwnedLine>> = [],
  tolerances: List<Tolerance>,
}

// A position in a Problem's `kits`, or in its `sets`.
pub type Source = kit(Size) | set(Size)

// One physical cap: a kit or a set, a line of its contents, and which of that line's free caps.
pub data Piece { source: Source, line: Size, nth: Size }

// Whether the sets and the kits that `buys` marks cover the board, with `pieces[i]` on key i.
pub spec fn covers(problem: Problem, buys: [Bool], pieces: [Piece]) -> Bool {
  buys.size == problem.kits.size
    and pieces.size == problem.keys.size
    and are_different(pieces)
    and every key, piece in pieces {
      exists(problem, piece)
        and (piece.source is not :kit(at) or buys[at])
        and fits_on(problem, problem.keys[key], piece)
    }
}

// Whether the sets and the whole shortlist cover the board but for the `bare` keys, which are those
// whose piece is none.
pub spec fn covers_all_but(problem: Problem, bare: [Key], pieces: [Piece?]) -> Bool {
  pieces.size == problem.keys.size
    and bare
      == range_list(0, pieces.size).filter(at => pieces[at] is none).map(at => problem.keys[at])
    and every key, placed in pieces {
      if placed is some(piece) {
        exists(problem, piece)
          and fits_on(problem, problem.keys[key], piece)
          and every other in 0..key { pieces[other] != piece }
      }
    }
}

pub spec fn exists(problem: Problem, piece: Piece) -> Bool {
  piece.nth < supply(problem, piece.source, piece.line)
}

// How many caps a line has to offer, which is none if there's no such line.
pub spec fn supply(problem: Problem, source: Source, line: Size) -> Int {
  match source {
    :kit(at) => problem.kits.get(at)?.caps.get(line)?.quantity else 0
    :set(at) => problem.sets.get(at)?.get(line)?.free else 0
  }
}

pub spec fn cap_of(problem: Problem, piece: Piece) -> Cap? {
  match piece.source {
    :kit(at) => problem.kits.get(at)?.caps.get(piece.line)
    :set(at) => problem.sets.get(at)?.get(piece.line)?.cap
  }
}

pub spec fn fits_on(problem: Problem, key: Key, piece: Piece) -> Bool {
  cap_of(problem, piece) is some(cap) and fits(key, cap, problem.tolerances)
}

pub spec fn are_different(pieces: [Piece]) -> Bool {
  every a in 0..pieces.size {
    every b in 0..pieces.size { a == b or pieces[a] != pieces[b] }
  }
}

// Different pieces take no more caps from a line than it has.
pub proof fn line_isnt_overdrawn(problem: Problem, pieces: [Piece], source: Source, line: Size) {
  require are_different(pieces), every piece in pieces { exists(problem, piece) }
  claim pieces.count(piece => piece.source == source and piece.line == line)
    <= supply(problem, source, line)

  taken = pieces.filter(piece => piece.source == source and piece.line == line)
  pigeonhole_in_range(taken, piece => piece.nth, 0, supply(problem, source, line))
}

pub fn Problem.cap(self, piece: Piece) -> Cap {
  proved require exists(self, piece)
  claim cap_of(self, piece) == result

  match piece.source {
    :kit(at) => @kits[at].caps[piece.line]
    :set(at) => @sets[at][piece.line].cap
  }
}

fn Problem.pieces(self) -> List<Piece> {
  claim are_different(result)
  claim every piece: Piece { result.has(piece) == exists(self, piece) }

  var pieces = List<Piece>()
  for at, lines in @sets {
    invariant every piece: Piece {
      pieces.has(piece) == (exists(self, piece) and piece.source is :set(set) and set < at)
    }

    pieces.append(unpack(:set(at), lines.map(line => line.free)))
  }

  for at, listed in @kits {
    invariant every piece: Piece {
      pieces.has(piece) == (exists(self, piece) and (piece.source is not :kit(kit) or kit < at))
    }

    pieces.append(unpack(:kit(at), listed.caps.map(cap => cap.quantity)))
  }

  pieces
}

// `counts` says how many caps each line has.
fn unpack(source: Source, counts: [Size]) -> List<Piece> {
  claim are_different(result)
  claim every piece: Piece {
    result.has(piece)
      == (piece.source == source and piece.line < counts.size and piece.nth < counts[piece.line])
  }

  var pieces = List<Piece>()
  for line, count in counts {
    for nth in 0..count {
      invariant every piece: Piece {
        pieces.has(piece)
          == (piece.source == source
            and ((piece.line < line and piece.nth < counts[piece.line])
              or (piece.line == line and piece.nth < nth)))
      }

      pieces.push(Piece { source, line, nth })
    }
  }

  pieces
}

// Every free cap in the sets and on the shortlist, and for each key the positions of those that fit
// it.
pub type Stock {
  pub readonly problem: Problem,
  pub readonly pieces: List<Piece>,
  pub readonly candidates: List<List<Size>>,
}
  claim are_different(@pieces)
  claim every piece in @pieces { exists(@problem, piece) }
  claim every piece: Piece {
    if exists(@problem, piece) { @pieces.has(piece) }
  }
  claim @candidates.size == @problem.keys.size and matching.are_below(@candidates, @pieces.size)
  claim every key in 0..@candidates.size {
    every at, piece in @pieces {
      @candidates[key].has(at) == fits_on(@problem, @problem.keys[key], piece)
    }
  }

pub fn Stock.new(take problem: Problem) -> Stock {
  claim result.problem == problem

  pieces = problem.pieces()
  caps = pieces.map(piece => problem.cap(piece))
  candidates = fit.candidates(problem.keys, caps, problem.tolerances)
  Stock { problem, pieces, candidates }
}

// For each key, its candidates that are in the sets, or in the kits that `buys` marks.
pub fn Stock.candidates_in(self, buys: [Bool]) -> List<List<Size>> {
  proved require buys.size == @problem.kits.size
  claim result.size == @candidates.size and matching.are_below(result, @pieces.size)
  claim every key in 0..result.size {
    every at, piece in @pieces {
      result[key].has(at)
        == (@candidates[key].has(at) and (piece.source is not :kit(kit) or buys[kit]))
    }
  }

  is_at_hand = @pieces.map(piece => piece.source is not :kit(kit) or buys[kit])
  @candidates.map(fitting => fitting.filter(at => is_at_hand[at]))
}

pub fn Stock.is_covered_by(self, buys: [Bool]) -> Bool {
  proved require buys.size == @problem.kits.size
  claim result == any pieces: List<Piece> { covers(@problem, buys, pieces) }

  candidates = @candidates_in(buys)
  prove every caps: List<Size> {
    if matching.is_matching(candidates, caps) {
      any pieces: List<Piece> { covers(@problem, buys, pieces) }
    }
  } by {
    prove covers(@problem, buys, caps.map(at => @pieces[at]))
  }

  prove every pieces: List<Piece> {
    if covers(@problem, buys, pieces) {
      any caps: List<Size> { matching.is_matching(candidates, caps) }
    }
  } by {
    prove matching.is_matching(candidates, pieces.map(piece => @pieces.find(piece) else 0))
  }

  matching.can_match(candidates, @pieces.size)
}

// Whether some of a member's shortlisted kits cover their board.
import ./fit { fits }
import ./kit { Cap, Kit }
import ./layout { Key }
import ./matching
import ./tolerance { Tolerance }

// What a member asks about. `kits` is their shortlist.
pub data Build { keys: List<Key>, kits: List<Kit>, tolerances: List<Tolerance> }

// One physical cap: a kit of the shortlist, a line of its contents, and which of that line's caps.
pub data Piece { kit: Size, line: Size, nth: Size }

// Whether the kits that `buys` marks cover the board, with `pieces[i]` on key i.
pub spec fn covers(build: Build, buys: [Bool], pieces: [Piece]) -> Bool {
  buys.size == build.kits.size
    and pieces.size == build.keys.size
    and are_different(pieces)
    and every key, piece in pieces {
      exists(build.kits, piece)
        and buys[piece.kit]
        and fits(build.keys[key], build.kits[piece.kit].caps[piece.line], build.tolerances)
    }
}

// Whether the whole shortlist covers the board but for the `bare` keys, which are those whose piece
// is none.
pub spec fn covers_all_but(build: Build, bare: [Key], pieces: [Piece?]) -> Bool {
  pieces.size == build.keys.size
    and bare
      == range_list(0, pieces.size).filter(at => pieces[at] is none).map(at => build.keys[at])
    and every key, placed in pieces {
      if placed is some(piece) {
        exists(build.kits, piece)
          and fits(build.keys[key], build.kits[piece.kit].caps[piece.line], build.tolerances)
          and every other in 0..key { pieces[other] != piece }
      }
    }
}

pub spec fn exists(kits: [Kit], piece: Piece) -> Bool {
  piece.kit < kits.size
    and piece.line < kits[piece.kit].caps.size
    and piece.nth < kits[piece.kit].caps[piece.line].quantity
}

pub spec fn are_different(pieces: [Piece]) -> Bool {
  every a in 0..pieces.size {
    every b in 0..pieces.size { a == b or pieces[a] != pieces[b] }
  }
}

// Different pieces take no more caps from a line than it has.
pub proof fn line_isnt_overdrawn(kits: [Kit], pieces: [Piece], kit: Int, line: Int) {
  require are_different(pieces), every piece in pieces { exists(kits, piece) }
  require 0 <= kit < kits.size, 0 <= line < kits[kit].caps.size
  claim pieces.count(piece => piece.kit == kit and piece.line == line)
    <= kits[kit].caps[line].quantity

  taken = pieces.filter(piece => piece.kit == kit and piece.line == line)
  pigeonhole_in_range(taken, piece => piece.nth, 0, kits[kit].caps[line].quantity)
}

pub fn Build.cap(self, piece: Piece) -> Cap {
  proved require exists(@kits, piece)

  @kits[piece.kit].caps[piece.line]
}

fn unpack(kits: [Kit]) -> List<Piece> {
  claim are_different(result)
  claim every piece: Piece { result.has(piece) == exists(kits, piece) }

  var pieces = List<Piece>()
  for kit in 0..kits.size {
    for line, cap in kits[kit].caps {
      for nth in 0..cap.quantity {
        invariant every piece: Piece {
          pieces.has(piece)
            == (exists(kits, piece)
              and (piece.kit < kit
                or (piece.kit == kit
                  and (piece.line < line or (piece.line == line and piece.nth < nth)))))
        }

        pieces.push(Piece { kit, line, nth })
      }
    }
  }

  pieces
}

// Every physical cap on the shortlist, and for each key the positions of those that fit it.
pub type Stock {
  pub readonly build: Build,
  pub readonly pieces: List<Piece>,
  pub readonly candidates: List<List<Size>>,
}
  claim are_different(@pieces)
  claim every piece in @pieces { exists(@build.kits, piece) }
  claim every piece: Piece {
    if exists(@build.kits, piece) { @pieces.has(piece) }
  }
  claim @candidates.size == @build.keys.size and matching.are_below(@candidates, @pieces.size)
  claim every key in 0..@candidates.size {
    every at, piece in @pieces {
      @candidates[key].has(at)
        == fits(@build.keys[key], @build.kits[piece.kit].caps[piece.line], @build.tolerances)
    }
  }

pub fn Stock.new(take build: Build) -> Stock {
  claim result.build == build

  pieces = unpack(build.kits)
  caps = pieces.map(piece => build.cap(piece))
  candidates = fit.candidates(build.keys, caps, build.tolerances)
  Stock { build, pieces, candidates }
}

// For each key, its candidates that are in the kits that `buys` marks.
pub fn Stock.candidates_in(self, buys: [Bool]) -> List<List<Size>> {
  proved require buys.size == @build.kits.size
  claim result.size == @candidates.size and matching.are_below(result, @pieces.size)
  claim every key in 0..result.size {
    every at, piece in @pieces {
      result[key].has(at) == (@candidates[key].has(at) and buys[piece.kit])
    }
  }

  @candidates.map(fitting => fitting.filter(at => buys[@pieces[at].kit]))
}

pub fn Stock.is_covered_by(self, buys: [Bool]) -> Bool {
  proved require buys.size == @build.kits.size
  claim result == any pieces: List<Piece> { covers(@build, buys, pieces) }

  candidates = @candidates_in(buys)
  prove every caps: List<Size> {
    if matching.is_matching(candidates, caps) {
      any pieces: List<Piece> { covers(@build, buys, pieces) }
    }
  } by {
    prove covers(@build, buys, caps.map(at => @pieces[at]))
  }

  prove every pieces: List<Piece> {
    if covers(@build, buys, pieces) {
      any caps: List<Size> { matching.is_matching(candidates, caps) }
    }
  } by {
    prove matching.is_matching(candidates, pieces.map(piece => @pieces.find(piece) else 0))
  }

  matching.can_match(candidates, @pieces.size)
}

// Decides whether every key can have a cap to itself, by Kuhn's augmenting paths. Keys and caps are
// numbers here, and `candidates[key]` lists the caps that the key can take.
//
// Giving each key the first free cap isn't enough, since it may be the only one for a later key.

// Whether `caps` gives each key one of its candidates, and no cap to two keys.
pub spec fn is_matching(candidates: [List<Size>], caps: [Size]) -> Bool {
  caps.size == candidates.size and are_candidates(candidates, caps) and are_different(caps)
}

pub spec fn are_candidates(candidates: [List<Size>], caps: [Size]) -> Bool {
  caps.size <= candidates.size and every key, cap in caps { candidates[key].has(cap) }
}

pub spec fn are_different(caps: [Size]) -> Bool {
  every a in 0..caps.size {
    every b in 0..caps.size { a == b or caps[a] != caps[b] }
  }
}

pub spec fn are_below(candidates: [List<Size>], cap_count: Int) -> Bool {
  every caps in candidates {
    every cap in caps { cap < cap_count }
  }
}

pub fn can_match(candidates: [List<Size>], cap_count: Size) -> Bool {
  proved require are_below(candidates, cap_count)
  claim result == any caps: List<Size> { is_matching(candidates, caps) }

  var placed = Placed { caps: [], holders: List.filled(cap_count, none) }
  for key in 0..candidates.size {
    var visited = List.filled(candidates.size, false)
    cap = placed.make_room(candidates, key, edit visited) else {
      prove every caps: List<Size> { not is_matching(candidates, caps) } by {
        too_few_caps(candidates, placed, visited, caps)
      }

      return false
    }

    placed.caps.push(cap)
    placed.holders[cap] = key
  }

  true
}

// The caps of the keys that have one so far, and the key that holds each cap.
type Placed { caps: List<Size>, holders: List<Size?> }
  claim every key, cap in @caps { cap < @holders.size and @holders[cap] == key }
  claim every cap, holder in @holders {
    if holder is some(key) { key < @caps.size and @caps[key] == cap }
  }

// Returns a free cap that `key` can take, after moving keys that aren't yet visited out of the way.
fn Placed.make_room(
  edit self,
  candidates: [List<Size>],
  key: Size,
  edit visited: List<Bool>,
) -> Size? {
  proved require key < candidates.size and visited.size == candidates.size
  proved require are_below(candidates, @holders.size) and are_candidates(candidates, @caps)
  proved require not visited[key]
  decreases visited.count(is_visited => not is_visited)
  claim terminates
  claim @caps.size == (old @caps).size and @holders.size == (old @holders).size
  claim are_candidates(candidates, @caps)
  claim visited.size == candidates.size and visited[key]
  claim every other in 0..visited.size {
    if (old visited)[other] { visited[other] }
  }

  claim every other in 0..@caps.size {
    if other == key or (old visited)[other] { @caps[other] == (old @caps)[other] }
  }

  claim if result is some(cap) { candidates[key].has(cap) and @holders[cap] is none }
  claim if result is none { self == old self }
  claim if result is none {
    every other in 0..visited.size {
      if other == key or (visited[other] and not (old visited)[other]) {
        are_held(candidates[other], @holders, visited)
      }
    }
  }

  visited[key] = true
  if candidates[key].first_where(cap => @holders[cap] is none) is some(free) { return free }

  for done, cap in candidates[key] {
    invariant visited.count(is_visited => not is_visited)
      < (old visited).count(is_visited => not is_visited)
    invariant visited.size == candidates.size and visited[key]
    invariant every other in 0..visited.size {
      if (old visited)[other] { visited[other] }
    }

    invariant are_held(candidates[key][..done], @holders, visited)
    invariant every other in 0..visited.size {
      if other != key and visited[other] and not (old visited)[other] {
        are_held(candidates[other], @holders, visited)
      }
    }

    holder = @holders[cap] else panic("none of the candidates is free")
    if visited[holder] { continue }

    // allow(deep-input): it visits each of a board's keys at most once
    spare = @make_room(candidates, holder, edit visited) else continue
    @caps[holder] = spare
    @holders[spare] = holder
    @holders[cap] = none
    return cap
  }

  none
}

// Whether each of these caps is held by a visited key.
spec fn are_held(caps: [Size], holders: [Size?], visited: [Bool]) -> Bool {
  every cap in caps {
    cap < holders.size and holders[cap] is some(key) and key < visited.size and visited[key]
  }
}

// Hall's argument. When a search fails, the visited keys can take only the caps that they already
// hold, and one of them holds none. So they outnumber their caps, however those are handed out.
proof fn too_few_caps(candidates: [List<Size>], placed: Placed, visited: [Bool], caps: [Size]) {
  require placed.caps.size < candidates.size and visited.size == candidates.size
  require visited[placed.caps.size]
  require every key in 0..visited.size {
    if visited[key] { are_held(candidates[key], placed.holders, visited) }
  }

  claim not is_matching(candidates, caps)

  if is_matching(candidates, caps) {
    count = placed.caps.size
    displaced = range_list(0, count + 1).map(key => displaced_by(placed, visited, caps, key))

    // That maps count + 1 keys to different ones among the first count, which is impossible.
    prove every key in 0..=count { 0 <= displaced[key] < count }
    pigeonhole_in_range(displaced, key => key, 0, count)
  }
}

// The placed key whose cap goes to a visited key under `caps`. Any other key stands for itself.
spec fn displaced_by(placed: Placed, visited: [Bool], caps: [Size], key: Int) -> Int {
  if visited.get(key) == true
      and caps.get(key) is some(cap)
      and placed.holders.get(cap) is some(some(holder)) {
    holder
  } else {
    key
  }
}

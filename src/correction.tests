import ./assignment { AssignedCap, Assignment }
import ./layout { Key }

// Caps that differ in one way each. The first two are the same cap, in two spellings.
type Sample = plain | respelled | wide | tall | other_row | other_label

fn Sample.is_same_as(self, other: Sample) -> Bool {
  self == other or (self, other) is (:plain, :respelled) | (:respelled, :plain)
}

type Few = Int where 1 <= it <= 3
data Line { sample: Sample, quantity: Few }

fn Line.cap(self) -> Cap {
  plain = Cap { width: 1, row: "R1", label: "\u{d6}", quantity: @quantity }
  match @sample {
    :plain => plain
    :respelled => Cap { ..plain, label: "O\u{308}" }
    :wide => Cap { ..plain, width: 1.25 }
    :tall => Cap { ..plain, height: 2 }
    :other_row => Cap { ..plain, row: "R2" }
    :other_label => Cap { ..plain, label: "O" }
  }
}

// Three builds that hold all the caps of these lines, both in the set "mine" and in the set
// "other".
fn builds_holding(lines: [Line]) -> List<Build> {
  List.filled_by(3, nth => {
    var assignments = List<Assignment>()
    for line, each in lines {
      if nth >= each.quantity { continue }
      Cap { width, height, row, label, .. } = each.cap()
      for set in ["mine", "other"] {
        assignments.push(Assignment {
          key: Key { x: 0, y: 0, width, height, row, label },
          cap: AssignedCap { kit: none, set, line, width, height, row, label },
          substituted: [],
        })
      }
    }

    Build { id: "{nth}", row: BuildRow { name: "Desk", layout: "0", assignments } }
  })
}

fn count_of(sample: Sample, lines: [Line]) -> Int {
  lines.sum(line => if line.sample.is_same_as(sample) { Int(line.quantity) } else { 0 })
}

fn expect_follows_the_count(was: [Line], now: [Line]) {
  builds = builds_holding(was)
  is_short = Sample.all.any(sample => count_of(sample, now) < count_of(sample, was))
  moves = find_moves("mine", now.map(line => line.cap()), builds) catch refusal {
    expect is_short
    scarce = was.filter(line => count_of(line.sample, now) < count_of(line.sample, was))
    holders = [0, 1, 2].filter(nth => scarce.any(line => nth < line.quantity))
    expect refusal.builds.map(named => named.id) == holders.map(nth => "{nth}")
    return
  }

  expect not is_short
  before = builds.flat_map(build => build.row.assignments)
  after = renumber(builds, moves).flat_map(row => row.assignments)
  for at, each in after {
    (old_line, line) = (before[at].cap.line, each.cap.line)
    if each.cap.set == "other" {
      expect line == old_line
    } else {
      expect now[line].sample.is_same_as(was[old_line].sample)
      expect after.count(other => other.cap.set == "mine" and other.cap.line == line)
        <= now[line].quantity
    }
  }

  // As many caps as could stay on their lines have stayed.
  for line in 0..min(was.size, now.size) {
    if not now[line].sample.is_same_as(was[line].sample) { continue }
    var stayed = 0
    for at, each in after {
      if each.cap.set == "mine" and each.cap.line == line and before[at].cap.line == line {
        stayed += 1
      }
    }

    expect stayed == min(was[line].quantity, now[line].quantity)
  }
}

test "a correction is refused just if it has too few of a held cap" (
  was: List<Line>,
  now: List<Line>,
) {
  expect_follows_the_count(was, now)
  expect_follows_the_count(was.first_items(3), now)

  // These always have enough.
  expect_follows_the_count(was, was + now)
  expect_follows_the_count(was, now + was)
  expect_follows_the_count(was, was.reversed())
}

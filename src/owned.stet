// The caps that a member owns, and the builds that hold them. No count is saved: what's free is
// worked out from the builds, so the two can't disagree.
import json { Json }
import ./assignment { AssignedCap, Assignment }
import ./keycap { Name }
import ./kit { Cap, Caps }

pub data SetRow { name: Name, caps: Caps }

// It has its own copy of each key, since the layout may be edited or removed.
pub data BuildRow { name: Name, layout: Text, assignments: List<Assignment> }

pub data Build { id: Text, row: BuildRow }
pub data BuildSummary is Json { id: Text, name: Text }

// Whether each key has the same cap in both, wherever its set now lists that cap.
pub fn BuildRow.differs_only_in_lines(self, other: BuildRow) -> Bool {
  @name == other.name
    and @layout == other.layout
    and @assignments.map(without_line) == other.assignments.map(without_line)
}

fn without_line(assignment: Assignment) -> Assignment {
  Assignment { ..assignment, cap: AssignedCap { ..assignment.cap, line: 0 } }
}

// A line of a set, and how many of its caps no build holds.
pub data OwnedLine { cap: Cap, free: Size }

// How many keys of these builds have a cap from this line of a set.
pub spec fn held(builds: [Build], set_id: Str, line: Int) -> Int {
  builds.sum(
    build => build.row.assignments.count(each => each.cap.set == set_id and each.cap.line == line)
  )
}

pub fn lines_of(set_id: Str, caps: [Cap], builds: [Build]) -> List<OwnedLine> {
  claim result.size == caps.size
  claim every at, line in result {
    line.cap == caps[at] and line.free == caps[at].quantity - held(builds, set_id, at)
  }

  var lines = caps.map(cap => OwnedLine { cap, free: cap.quantity })
  for build in builds {
    for each in build.row.assignments {
      if each.cap.set == set_id { lines[each.cap.line].free -= 1 }
    }
  }

  lines
}

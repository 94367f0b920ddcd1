// The caps that a member owns, and the builds that hold them. No count is saved: what's free is
// worked out from the builds, so the two can't disagree.
import json { Json }
import ./assignment { AssignedCap, Assignment }
import ./fit { Form }
import ./keycap { Name }
import ./kit { Cap, Caps }

pub data SetRow { name: Name, caps: Caps }

// It has its own copy of each key, since the layout may be edited or removed.
pub data BuildRow { name: Name, layout: Text, assignments: List<Assignment> }

pub data BuildSummary is Json { id: Text, name: Text }

// Whether each key has the same cap in both, wherever its set now lists that cap.
pub fn BuildRow.differs_only_in_lines(self, other: BuildRow) -> Bool {
  @name == other.name
    and @layout == other.layout
    and @assignments.map(without_line) == other.assignments.map(without_line)
}

fn without_line(assignment: Assignment) -> Assignment {
  Assignment { ..assignment, cap: AssignedCap { ..assignment.cap, line: 0 } }
}

// A line of a set, and how many of its caps no build holds.
pub data OwnedLine { cap: Cap, free: Size }

// How many keys of these builds have a cap from this line of a set.
pub spec fn held(builds: [BuildRow], set_id: Str, line: Int) -> Int {
  builds.sum(
    build => build.assignments.count(each => each.cap.set == set_id and each.cap.line == line)
  )
}

pub fn lines_of(set_id: Str, caps: [Cap], builds: [BuildRow]) -> List<OwnedLine> {
  claim result.size == caps.size
  claim every at, line in result {
    line.cap == caps[at] and line.free == caps[at].quantity - held(builds, set_id, at)
  }

  var lines = caps.map(cap => OwnedLine { cap, free: cap.quantity })
  for build in builds {
    for each in build.assignments {
      if each.cap.set == set_id { lines[each.cap.line].free -= 1 }
    }
  }

  lines
}

// Points each cap that the builds hold from this set at a line of its corrected `caps`. Returns
// none if those have too few of some cap.
pub fn renumber(set_id: Str, caps: [Cap], builds: [BuildRow]) -> List<BuildRow>? {
  claim if result is some(renumbered) {
    renumbered.size == builds.size
      and every at, build in builds { build.differs_only_in_lines(renumbered[at]) }
  }

  forms = caps.map(cap => Form.of_cap(cap))
  var spare: List<Int> = caps.map(cap => Int(cap.quantity))

  // The caps that can stay on their lines go first, so that one which moves can't displace them.
  var moved = List<(Size, Size)>()
  for at, build in builds {
    for key, each in build.assignments {
      if each.cap.set != set_id { continue }
      if forms.get(each.cap.line) == Form.of_assigned(each.cap) and spare[each.cap.line] > 0 {
        spare[each.cap.line] -= 1
      } else {
        moved.push((at, key))
      }
    }
  }

  var renumbered = copy builds
  for (at, key) in moved {
    edit cap = renumbered[at].assignments[key].cap
    cap.line = try first_spare_line(Form.of_assigned(cap), forms, spare)
    spare[cap.line] -= 1
  }

  renumbered
}

fn first_spare_line(wanted: Form, forms: [Form], spare: [Int]) -> Size? {
  for line, form in forms {
    if spare[line] > 0 and form == wanted { return line }
  }

  none
}

// For each build, whether it holds from this set a cap of which `caps` has fewer than the builds
// hold in all.
pub fn are_in_the_way(set_id: Str, caps: [Cap], builds: [BuildRow]) -> List<Bool> {
  holdings = builds.map(build => {
    build.assignments.filter(each => each.cap.set == set_id).map(each => Form.of_assigned(each.cap))
  })

  var spare = Map<Form, Int>()
  for cap in caps { spare.get_or_insert(Form.of_cap(cap), 0) += cap.quantity }
  for forms in holdings {
    for form in forms { spare.get_or_insert(form, 0) -= 1 }
  }

  holdings.map(forms => forms.any(form => spare[form] < 0))
}

// Corrects or deletes a set, unless that would lose a cap that a build holds. `find_moves` alone
// decides that, and its `InUse` passes straight up to the route, which sends it as a 409.
import error
import ./fit { Form }
import ./kit { Cap }
import ./owned { Build, BuildRow, BuildSummary, SetRow }
import ./state { OwnKey, State }

// Each of these builds holds a cap of which the set would have too few.
pub data InUse { builds: List<BuildSummary> }

// A refusal never names anyone else's build.
spec fn InUse.names_own_builds(self, state: State, member: Str) -> Bool {
  every named in @builds { state.builds.row((member, named.id))?.name == named.name }
}

// A build knows a cap by its line, so the builds follow their caps to the set's new lines.
pub fn correct_set(edit state: State, member: Str, set_id: Str, row: SetRow) {
  claim if succeeds {
    (old state.sets).row((member, set_id)) is not none
      and state.sets.row((member, set_id)) == row
      and state.sets.differs_only_at(old state.sets, (member, set_id))
  }

  claim if fails { identical(state, old state) }
  claim if fails InUse(refusal) { refusal.names_own_builds(state, member) }
  claim every key: OwnKey {
    (state.builds.row(key) is none) == ((old state.builds).row(key) is none)
  }

  if not state.sets.has((member, set_id)) { fail error.not_found() }
  builds = state.builds_of(member)
  moves = find_moves(set_id, row.caps, builds)
  renumbered = renumber(builds, moves)

  state.sets.put((member, set_id), row)
  for at, build in builds {
    if renumbered[at] != build.row { state.builds.put((member, build.id), renumbered[at]) }
  }
}

pub fn delete_set(edit state: State, member: Str, set_id: Str) {
  claim if fails InUse(refusal) { refusal.names_own_builds(state, member) }

  if not state.sets.has((member, set_id)) { fail error.not_found() }

  // It's refused as a correction to no caps at all would be.
  _ = find_moves(set_id, [], state.builds_of(member))
  state.sets.remove((member, set_id))
}

// The cap on one key of one build, which are given by position, and its line in the set.
data HeldCap { build: Size, key: Size, form: Form, line: Int }

fn held_caps(set_id: Str, builds: [Build]) -> List<HeldCap> {
  var held = List<HeldCap>()
  for at, build in builds {
    for key, each in build.row.assignments {
      if each.cap.set != set_id { continue }
      held.push(HeldCap { build: at, key, form: Form.of_assigned(each.cap), line: each.cap.line })
    }
  }

  held
}

// Returns the held caps that can't stay on their lines once the set has these `caps`, each with its
// new line. Fails with `InUse` if there's no line left for one.
fn find_moves(set_id: Str, caps: [Cap], builds: [Build]) -> List<HeldCap> {
  claim if fails InUse(refusal) {
    every named in refusal.builds {
      any build in builds { build.id == named.id and build.row.name == named.name }
    }
  }

  (held, forms) = (held_caps(set_id, builds), caps.map(cap => Form.of_cap(cap)))
  var spare: List<Int> = caps.map(cap => Int(cap.quantity))

  // The caps that can stay on their lines go first, so that one which moves can't displace them.
  var displaced = List<HeldCap>()
  for cap in held {
    if forms.get(cap.line) == cap.form and spare[cap.line] > 0 {
      spare[cap.line] -= 1
    } else {
      displaced.push(cap)
    }
  }

  if displaced.is_empty() { return [] }

  var lines = spare_lines(forms, spare), moves = List<HeldCap>(), too_few = Set<Form>()
  for cap in take displaced {
    if edit lines.get(cap.form) is some(left) and left.pop() is some(line) {
      moves.push(HeldCap { ..cap, line })
    } else {
      too_few.add(cap.form)
    }
  }

  if not too_few.is_empty() { fail InUse { builds: holders_of(too_few, held, builds) } }
  moves
}

// For each form, the line of each spare cap that has it. The first line comes last, to be popped.
fn spare_lines(forms: [Form], spare: [Int]) -> Map<Form, List<Size>> {
  var lines = Map<Form, List<Size>>()
  for line, form in reverse forms {
    if spare[line] > 0 { lines.get_or_insert(form, []).grow_by(spare[line], line) }
  }

  lines
}

// The builds that hold a cap of any of these forms, once each and in their order.
fn holders_of(forms: Set<Form>, held: [HeldCap], builds: [Build]) -> List<BuildSummary> {
  var holders = held.filter_map(cap => if forms.has(cap.form) { cap.build } else { none })
  holders.dedup()
  holders.map(at => BuildSummary { id: builds[at].id, name: builds[at].row.name })
}

fn renumber(builds: [Build], moves: [HeldCap]) -> List<BuildRow> {
  claim result.size == builds.size
  claim every at, build in builds { build.row.differs_only_in_lines(result[at]) }

  var rows: List<BuildRow> = builds.map(build => build.row)
  for cap in moves { rows[cap.build].assignments[cap.key].cap.line = cap.line }
  rows
}

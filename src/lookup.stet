// Finds the keys, kits, free caps and tolerances that a question names.
import error
import ./cover { Problem }
import ./question { Question }
import ./state { State }
import ./unknown

// Whether all that the question names exists, its sets are the member's own, and the selected keys
// don't overlap.
pub spec fn is_answerable(state: State, member: Str, layout_id: Str, question: Question) -> Bool {
  state.layouts.row(layout_id) is some(row)
    and row.layout.can_arrange(question.choices)
    and (every id in question.kits { state.kits.row(id) is not none })
    and (every id in question.sets { state.sets.row((member, id)) is not none })
    and (every id in question.tolerances { state.tolerances.row(id) is not none })
}

// Whether the problem has just the keys, kits, sets and tolerances that the question names, in its
// order.
spec fn is_asked_about(
  problem: Problem,
  state: State,
  member: Str,
  layout_id: Str,
  question: Question,
) -> Bool {
  state.layouts.row(layout_id) is some(row)
    and problem.keys == row.layout.selected_keys(question.choices)
    and problem.kits.size == question.kits.size
    and (every at, id in question.kits { state.kits.row(id)?.kit == problem.kits[at] })
    and problem.sets.size == question.sets.size
    and (every at, id in question.sets { state.has_lines(member, id, problem.sets[at]) })
    and problem.tolerances.size == question.tolerances.size
    and (every at, id in question.tolerances { state.tolerances.row(id) == problem.tolerances[at] })
}

pub fn look_up(state: State, member: Str, layout_id: Str, question: Question) -> Problem {
  claim succeeds == is_answerable(state, member, layout_id, question)
  claim if succeeds { is_asked_about(result, state, member, layout_id, question) }

  board = error.found(state.layouts.get(layout_id)).layout.arrange(question.choices)
  var problem = Problem { keys: board.keys, kits: [], tolerances: [] }
  for at, id in question.kits {
    row = state.kits.get(id) else fail unknown.refusal(:kit, "kits[{at}]")
    problem.kits.push(row.kit)
  }

  for at, id in question.sets {
    lines = state.owned_lines(member, id) else fail unknown.refusal(:set, "sets[{at}]")
    problem.sets.push(lines)
  }

  for at, id in question.tolerances {
    tolerance = state.tolerances.get(id) else fail unknown.refusal(:tolerance, "tolerances[{at}]")
    problem.tolerances.push(tolerance)
  }

  problem
}

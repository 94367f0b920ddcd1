// The route that tells a member which kits to buy. A plan isn't saved, so it always has the
// catalog's current prices.
import error
import json { Json }
import server/http { Request, SignedIn }
import server/verbs { Verbs }
import ./cheapest { Order }
import ./cover { Build, Piece }
import ./keycap { are_distinct, Label, Length, RowShape }
import ./kit { Money }
import ./kit_routes { KitSummary }
import ./layout { Key, Selection }
import ./plan { Difference }
import ./state { database, State }

pub fn add_routes(edit router: http.Router<Text>) {
  // The largest plans take longer than a request usually may, so they go on behind other work.
  router.with(http.Options { slow: :cut }, group => group.read("POST /layouts/:id/plan", make_plan))
}

// The search takes twice as long with each kit.
type Shortlist = List<Text>
  where 1 <= it.size <= 8 and are_distinct(it), "must have 1 to 8 different kits"

type ToleranceIds = List<Text> where it.size <= 50

data Question is Json { choices: Selection = Map(), kits: Shortlist, tolerances: ToleranceIds = [] }

type Answer = covered(Covered) | not_covered(NotCovered)
Answer is Json { tag = :member("result") }

data Covered { total: Money, kits: List<KitSummary>, assignments: List<Assignment> }
data NotCovered { missing: List<Key> }
data Assignment { key: Key, cap: AssignedCap, substituted: List<Difference> }

// `line` is the cap's position in its kit's `caps`.
data AssignedCap {
  kit: Text,
  line: Int,
  width: Length,
  height: Length,
  row: RowShape,
  label: Label,
}

fn make_plan(_: SignedIn<Text>, request: Request, id: Str, question: Question) -> Answer {
  database.read(request, state => {
    build = look_up(state, id, question)
    match plan.plan_for(build) {
      :covered(order, pieces) => :covered(describe(build, question.kits, order, pieces))
      :missing(keys) => Answer.not_covered(NotCovered { missing: keys })
    }
  })
}

// Whether the catalog has all that the question names, and the selected keys don't overlap.
spec fn is_answerable(state: State, layout_id: Str, question: Question) -> Bool {
  state.layouts.row(layout_id) is some(row)
    and row.layout.can_arrange(question.choices)
    and (every id in question.kits { state.kits.row(id) is not none })
    and (every id in question.tolerances { state.tolerances.row(id) is not none })
}

// Whether the build has just the keys, kits and tolerances that the question names, in its order.
spec fn is_asked_about(build: Build, state: State, layout_id: Str, question: Question) -> Bool {
  state.layouts.row(layout_id) is some(row)
    and build.keys == row.layout.selected_keys(question.choices)
    and build.kits.size == question.kits.size
    and (every at, id in question.kits { state.kits.row(id)?.kit == build.kits[at] })
    and build.tolerances.size == question.tolerances.size
    and (every at, id in question.tolerances { state.tolerances.row(id) == build.tolerances[at] })
}

fn look_up(state: State, layout_id: Str, question: Question) -> Build {
  claim succeeds == is_answerable(state, layout_id, question)
  claim if succeeds { is_asked_about(result, state, layout_id, question) }

  board = error.found(state.layouts.get(layout_id)).layout.arrange(question.choices)
  var build = Build { keys: board.keys, kits: [], tolerances: [] }
  for at, id in question.kits {
    row = state.kits.get(id) else fail error.with_field(
      error.new(422, "there's no such kit", code: "unknown_kit"),
      "kits[{at}]",
    )
    build.kits.push(row.kit)
  }

  for at, id in question.tolerances {
    tolerance = state.tolerances.get(id) else fail error.with_field(
      error.new(422, "there's no such tolerance", code: "unknown_tolerance"),
      "tolerances[{at}]",
    )
    build.tolerances.push(tolerance)
  }

  build
}

fn describe(build: Build, kit_ids: [Text], order: Order, pieces: [Piece]) -> Covered {
  proved require cover.covers(build, order.buys, pieces)

  var kits = List<KitSummary>(), assignments = List<Assignment>()
  for at, kit in build.kits {
    if order.buys[at] { kits.push(kit_routes.summarize(kit_ids[at], kit)) }
  }

  for at, piece in pieces {
    (key, cap) = (build.keys[at], build.cap(piece))
    assigned = AssignedCap {
      kit: kit_ids[piece.kit],
      line: piece.line,
      width: cap.width,
      height: cap.height,
      row: cap.row,
      label: cap.label,
    }

    assignments.push(Assignment { key, cap: assigned, substituted: plan.differences(key, cap) })
  }

  Covered { total: order.total, kits, assignments }
}

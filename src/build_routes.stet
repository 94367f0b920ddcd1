// The routes for builds, which are the boards that a member's own caps are on.
import error
import json { Json }
import server/http { Request, Response, SignedIn }
import server/verbs { Verbs }
import ./assignment { Assignment }
import ./cover { Problem, Piece }
import ./covered { Covered }
import ./keycap { Name }
import ./layout { Selection }
import ./lookup { look_up }
import ./owned { BuildRow, BuildSummary }
import ./paging { Listing, Wanted }
import ./planner { Answer }
import ./question { Question, SetIds, ToleranceIds }
import ./receipt
import ./state { database, State }
import ./unknown

pub fn add_routes(edit router: http.Router<Text>) {
  router.read("GET /me/builds", list)
  router.read("GET /me/builds/:id", show)
  router.write("POST /me/builds", create)
  router.write("DELETE /me/builds/:id", delete)
}

fn list(caller: SignedIn<Text>, request: Request, wanted: Wanted) -> Listing<BuildSummary> {
  database.read(request, state => {
    Listing(state.builds.all()
      .under(caller.id)
      .page(wanted.from, wanted.limit, ((_, id), row) => { BuildSummary { id, name: row.name } }))
  })
}

data BuildReply is Json { id: Text, name: Text, layout: Text, assignments: List<Assignment> }

fn show(caller: SignedIn<Text>, id: Str) -> BuildReply {
  BuildRow { name, layout, assignments } = error.found(database.state().builds.get((caller.id, id)))
  BuildReply { id, name, layout, assignments }
}

type SomeSetIds = SetIds where not it.is_empty(), "must have a set"

data NewBuild is Json {
  name: Name,
  layout: Text,
  sets: SomeSetIds,
  choices: Selection = Map(),
  tolerances: ToleranceIds = [],
}

// A build is a plan that has nothing to buy.
fn NewBuild.question(self) -> Question {
  Question { choices: @choices, sets: @sets, tolerances: @tolerances }
}

// The status of a change whose draft was out of date. No client sees it.
const search_again = 412

// The search for an assignment can take most of a second, and every other writer would wait if it
// ran inside the change. So it runs first, and again if its keys, caps or tolerances have changed.
fn create(caller: SignedIn<Text>, request: Request, new: NewBuild) -> Response {
  loop {
    draft = database.read(request, state => draft_for(state, caller.id, new))
    saved = database.write(request, caller, (state, tx) => {
      row = row_for(state, tx.user_id, draft) else {
        tx.rollback()
        return http.empty(search_again)
      }

      id = tx.new_id()
      state.builds.insert((tx.user_id, id), row)
      receipt.created(id)
    })

    if saved.status != search_again {
      return receipt.fill_in(saved, id => BuildSummary { id, name: new.name })
    }
  }
}

// A request, with what its search was given and what that found. There's no search if the request
// named something wrong.
type Draft { new: NewBuild, search: (Problem, Answer)? }
  claim if @search is some((problem, answer)) {
    match answer {
      :covered(plan) => uses_free_caps(plan, problem, @new)
      :not_covered(_) => not can_be_covered(problem)
    }
  }

spec fn uses_free_caps(plan: Covered, problem: Problem, new: NewBuild) -> Bool {
  covered.can_be_followed(plan, problem, new.question())
    and covered.has_enough_caps(plan, problem, new.question())
}

spec fn can_be_covered(problem: Problem) -> Bool {
  any pieces: List<Piece> { cover.covers(problem, [], pieces) }
}

// It leaves refusing to the change, since a repeated request has to get its first reply.
fn draft_for(state: State, member: Str, new: NewBuild) -> Draft {
  question = new.question()
  search = some(
    (
      look_up(state, member, new.layout, question),
      planner.answer(state, member, new.layout, question),
    )
  ) catch _ {
    none
  }

  Draft { new, search }
}

// Returns the build to save, or none if the draft is out of date. The claims are about the state
// that it's saved in, however old the draft is.
fn row_for(state: State, member: Str, draft: Draft) -> BuildRow? {
  claim if succeeds and result is some(row) {
    look_up(state, member, draft.new.layout, draft.new.question()) returns problem
      and any plan: Covered {
        plan.assignments == row.assignments and uses_free_caps(plan, problem, draft.new)
      }
  }

  claim if look_up(state, member, draft.new.layout, draft.new.question()) returns problem {
    if can_be_covered(problem) { succeeds }
  }

  new = draft.new
  if not state.layouts.has(new.layout) { fail unknown.refusal(:layout, "layout") }

  problem = look_up(state, member, new.layout, new.question())
  (searched, answer) = try draft.search
  if searched != problem { return none }
  :covered(plan) = answer
    else fail error.conflict("the sets' free caps don't cover the board", code: "not_covered")
  BuildRow { name: new.name, layout: new.layout, assignments: plan.assignments }
}

fn delete(caller: SignedIn<Text>, request: Request, id: Str) -> Response {
  database.write(request, caller, (state, tx) => {
    if not state.builds.has((tx.user_id, id)) { fail error.not_found() }
    state.builds.remove((tx.user_id, id))
    http.empty(204)
  })
}

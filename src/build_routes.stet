// The routes for builds, which are the boards that a member's own caps are on.
import error
import json { Json }
import server/http { Request, Response, SignedIn }
import server/verbs { Verbs }
import ./assignment { Assignment }
import ./keycap { Name }
import ./layout { Selection }
import ./owned { BuildRow }
import ./paging { Listing, Wanted }
import ./plan_routes { Question, SetIds, ToleranceIds }
import ./receipt
import ./state { database }

pub fn add_routes(edit router: http.Router<Text>) {
  router.read("GET /me/builds", list)
  router.read("GET /me/builds/:id", show)
  router.write("POST /me/builds", create)
  router.write("DELETE /me/builds/:id", delete)
}

data BuildSummary is Json { id: Text, name: Text }

fn list(caller: SignedIn<Text>, request: Request, wanted: Wanted) -> Listing<BuildSummary> {
  database.read(request, state => {
    Listing(state.builds.all()
      .under(caller.id)
      .page(wanted.from, wanted.limit, ((_, id), row) => { BuildSummary { id, name: row.name } }))
  })
}

data BuildReply is Json { id: Text, name: Text, layout: Text, assignments: List<Assignment> }

fn show(caller: SignedIn<Text>, id: Str) -> BuildReply {
  BuildRow { name, layout, assignments } = error.found(database.state().builds.get((caller.id, id)))
  BuildReply { id, name, layout, assignments }
}

type SomeSetIds = SetIds where not it.is_empty(), "must have a set"

data NewBuild is Json {
  name: Name,
  layout: Text,
  sets: SomeSetIds,
  choices: Selection = Map(),
  tolerances: ToleranceIds = [],
}

// A build is a plan that has nothing to buy.
fn NewBuild.question(self) -> Question {
  Question { choices: @choices, sets: @sets, tolerances: @tolerances }
}

fn create(caller: SignedIn<Text>, request: Request, new: NewBuild) -> Response {
  saved = database.write(request, caller, (state, tx) => {
    if not state.layouts.has(new.layout) {
      fail error.with_field(
        error.new(422, "there's no such layout", code: "unknown_layout"),
        "layout",
      )
    }

    :covered(plan) = plan_routes.answer(state, tx.user_id, new.layout, new.question())
      else fail error.conflict("the sets' free caps don't cover the board", code: "not_covered")
    id = tx.new_id()
    row = BuildRow { name: new.name, layout: new.layout, assignments: plan.assignments }
    state.builds.insert((tx.user_id, id), row)
    receipt.created(id)
  })

  receipt.fill_in(saved, id => BuildSummary { id, name: new.name })
}

fn delete(caller: SignedIn<Text>, request: Request, id: Str) -> Response {
  database.write(request, caller, (state, tx) => {
    if not state.builds.has((tx.user_id, id)) { fail error.not_found() }
    state.builds.remove((tx.user_id, id))
    http.empty(204)
  })
}

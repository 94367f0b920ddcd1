// The routes for sets, which are the caps that a member owns.
import error
import format
import json { Json }
import server/http { Request, Response, SignedIn }
import server/verbs { Verbs }
import ./correction { InUse }
import ./keycap { Name }
import ./kit { Cap, Caps }
import ./owned { BuildSummary, SetRow }
import ./paging { Listing, Wanted }
import ./receipt
import ./state { database, State }
import ./unknown

pub fn add_routes(edit router: http.Router<Text>) {
  router.read("GET /me/sets", list)
  router.read("GET /me/sets/:id", show)
  router.write("POST /me/sets", create)
  router.write("PUT /me/sets/:id", correct)
  router.write("DELETE /me/sets/:id", delete)
}

data SetSummary is Json { id: Text, name: Text }

fn list(caller: SignedIn<Text>, request: Request, wanted: Wanted) -> Listing<SetSummary> {
  database.read(request, state => {
    Listing(state.sets.all()
      .under(caller.id)
      .page(wanted.from, wanted.limit, ((_, id), row) => { SetSummary { id, name: row.name } }))
  })
}

data SetReply is Json { id: Text, name: Text, caps: List<LineReply> }
data LineReply { cap: format.Flat<Cap>, free: Int }

fn show(caller: SignedIn<Text>, request: Request, id: Str) -> SetReply {
  database.read(request, state => {
    name = error.found(state.sets.get((caller.id, id))).name
    lines = error.found(state.owned_lines(caller.id, id))
    SetReply {
      id,
      name,
      caps: lines.map(line => LineReply { cap: format.Flat(line.cap), free: line.free }),
    }
  })
}

data NewSet is Json { name: Name, caps: Caps? = none, kit: Text? = none }

fn create(caller: SignedIn<Text>, request: Request, new: NewSet) -> Response {
  saved = database.write(request, caller, (state, tx) => {
    id = tx.new_id()
    state.sets.insert((tx.user_id, id), SetRow { name: new.name, caps: caps_of(new, state) })
    receipt.created(id)
  })

  receipt.fill_in(saved, id => SetSummary { id, name: new.name })
}

fn correct(caller: SignedIn<Text>, request: Request, id: Str, new: NewSet) -> Response {
  saved = database.write(request, caller, (state, tx) => {
    row = SetRow { name: new.name, caps: caps_of(new, state) }
    correction.correct_set(edit state, tx.user_id, id, row) catch InUse { builds } {
      return in_use("a build holds a cap that the set would lose", builds)
    }

    receipt.updated(id)
  })

  receipt.fill_in(saved, _ => SetSummary { id, name: new.name })
}

fn caps_of(new: NewSet, state: State) -> Caps {
  match (new.caps, new.kit) {
    (some(caps), none) => caps
    (none, some(id)) => state.kits.get(id)?.kit.caps else fail unknown.refusal(:kit, "kit")
    else => fail error.bad_request("a set takes either caps or a kit")
  }
}

fn delete(caller: SignedIn<Text>, request: Request, id: Str) -> Response {
  database.write(request, caller, (state, tx) => {
    correction.delete_set(edit state, tx.user_id, id) catch InUse { builds } {
      return in_use("a build holds some of its caps", builds)
    }

    http.empty(204)
  })
}

data InUseReply is Json { error: Text, message: Text, builds: List<BuildSummary> }

// This is a response and not a failure, since `http.coded_errors` has no place for a list.
fn in_use(message: Str, builds: [BuildSummary]) -> Response {
  http.json(409, json.encode(InUseReply { error: "in_use", message, builds }))
}

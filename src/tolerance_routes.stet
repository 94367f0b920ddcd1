// The routes for tolerances. They have no owner, so any moderator may change any of them.
import error
import format
import json { Json }
import server/http { Anyone, Request, Response, Staff }
import server/verbs { Verbs }
import ./access
import ./paging { Listing, Wanted }
import ./receipt
import ./state { database }
import ./tolerance { Tolerance }

pub fn add_routes(edit router: http.Router<Text>) {
  router.read("GET /tolerances", list)
  router.read("GET /tolerances/:id", show)

  // allow(mass-assignment): a moderator sets every field of a tolerance
  router.write("POST /tolerances", create)

  // allow(mass-assignment): a moderator sets every field of a tolerance
  router.write("PUT /tolerances/:id", update)
  router.write("DELETE /tolerances/:id", delete)
}

data ToleranceReply is Json { id: Text, tolerance: format.Flat<Tolerance> }

fn reply_for(id: Str, tolerance: Tolerance) -> ToleranceReply {
  ToleranceReply { id, tolerance: format.Flat(tolerance) }
}

data ToleranceSummary is Json { id: Text, name: Text }

fn list(_: Anyone, request: Request, wanted: Wanted) -> Listing<ToleranceSummary> {
  database.read(request, state => {
    Listing(state.tolerances.all().page(wanted.from, wanted.limit, (id, tolerance) => {
      ToleranceSummary { id, name: tolerance.name }
    }))
  })
}

fn show(_: Anyone, id: Str) -> ToleranceReply {
  reply_for(id, error.found(database.state().tolerances.get(id)))
}

fn create(caller: Staff<Text>, request: Request, tolerance: Tolerance) -> Response {
  saved = database.write(request, caller, (state, tx) => {
    access.check_role(tx, :moderator)
    id = tx.new_id()
    state.tolerances.insert(id, tolerance)
    receipt.created(id)
  })

  receipt.fill_in(saved, id => reply_for(id, tolerance))
}

fn update(caller: Staff<Text>, request: Request, id: Str, tolerance: Tolerance) -> Response {
  saved = database.write(request, caller, (state, tx) => {
    access.check_role(tx, :moderator)
    if not state.tolerances.has(id) { fail error.not_found() }
    state.tolerances.put(id, tolerance)
    receipt.updated(id)
  })

  receipt.fill_in(saved, _ => reply_for(id, tolerance))
}

fn delete(caller: Staff<Text>, request: Request, id: Str) -> Response {
  database.write(request, caller, (state, tx) => {
    access.check_role(tx, :moderator)
    if not state.tolerances.has(id) { fail error.not_found() }
    state.tolerances.remove(id)
    http.empty(204)
  })
}

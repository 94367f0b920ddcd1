// The routes for kits.
import error
import format
import json { Json }
import server/http { Anyone, Request, Response, SignedIn }
import server/verbs { Verbs }
import ./access { Vendor }
import ./kit { Kit, KitSummary }
import ./paging { Listing, Wanted }
import ./receipt
import ./state { database, KitRow }

pub fn add_routes(edit router: http.Router<Text>) {
  router.read("GET /kits", list)
  router.read("GET /kits/:id", show)
  router.write("POST /kits", create)
  router.write("PUT /kits/:id", update)
  router.write("DELETE /kits/:id", delete)
}

data KitReply is Json { id: Text, owner: Text, kit: format.Flat<Kit> }

fn reply_for(id: Str, row: KitRow) -> KitReply {
  KitReply { id, owner: row.owner, kit: format.Flat(row.kit) }
}

fn list(_: Anyone, request: Request, wanted: Wanted) -> Listing<KitSummary> {
  database.read(request, state => {
    Listing(state.kits.all().page(wanted.from, wanted.limit, (id, row) => KitSummary(id, row.kit)))
  })
}

fn show(_: Anyone, id: Str) -> KitReply {
  reply_for(id, error.found(database.state().kits.get(id)))
}

fn create(vendor: Vendor, request: Request, kit: Kit) -> Response {
  saved = database.write(request, vendor.caller, (state, tx) => {
    access.check_role(tx, :vendor)
    id = tx.new_id()
    state.kits.insert(id, KitRow { owner: tx.user_id, kit })
    receipt.created(id)
  })

  receipt.fill_in(saved, id => reply_for(id, KitRow { owner: vendor.caller.id, kit }))
}

fn update(vendor: Vendor, request: Request, id: Str, kit: Kit) -> Response {
  saved = database.write(request, vendor.caller, (state, tx) => {
    access.check_role(tx, :vendor)
    var row = error.found(state.kits.get(id))
    access.check_may_edit(tx, row.owner)
    row.kit = kit
    state.kits.put(id, row)
    receipt.updated(id)
  })

  receipt.fill_in(saved, _ => reply_for(id, KitRow { owner: vendor.caller.id, kit }))
}

// Someone who is no longer a vendor can still withdraw their kits.
fn delete(caller: SignedIn<Text>, request: Request, id: Str) -> Response {
  database.write(request, caller, (state, tx) => {
    access.check_may_delete(tx, error.found(state.kits.get(id)).owner)
    state.kits.remove(id)
    http.empty(204)
  })
}

// The routes for layouts.
import error
import format
import json { Json }
import server/http { Anyone, Request, Response, SignedIn }
import server/verbs { Verbs }
import ./access
import ./layout { Key, Layout, Selection, Validated }
import ./paging { Listing, Wanted }
import ./receipt
import ./state { database, LayoutRow }

pub fn add_routes(edit router: http.Router<Text>) {
  router.read("GET /layouts", list)
  router.read("GET /layouts/:id", show)
  router.read("POST /layouts/:id/arrangement", arrange)
  router.write("POST /layouts", create)
  router.write("PUT /layouts/:id", update)
  router.write("DELETE /layouts/:id", delete)
}

data LayoutReply is Json { id: Text, owner: Text, layout: format.Flat<Layout> }

fn reply_for(id: Str, row: LayoutRow) -> LayoutReply {
  LayoutReply { id, owner: row.owner, layout: format.Flat(row.layout) }
}

data LayoutSummary is Json { id: Text, name: Text, owner: Text }

fn list(_: Anyone, request: Request, wanted: Wanted) -> Listing<LayoutSummary> {
  database.read(request, state => {
    Listing(state.layouts.all().page(wanted.from, wanted.limit, (id, row) => {
      LayoutSummary { id, name: row.layout.name, owner: row.owner }
    }))
  })
}

fn show(_: Anyone, id: Str) -> LayoutReply {
  reply_for(id, error.found(database.state().layouts.get(id)))
}

data Selected is Json { choices: Selection = Map() }
data Arrangement is Json { keys: List<Key> }

fn arrange(_: Anyone, id: Str, selected: Selected) -> Arrangement {
  claim before Layout.arrange(_, selection) { identical(selection, selected.choices) }
  claim if succeeds {
    any Layout.arrange(_, _) returned board { board.keys == result.keys }
  }

  row = error.found(database.state().layouts.get(id))
  Arrangement { keys: row.layout.arrange(selected.choices).keys }
}

fn create(caller: SignedIn<Text>, request: Request, layout: Layout) -> Response {
  valid = Validated(layout)
  saved = database.write(request, caller, (state, tx) => {
    id = tx.new_id()
    state.layouts.insert(id, LayoutRow { owner: tx.user_id, layout: valid.value() })
    receipt.created(id)
  })

  receipt.fill_in(saved, id => reply_for(id, LayoutRow { owner: caller.id, layout }))
}

fn update(caller: SignedIn<Text>, request: Request, id: Str, layout: Layout) -> Response {
  valid = Validated(layout)
  saved = database.write(request, caller, (state, tx) => {
    var row = error.found(state.layouts.get(id))
    access.check_may_edit(tx, row.owner)
    row.layout = valid.value()
    state.layouts.put(id, row)
    receipt.updated(id)
  })

  receipt.fill_in(saved, _ => reply_for(id, LayoutRow { owner: caller.id, layout }))
}

fn delete(caller: SignedIn<Text>, request: Request, id: Str) -> Response {
  database.write(request, caller, (state, tx) => {
    access.check_may_delete(tx, error.found(state.layouts.get(id)).owner)
    state.layouts.remove(id)
    http.empty(204)
  })
}

// The routes for layouts.
import format
import json { Json }
import server/http { Created, Reply, Request, Response, SignedIn }
import server/verbs { Verbs }
import ./layout { Layout }
import ./state { database, LayoutRow }

pub fn add_routes(edit router: http.Router<Text>) { router.write("POST /layouts", create) }

data LayoutReply is Json { id: Text, owner: Text, layout: format.Flat<Layout> }

fn reply_for(id: Str, row: LayoutRow) -> LayoutReply {
  LayoutReply { id, owner: row.owner, layout: format.Flat(row.layout) }
}

fn create(caller: SignedIn<Text>, request: Request, layout: Layout) -> Response {
  database.write(request, caller, (state, tx) => {
    id = tx.new_id()
    row = LayoutRow { owner: tx.user_id, layout }
    state.layouts.insert(id, row)
    Created(reply_for(id, row)).respond()
  })
}

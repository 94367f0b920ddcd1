// The route that tells a member which kits to buy. A plan isn't saved, so it always has the
// catalog's current prices, and holds none of their caps.
import server/http { Request, SignedIn }
import server/verbs { Verbs }
import ./planner { answer, Answer }
import ./question { Question }
import ./state { database }

pub fn add_routes(edit router: http.Router<Text>) {
  // The largest plans take longer than a request usually may, so they go on behind other work.
  router.with(http.Options { slow: :cut }, group => group.read("POST /layouts/:id/plan", make_plan))
}

fn make_plan(caller: SignedIn<Text>, request: Request, id: Str, question: Question) -> Answer {
  claim before answer(_, member, layout_id, asked) {
    member == caller.id and layout_id == id and identical(asked, question)
  }

  claim if succeeds {
    any answer(_, _, _, _) returned reply { identical(reply, result) }
  }

  question.validate()
  database.read(request, state => answer(state, caller.id, id, question))
}

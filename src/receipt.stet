// What a write keeps in case its request is repeated. The store holds a change's response for a
// day, outside any quota, so a change responds with just its row's id. A repeat has the same caller
// and body as the first request, so the route can fill in the rest from those.
import json { Json }
import server/http { Response }

// The server keeps no response that's larger, whatever the route.
pub const max_bytes = 100

data Receipt is Json { id: Text }

pub fn created(id: Str) -> Response { http.json_of(201, Receipt { id }) }
pub fn updated(id: Str) -> Response { http.json_of(200, Receipt { id }) }

// Turns a receipt into the response that the client gets. `reply_for` is given the row's id. A
// change that responded with a refusal gave no receipt, so the client gets that as it is.
pub fn fill_in<T: Json>(take response: Response, reply_for: fn(Str) -> T) -> Response {
  if response.status >= 400 { return response }

  body = response.bytes()?.utf8() else panic("a receipt is plain JSON")
  saved = json.try_decode<Receipt>(body) else panic("a receipt has an id")
  full = http.json(response.status, json.encode(reply_for(saved.id)))
  if response.is_repeat { full.as_repeat() } else { full }
}

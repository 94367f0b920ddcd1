// Ways to read the server's replies.
import json
import server/scenarios { Reply }

pub fn refusal(reply: Reply) -> Text { "{reply.status()} {reply.text_at("error")}" }

pub fn is_last_admin(reply: Reply) -> Bool {
  reply.status() == 409 and reply.text_at("error") == "last_admin"
}

// `builds` are the replies that saved them, each of which has just the `id` and `name`.
pub fn expect_in_use(refused: Reply, builds: [Reply]) {
  expect refusal(refused) == "409 in_use"
    and refused.text_at("message").starts_with("a build holds")
  expect refused.json_at("builds") == "[{builds.map(build => build.body).join(",")}]"
}

pub fn ids_in(page: Reply) -> List<Text> {
  List.filled_by(page.int_at("items.size"), at => page.text_at("items.{at}.id"))
}

// The total and the kits' ids, or else the labels of the missing keys.
pub fn outcome(plan: Reply) -> Text {
  if plan.text_at("result") == "not_covered" {
    labels = List.filled_by(plan.int_at("missing.size"), at => plan.text_at("missing.{at}.label"))
    return "missing {labels.join(" ")}"
  }

  kits = List.filled_by(plan.int_at("kits.size"), at => " {plan.text_at("kits.{at}.id")}")
  plan.json_at("total") + kits.join("")
}

// For each key, its cap's kit or set, its line, and what's substituted.
pub fn placed(reply: Reply) -> List<Text> {
  List.filled_by(reply.int_at("assignments.size"), at => {
    cap = json.parse(reply.json_at("assignments.{at}.cap")) catch _ { panic("a cap is JSON") }
    sources = ["kit", "set"].filter_map(name => cap.at(name).as_text().map(id => "{name} {id}"))
    line = reply.int_at("assignments.{at}.cap.line")
    "{sources.join(" and ")} {line} {reply.json_at("assignments.{at}.substituted")}"
  })
}

// The JSON that scenes send.
import json
import ../keycap

pub fn credentials(name: Str, password: Str) -> Text {
  json.object().put("name", name).put("password", password).finish()
}

pub const pad = `
  {"name":"Pad","keys":[
    {"x":0,"y":0,"width":1,"row":"R1","label":"Esc"},
    {"x":1,"y":0,"width":1.25,"row":"R1","label":"Win"}],
   "options":[
    {"name":"space","choices":[
      {"name":"whole","keys":[{"x":0,"y":1,"width":2,"row":"R4","label":""}]},
      {"name":"split","keys":[
        {"x":0,"y":1,"width":1,"row":"R4","label":""},
        {"x":1,"y":1,"width":1.25,"row":"R4","label":""}]}]},
    {"name":"corner","choices":[
      {"name":"blocker","keys":[]},
      {"name":"fn","keys":[{"x":2,"y":1,"width":1,"row":"R4","label":"Fn"}]}]}]}
  `

// This covers `pad` with its whole space bar, but for the key that's labeled Win.
pub const base_kit = `
  {"name":"Base","shop":"Caps & Co","price":80.50,"caps":[
    {"width":1,"row":"R1","label":"Esc","quantity":2},
    {"width":1.25,"row":"R1","label":"Super"},
    {"width":2,"height":1,"row":"R4","label":""}]}
  `

pub const win_kit =
  `{"name":"Win","shop":"Odd Keys","price":6,"caps":[{"width":1.25,"row":"R1","label":"Win"}]}`

pub const super_for_win = `{"name":"Super for Win","labels":[{"key":"Win","cap":"Super"}]}`

// That many different labels, as in "0 1 2".
pub fn numbers(count: Size) -> Text { List.filled_by(count, at => "{at}").join(" ") }

// These are for a key or a cap in row R1. A Shift is 1.75 wide, and "_" stands for a blank.
fn sized(label: Str) -> json.Writer {
  width: keycap.Units = if label == "Shift" { 1.75 } else { 1 }
  json.object().put("width", width).put("row", "R1").put("label", label.replace("_", ""))
}

// Each word of `labels` is one line, such as "A", or "A*2" for two of them.
fn caps_json(labels: Str) -> Text {
  lines = labels.words().map(word => {
    (label, count) = word.cut('*')
    sized(label).put("quantity", (count else "1").to_int() else panic("a quantity")).finish()
  })

  "[{lines.join(",")}]"
}

// Each word of `labels` is one fixed key. It leaves out `options` if there are none.
pub fn layout_json(labels: Str, options: [Text] = []) -> Text {
  words = labels.words().list()
  keys = List.filled_by(words.size, at => sized(words[at]).put("x", 0).put("y", at).finish())
  var body = json.object().put("name", "Board").raw_list("keys", keys)
  if not options.is_empty() { body = body.raw_list("options", options) }
  body.finish()
}

pub fn kit_json(labels: Str, price: Str) -> Text {
  json.object()
    .put("name", "Kit")
    .put("shop", "Shop")
    .raw("price", price)
    .raw("caps", caps_json(labels))
    .finish()
}

// Any key may take a cap that has one of these `labels`.
pub fn tolerance_json(labels: Str) -> Text {
  substitutions = labels.words().map(label => json.object().put("cap", label).finish())
  json.object().put("name", "Tolerance").raw_list("labels", substitutions).finish()
}

pub fn set_json(labels: Str, name: Str = "Mine") -> Text {
  json.object().put("name", name).raw("caps", caps_json(labels)).finish()
}

// A set that copies a kit.
pub fn copy_json(kit: Str, name: Str = "Mine") -> Text {
  json.object().put("name", name).put("kit", kit).finish()
}

// It leaves out `kits` or `sets` if there are none.
pub fn question_json(
  kits: [Text],
  sets: [Text] = [],
  tolerances: [Text] = [],
  choices: [(Text, Text)] = [],
) -> Text {
  var body = json.object()
  if not kits.is_empty() { body = body.put("kits", kits) }
  if not sets.is_empty() { body = body.put("sets", sets) }
  body.put("tolerances", tolerances).put("choices", Map.of_pairs(choices)).finish()
}

pub fn build_json(
  layout: Str,
  sets: [Text],
  tolerances: [Text] = [],
  choices: [(Text, Text)] = [],
  name: Str = "Desk",
) -> Text {
  json.object()
    .put("name", name)
    .put("layout", layout)
    .put("sets", sets)
    .put("tolerances", tolerances)
    .put("choices", Map.of_pairs(choices))
    .finish()
}

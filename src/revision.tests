import ./changes
import ./editor { Editor }
import ./flattening { flatten }
import ./rescue
import ./sketch

fn rescued(exported: Str) -> Text {
  source = design.parse(exported)
  to_json(exported, source, rescue.advise(source, ["title"], Editor { max_layers: 12 }).revised)
}

// The layers are written in the order that's given, and nothing in them is spelled the usual way.
fn export(layers: [Str]) -> Text {
  `{"layers":[` + layers.join(",") + `],"canvas":{"height":9,"width":9}}`
}

const bounds = `"bounds":{"x":0,"y":0,"width":9,"height":9}`

test "only what was changed is written anew" {
  sky = `{"kind":"image","id":"sky","opacity":0.50,"mask":null,"priority":0,` + bounds + "}"
  draft = `{"id":"draft","kind":"image","visible":false,"content":null,` + bounds + "}"
  grade = `{"id":"grade","kind":"adjustment","content":[1e400,12345678901234567890123,"\ud800",{}]}`
  title = `{"id":"title","blend":"screen","kind":"text",` + bounds + "}"
  marked = `{"id":"title","blend":"normal","kind":"text",` + bounds + `,"required":true}`
  expect rescued(export([sky, title, draft, grade]).replace(",", " ,\n\t"))
    == json.pretty(export([sky, grade, marked, draft])) + "\n"
}

test "a byte-order mark, deep groups and deeper content are no trouble" {
  content = "[".repeat(5_000) + "]".repeat(5_000)
  var node = `{"id":"title","kind":"text","content":` + content + "," + bounds + "}"
  for level in 0..40 {
    node = "\{\"id\":\"g{level}\",\"kind\":\"group\",\"layers\":[{node}]}"
  }

  revised = design.parse(rescued("\u{feff}" + export([node])))
  layer = flatten(revised).layers[0]
  expect layer.is_required and layer.content?.json() == content
}

test "whatever is changed in a random design, it reads back as revised" {
  for seed in 0..500 {
    source = sketch.random_design(u64(seed), 10)
    made = changes.ladders(source.layers).map(ladder => ladder[seed % ladder.size])
    revised = changes.revise(source, made)
    expect design.parse(to_json(json.encode_deep(source), source, revised)) == revised
  }
}

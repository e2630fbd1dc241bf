const bounds = `"bounds":{"x":-5,"y":0,"width":10,"height":10}`

fn parse_layers(layers: [Text]) -> Design {
  parse(`{"canvas":{"width":100,"height":100},"layers":[` + layers.join(",") + "]}")
}

fn image(fields: Str = "") -> Text { `{"id":"a","kind":"image",` + bounds + fields + "}" }

fn group(fields: Str) -> Text { `{"id":"g","kind":"group",` + fields + "}" }

test "a layer is plain by default, and a group passes through" {
  design = parse_layers([group(`"layers":[` + image() + "]")])
  expect design.layers[0].blend_mode() == :pass_through

  layer = design.layers[0].layers[0]
  expect layer.blend_mode() == :normal and layer.visible and layer.opacity == 1.0
  expect layer.bounds?.area() == Area { left: -5, top: 0, right: 5, bottom: 10 }
}

test "an unknown field or blend is an error, and so is a number that's out of range" {
  field =
    each(`"blnd":"screen"`, `"blend":"scren"`, `"opacity":1.5`, `"opacity":"NaN"`, `"priority":-1`)
  expect parse_layers([image(",{field}")]) fails json.Error { .. }
}

test "the canvas can't be empty" {
  expect parse(`{"canvas":{"width":0,"height":1},"layers":[]}`) fails json.Error {
    path: "canvas",
    ..,
  }
}

test "ids are unique across groups, even when hidden" {
  expect parse_layers([
    image(),
    group(`"visible":false,"layers":[` + image() + "]"),
  ]) fails InvalidLayer { id: "a", mistake: :repeated_id }
}

test "a field has to suit its layer's kind" {
  expect parse_layers([`{"id":"a","kind":"text"}`]) fails InvalidLayer { mistake: :no_bounds, .. }
  expect parse_layers([group(`"required":true`)]) fails InvalidLayer {
    mistake: :field_of_a_layer,
    ..,
  }

  expect parse_layers([image(`,"blend":"pass_through"`)]) fails InvalidLayer {
    mistake: :passes_through,
    ..,
  }

  expect parse_layers([image(`,"layers":[{"id":"g","kind":"group"}]`)]) fails InvalidLayer {
    mistake: :layers_in_a_layer,
    ..,
  }

  expect parse_layers([`{"id":"a","kind":"adjustment","opaque":true}`]) fails InvalidLayer {
    mistake: :opaque_adjustment,
    ..,
  }
}

test "a clipped layer needs a base with pixels" {
  clipped = image(`,"clipped":true`)
  expect parse_layers([clipped]) fails InvalidLayer { mistake: :no_base, .. }
  expect parse_layers([`{"id":"curves","kind":"adjustment"}`, clipped]) fails InvalidLayer {
    id: "a",
    mistake: :adjustment_base,
  }
}

fn nested(depth: Size) -> Text {
  openings = List.filled_by(depth, level => "\{\"id\":\"g{level}\",\"kind\":\"group\",\"layers\":[")
  openings.join("") + image() + "]}".repeat(depth)
}

test "groups nest deeply, and absurd nesting is an error and not a crash" {
  expect parse_layers([nested(40)]).layers.size == 1
  expect parse_layers([nested(20_000)]) fails json.Error { .. }
}

import ./design { Blend, Node }
import ./editor { LayerLimit }
import ./sketch {
  adjustment, blended, clipped, design_of, faded, group, hidden, image, masked, opaque, required,
  text,
}

// Returns the changes that rescue the title, or else the reasons that none do.
fn advice(layers: [Node], max_layers: LayerLimit = 12, blends: [Blend] = []) -> List<Text> {
  found = advise(design_of(layers), ["title"], Editor { max_layers, blends }) catch Hopeless(e) {
    return e.reasons
  }

  found.changes.map(change => change.describe())
}

fn title() -> Node { text("title", 0, 50) }

fn obstacle(reason: Str) -> Text { "\"title\" is required to stay editable, but {reason}" }

test "a finish is lowered no further than it has to be, and hidden only if it can't be" {
  expect advice([image("sky"), image("face"), title(), image("logo"), adjustment("grade")])
    == [`lower "grade" beneath "title"`]
  expect advice([title(), image("logo"), adjustment("grade")]) == [`hide "grade"`]
  expect advice([title(), opaque(image("card")), adjustment("grade")]).is_empty()
}

test "a place in the middle is found, though those above and below it fail" {
  layers = [
    required(text("date")),
    image("star"),
    opaque(image("card")),
    title(),
    image("logo"),
    adjustment("grade"),
  ]
  expect advice(layers) == [`lower "grade" beneath "title"`]
}

test "a required layer is wanted too, unless it's hidden" {
  date = required(text("date", 50, 100))
  expect advice([image("sky"), date, title(), adjustment("grade")])
    == [`lower "grade" beneath "date"`]
  expect advice([image("sky"), hidden(date), title(), adjustment("grade")])
    == [`lower "grade" beneath "title"`]
}

test "a finish is changed for the limit's sake, though it doesn't fuse a wanted layer" {
  layers = [image("sky"), title(), blended(:screen, image("glow"))]
  expect advice(layers, 3, [:screen]).is_empty()
  expect advice(layers, 2, [:screen]) == [`lower "glow" beneath "title"`]
}

test "what's clipped to a hidden finish needn't be hidden too" {
  expect advice([title(), blended(:screen, image("glow")), clipped(image("tint"))])
    == [`hide "glow"`]
}

test "a clipped finish is left if it keeps the effects in its group from a wanted layer" {
  person = group("person", [image("face", 50, 100), adjustment("curves")])
  expect advice([title(), person, clipped(image("tint"))]).is_empty()
}

test "a clipped finish that has to be hidden lets the effects in its group out" {
  words = group("words", [blended(:multiply, image("shadow")), required(text("date", 50, 100))])
  expect advice([title(), words, clipped(image("gold"))]) == [`hide "shadow"`, `hide "gold"`]
}

test "groups within groups, each with clipped finishes, don't multiply the search" {
  var inner = group("g0", [title(), adjustment("grade")])
  for depth in 1..30 {
    tints = List.filled_by(2, at => clipped(image("tint{depth}-{at}", 50, 100)))
    inner = group("g{depth}", [inner] + tints)
  }

  expect advice([inner]) == [`hide "grade"`]
}

test "a wanted layer isn't rescued by hiding what it's clipped to" {
  expect advice([image("sky"), blended(:screen, image("glow")), clipped(title())])
    == [obstacle("the editor has no clipping")]
}

test "a refusal blames only what no change can remove" {
  grade = adjustment("grade")
  expect advice([masked(title()), grade]) == [obstacle("the editor has no masks")]
  expect advice([adjustment("title"), grade]) == [obstacle("the editor has no adjustments")]
  expect advice([masked(faded(0.5, group("inset", [image("map"), image("title")]))), grade])
    == [obstacle(`"title" overlaps "map" under the mask of "inset"`)]
  expect advice([image("sky"), title(), grade], 1)
    == [`keeping "title" editable takes 2 layers, and the limit is 1`]
}

test "only a visible layer can be named" {
  expect advice([group("title", [image("sky")])]) fails BadName { misnaming: :group, .. }
  expect advice([hidden(group("words", [title()]))]) fails BadName { misnaming: :hidden, .. }
  expect advice([hidden(image("sky")), clipped(title())]) fails BadName { misnaming: :hidden, .. }
  expect advice([image("sky")]) fails BadName { id: "title", misnaming: :unknown }
}

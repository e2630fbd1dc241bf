import ./sketch {
  adjustment, blended, clipped, design_of, faded, group, hidden, image, required, text,
}

fn allowed(layers: [Node]) -> List<Text> {
  ladders(layers).map(ladder => ladder.map(change => change.describe()).join(", "))
}

fn title() -> Node { required(text("title")) }

test "a finish may be lowered ever further, but not to the bottom, or else hidden" {
  expect allowed([
    hidden(image("draft")),
    image("sky"),
    image("face"),
    title(),
    adjustment("grade"),
  ]) == [`lower "grade" beneath "title", lower "grade" beneath "face", hide "grade"`]
}

test "nothing is lowered beneath a finish or a hidden layer, and a clipped finish is only hidden" {
  layers = [
    image("sky"),
    hidden(image("draft")),
    clipped(image("on-draft")),
    group("empty", []),
    title(),
    clipped(image("gold")),
    blended(:screen, image("glow")),
  ]
  expect allowed(layers)
    == [`hide "empty"`, `hide "gold"`, `lower "glow" beneath "title", hide "glow"`]
}

test "a finish inside another is changed only with it" {
  look = group("look", [adjustment("grade"), hidden(title()), blended(:overlay, image("grain"))])
  expect allowed([look]) == [`hide "look"`]
  expect allowed([blended(:screen, group("flare", [image("sun"), adjustment("tint")]))])
    == [`hide "flare"`]
  expect allowed([group("scene", [image("sky"), adjustment("tint")])]) == [`hide "tint"`]
}

test "a blend or a group's opacity is reset only on the way to a wanted layer" {
  words = group("words", [blended(:screen, faded(0.5, title()))])
  expect allowed([
    faded(0.5, group("scene", [image("sky")])),
    blended(:multiply, faded(0.5, words)),
  ])
    == [`set "words" to normal blend`, `set "words" to full opacity`, `set "title" to normal blend`]
}

test "finishes take along what's clipped to them, and keep their order as they land" {
  glow: List<Node> = [
    blended(:screen, image("glow")),
    hidden(clipped(image("old"))),
    clipped(image("tint")),
  ]
  below: List<Node> = [image("sky"), clipped(image("haze"))]
  source = design_of([group("all", below + [title()] + glow + [adjustment("grade")])])
  made = ["glow", "grade"].map(id => Change { id, remedy: :lower("title") })
  expect revise(source, made)
    == design_of([group("all", below + glow + [adjustment("grade"), title()])])
}

test "the other changes each set one field" {
  source = design_of([faded(0.5, blended(:screen, group("words", [title(), adjustment("tint")])))])
  expect revise(source, ladders(source.layers).map(ladder => ladder[0]))
    == design_of([blended(:normal, group("words", [title(), hidden(adjustment("tint"))]))])
}

test "ids are quoted as in JSON" {
  expect Change { id: "a\"\n", remedy: :lower(`é\`) }.describe() == `lower "a\"\n" beneath "é\\"`
}

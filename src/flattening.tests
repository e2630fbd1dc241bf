import ./sketch {
  adjustment, blended, clipped, design_of, faded, group, hidden, image, masked, strip,
}

test "hiding a group hides its layers, and hiding a base hides what's clipped to it" {
  stack = flatten(design_of([
    image("a"),
    hidden(group("g", [image("b"), group("h", [image("c")])])),
    clipped(image("d")),
    group("i", [image("e"), hidden(clipped(image("f")))]),
  ]))

  expect stack.layers.map(layer => layer.id) == ["a", "e"]
  expect stack.hidden == ["b", "c", "d", "f"]
  expect stack.effects.is_empty()
}

test "the canvas, masks and clipping all narrow where a layer shows" {
  stack = flatten(design_of([
    image("a", -50, 500),
    masked(group("g", [image("b", 10, 60), clipped(image("c", 30, 90))]), strip(0, 40)),
  ]))

  expect stack.layers.map(layer => (layer.area.left, layer.area.right))
    == [(0, 100), (10, 40), (30, 40)]
  expect stack.effects == [Effect { owner: "c", action: :clip, floor: 1, start: 2, end: 3 }]
  expect stack.fades == [Fade { owner: "g", start: 1, end: 3 }]
}

test "opacities multiply through groups" {
  stack = flatten(design_of([faded(0.5, group("g", [faded(0.5, image("a"))]))]))
  expect stack.layers[0].opacity == 0.25
}

test "an effect reaches out of a group only if that passes through" {
  inner = group("g", [image("b"), adjustment("curves")])
  expect flatten(design_of([image("a"), inner])).effects[0].floor == 0
  expect flatten(design_of([image("a"), blended(:normal, inner)])).effects[0].floor == 1
  expect flatten(design_of([image("a"), inner, clipped(image("c"))])).effects[0].floor == 1
  expect flatten(design_of([image("a"), inner, hidden(clipped(image("c")))])).effects[0].floor == 0
}

test "a base's blend covers what's clipped to it" {
  stack = flatten(design_of([image("a"), blended(:screen, image("b")), clipped(image("c"))]))
  expect stack.effects[1]
    == Effect { owner: "b", action: :blend(:screen), floor: 0, start: 1, end: 3 }
}

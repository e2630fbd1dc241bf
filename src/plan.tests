import ./design { Node }
import ./editor { LayerLimit }
import ./flattening { flatten }
import ./sketch {
  blended, clipped, design_of, faded, group, image, masked, opaque, ranked, required, text,
}

fn outputs_of(layers: [Node], max_layers: LayerLimit) -> List<List<Int>> {
  fit(flatten(design_of(layers)), Editor { max_layers }).outputs
}

test "a design that already fits is left as it is" {
  expect outputs_of([image("a", 50, 60), image("b", 0, 10), text("c")], 3) == [[0], [1], [2]]
  expect outputs_of([], 1).is_empty()
}

test "decoration moves past the title to join the background" {
  layers = [image("sky"), ranked(9, text("title", 0, 50)), image("star", 50, 100)]
  expect outputs_of(layers, 2) == [[0, 2], [1]]
}

test "a layer that's off the canvas is still placed" {
  expect outputs_of([image("sky"), ranked(9, text("title")), image("spare", 200, 300)], 2)
    == [[0, 2], [1]]
}

test "spare layers keep fused pictures apart" {
  layers = [image("a"), clipped(image("b")), image("c"), clipped(image("d"))]
  expect outputs_of(layers, 2) == [[0, 1], [2, 3]]
}

test "a required layer outranks any priority" {
  layers = [required(image("sky")), image("star"), ranked(Int.max_value(), text("title"))]
  expect outputs_of(layers, 2) == [[0], [1, 2]]
}

test "a design is refused if its required layers need too many" {
  layers = [image("sky"), required(text("title")), image("star")]
  expect outputs_of(layers, each(1, 2)) fails Refusal.over_limit(:exactly(3))
  expect outputs_of(layers, 3).size == 3
}

test "a design is refused if no limit would keep a required layer editable" {
  layers = [
    required(text("title")),
    blended(:screen, image("glow")),
    masked(required(text("date"))),
  ]
  expect outputs_of(layers, 12) fails Refusal.never_editable([0, 2], _)
}

test "a layer is kept from a blend by opaque layers that only hide it together" {
  sky = required(image("sky"))
  left = opaque(image("left", 0, 50))
  glow = blended(:screen, image("glow", 40, 60))
  expect outputs_of([sky, left, opaque(image("right", 50, 100)), glow], 2) == [[0], [1, 2, 3]]
  expect outputs_of(
    [sky, left, opaque(image("right", 51, 100)), glow],
    2,
  ) fails Refusal.never_editable([0], _)
}

test "an opaque layer in a faded or masked group keeps that group's blend from what's behind" {
  inset = group("inset", [opaque(image("map")), blended(:multiply, image("paper"))])
  expect outputs_of([required(text("title")), each(faded(0.9, inset), masked(inset))], 12)
    == [[0], [1, 2]]
}

import ./design { Blend, Node }
import ./flattening { flatten }
import ./sketch { blended, design_of, faded, group, image, masked, required, text }

fn accepts(layers: [Node], outputs: [List<Int>], blends: [Blend] = []) -> Bool {
  are_kept(flatten(design_of(layers)), Editor { max_layers: 3, blends }, outputs)
}

test "a layer can't be dropped, repeated or invented" {
  layers = [image("a", 0, 10), image("b", 10, 20)]
  expect accepts(layers, [[0], [1]])
  expect not accepts(layers, [[0]])
  expect not accepts(layers, [[0, 1], [1]]) and not accepts(layers, [[0, 1, 1]])
  expect not accepts(layers, [[0, 1, 2]]) and not accepts(layers, [[0, 1], []])
}

test "only layers that don't overlap may pass each other" {
  expect accepts([image("a", 0, 10), image("b", 10, 20)], [[1], [0]])
  expect not accepts([image("a", 0, 11), image("b", 10, 20)], [[1], [0]])
  expect not accepts([image("a"), image("b")], [[1, 0]])
}

test "the limit can't be passed" {
  expect not accepts([image("a"), image("b"), image("c"), image("d")], [[0], [1], [2], [3]])
}

test "a blend is fused with what's beneath it, unless the editor can apply it to just that layer" {
  layers = [image("a"), blended(:screen, image("b")), image("c")]
  expect accepts(layers, [[0, 1], [2]])
  expect not accepts(layers, [[0], [1], [2]], [:multiply])
  expect accepts(layers, [[0], [1], [2]], [:screen])
  expect not accepts(layers, [[0], [1, 2]], [:screen])
}

test "a blend isn't left to the editor from inside an isolated group that has layers below it" {
  layers = [image("a"), blended(:normal, group("g", [image("b"), blended(:screen, image("c"))]))]
  expect accepts(layers, [[0], [1, 2]], [:screen])
  expect not accepts(layers, [[0], [1], [2]], [:screen])
}

test "a blended group isn't split, and nor are the layers that overlap in a faded one" {
  pair = group("g", [image("b"), image("c")])
  layers = [image("a"), each(blended(:screen, pair), faded(0.5, pair), masked(pair))]
  expect accepts(layers, [[0], [1, 2]], [:screen])
  expect not accepts(layers, [[0], [1], [2]], [:screen])
}

test "a required layer can't be fused or rasterized" {
  expect accepts([image("a"), required(text("b"))], [[0], [1]])
  expect not accepts([image("a"), required(text("b"))], [[0, 1]])
  expect not accepts([masked(required(text("a")))], [[0]])
}

import ./design { Blend, Node }
import ./flattening { flatten }
import ./sketch { adjustment, blended, clipped, design_of, faded, group, image, masked, opaque }

fn fusion_of(layers: [Node], blends: [Blend] = []) -> Fusion {
  fuse(flatten(design_of(layers)), Editor { max_layers: 12, blends })
}

fn units_of(layers: [Node], blends: [Blend] = []) -> List<List<Int>> {
  fusion_of(layers, blends).units.map(unit => unit.layers)
}

test "plain layers stay apart and in order, and only the nearest overlap is kept" {
  fusion = fusion_of([image("a"), image("b"), image("c")])
  expect fusion.units.map(unit => unit.layers) == [[0], [1], [2]]
  expect fusion.units[2].beneath == [1]
  expect units_of([]).is_empty()
}

test "a blend moves past a layer that it doesn't touch" {
  expect units_of([image("sky"), image("title", 0, 50), blended(:screen, image("glow", 50, 100))])
    == [[0, 2], [1]]
}

test "a layer that can't get out from between fused layers joins them" {
  fusion = fusion_of([
    image("sky"),
    image("title", 0, 50),
    image("face", 40, 80),
    blended(:screen, image("glow", 70, 100)),
  ])

  expect fusion.units.size == 1
  expect fusion.bonds[1] is some(:caught_between(3, 0, [:effect(Effect { owner: "glow", .. }, 0)]))
}

test "an isolated group or a solid layer keeps an effect from the background" {
  glow = blended(:screen, image("glow", 10, 20))
  expect units_of([image("sky"), opaque(image("card", 0, 50)), glow]) == [[0], [1, 2]]
  expect units_of([
    image("sky"),
    blended(:normal, group("g", [image("face"), adjustment("curves")])),
  ]) == [[0], [1, 2]]
}

test "a clipped layer is fused with its base, and blends into nothing else" {
  expect units_of([image("sky"), image("face"), clipped(blended(:multiply, image("shade")))])
    == [[0], [1, 2]]
}

test "a group's opacity or mask fuses only its layers that overlap" {
  trio = group("g", [image("a", 0, 30), image("b", 60, 90), image("c", 20, 50)])
  expect units_of([each(faded(0.5, trio), masked(trio))]) == [[0, 2], [1]]
}

test "a supported blend stands alone, and remembers what it blends into" {
  fusion = fusion_of([image("sky"), blended(:screen, image("glow"))], [:screen])
  expect fusion.units[1] == Unit { layers: [1], beneath: [0], backdrop: [0] }
}

test "a supported blend that gets fused takes what it blends into along" {
  pair = faded(0.5, group("g", [blended(:screen, image("glow")), image("face")]))
  expect units_of([image("sky"), pair], [:screen]) == [[0, 1, 2]]
}

import ./design { Node }
import ./flattening { flatten }
import ./judge
import ./sketch {
  blended, blur, clipped, design_of, faded, group, image, masked, opaque, strip, text,
}

fn reaches_past(card: Node) -> Bool {
  stack = flatten(design_of([image("back"), card, blended(:screen, image("glow", 20, 30))]))
  stack.acts_on(stack.effects[stack.effects.size - 1], 2, 0)
}

test "only a layer that hides the whole overlap stops a blend" {
  card = opaque(image("card", 20, 30))
  expect not reaches_past(card)
  expect reaches_past(image("card", 20, 30)) and reaches_past(opaque(image("card", 21, 30)))
  expect reaches_past(faded(0.9, group("g", [card]))) and reaches_past(masked(card))
  expect reaches_past(clipped(card)) and reaches_past(blended(:multiply, group("g", [card])))
}

// Whether the top layer acts on the light. A face from 0 to 20 lies beneath all of these.
fn reads_light(above_face: [Node]) -> Bool {
  face: List<Node> = [image("face", 0, 20)]
  stack = flatten(design_of(face + above_face))
  light = stack.layers.find_where(layer => layer.id == "light") else panic("there's a light")
  stack.effects.any(effect => stack.acts_on(effect, stack.layers.size - 1, light))
}

fn rim(layers: [Node]) -> Node { clipped(group("rim", layers)) }

test "in a clipped group, an adjustment acts on what's under its bounds, on the base or off it" {
  light = image("light", 30, 40)
  expect reads_light([rim([light, each(blur(0, 31), blur(35, 50), group("g", [blur(0, 40)]))])])
  expect reads_light([rim([light, clipped(blur(0, 40))])])
  expect reads_light([rim([image("card", 30, 40), clipped(group("g", [light])), blur(0, 40)])])
}

test "it still acts on nothing beyond its bounds, its mask, the canvas or a layer's own base" {
  light = image("light", 30, 40)
  expect not reads_light([rim([light, each(blur(0, 30), masked(blur(0, 40), strip(0, 30)))])])
  expect not reads_light([rim([image("light", -10, 0), blur(-10, 40)])])
  expect not reads_light([rim([image("card", 0, 20), clipped(light), blur(0, 40)])])
}

test "what's off the base is there only for an adjustment in the same clipped group" {
  light = image("light", 30, 40)
  expect not reads_light([rim([light]), each(blur(0, 40), clipped(blur(0, 40)))])
  expect not reads_light([clipped(light), clipped(blur(0, 40))])
  expect not reads_light([rim([light, blended(:multiply, image("shade"))])])
}

test "a mask spoils text for editing, but not an image" {
  stack = flatten(design_of([masked(group("g", [image("a"), text("b")])), text("c")]))
  expect stack.layers.map(layer => layer.can_stay_editable()) == [true, false, true]
}

test "in larger designs too, layers overlap and act on each other just where the judge says" {
  is_adjusted = each(false, true)
  for seed in 0..3_000 {
    source = if is_adjusted {
      sketch.random_design(u64(seed), 14, sketch.many_adjustments, clipping_share: 0.6)
    } else {
      sketch.random_design(u64(seed), 14)
    }

    stack = flatten(source)
    rules = judge.judge_of(source)
    expect stack.layers.map(layer => layer.id) == rules.leaves.map(leaf => leaf.node.id)
    for upper in 0..stack.layers.size {
      for lower in 0..upper {
        expect stack.overlap(upper, lower) == rules.overlaps.has((upper, lower))
        expect stack.effects.any(effect => stack.acts_on(effect, upper, lower))
          == rules.backdrops.any(pair => pair.upper == upper and pair.lower == lower)
      }
    }
  }
}

// A group's opacity and mask apply only after its layers have been painted.
test "fading or masking a group doesn't change what the effects inside it act on" {
  for seed in 0..2_000 {
    behind = sketch.random_design(u64(2 * seed), 3).layers
    inset = group("inset", sketch.random_design(u64(2 * seed + 1), 6).layers)
    plain = flatten(design_of(behind + [inset]))
    for changed in [faded(0.5, inset), masked(inset), masked(group("outer", [inset]))] {
      expect acting_pairs(flatten(design_of(behind + [changed]))) == acting_pairs(plain)
    }
  }
}

fn acting_pairs(stack: Stack) -> List<(Int, Int)> {
  var pairs = List<(Int, Int)>()
  for upper in 0..stack.layers.size {
    for lower in 0..upper {
      if stack.effects.any(effect => stack.acts_on(effect, upper, lower)) {
        pairs.push((upper, lower))
      }
    }
  }

  pairs
}

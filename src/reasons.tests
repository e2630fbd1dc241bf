import ./design { Blend, Node }
import ./flattening { flatten }
import ./sketch {
  adjustment, blended, clipped, design_of, faded, group, image, masked, required, text,
}

fn refusal_of(layers: [Node], blends: [Blend] = []) -> Text {
  source = flatten(design_of(layers))
  target = Editor { max_layers: 2, blends }
  _ = plan.fit(source, target) catch refusal {
    return for_refusal(refusal, source, target).join("\n")
  }

  "it fits"
}

// Why the title can't stay editable.
fn obstacle(layers: [Node], blends: [Blend] = []) -> Text? {
  copy try refusal_of(layers, blends).strip_prefix(`"title" is required to stay editable, but `)
}

fn title() -> Node { required(text("title", 0, 50)) }

test "a refusal says how many layers it would take" {
  expect refusal_of([image("sky"), title(), required(image("face"))])
    == `keeping "title", "face" editable takes 3 layers, and the limit is 2`
}

test "a refusal names the effect that's in the way" {
  expect obstacle([title(), adjustment("curves")]) == `"curves" adjusts "title"`
  expect obstacle([title(), clipped(image("foil"))]) == `"foil" is clipped onto "title"`
  expect obstacle([masked(title())]) == "the editor has no masks"

  pair = group("g", [image("plate"), title()])
  expect obstacle([faded(0.5, pair)]) == `"title" overlaps "plate" under the opacity or mask of "g"`
  expect obstacle([blended(:screen, pair)]) == `"g" is blended as one picture`
}

test "a refusal says why the editor can't apply a blend" {
  glow = blended(:screen, image("glow"))
  start = `"glow" blends into "title" by screen, which the editor`
  expect obstacle([title(), glow]) == "{start} lacks"
  expect obstacle([image("sky"), blended(:normal, group("g", [title(), glow]))], [:screen])
    == "{start} can't confine to a group"
  expect obstacle([title(), faded(0.5, group("g", [glow, image("star")]))], [:screen])
    == "{start} can't apply to part of a fused layer"
}

test "a caught layer is traced to the effect that caught it" {
  expect obstacle([
    image("sky"),
    title(),
    image("face", 40, 80),
    blended(:hue, image("tint", 70, 90)),
  ])
    == `it's caught between "sky" and "tint", which are fused: `
      + `"tint" blends into "sky" by hue, which the editor lacks`
}

test "if it takes two effects to catch a layer, both are named" {
  expect obstacle([
    blended(:screen, group("stars", [image("left", 0, 10), image("right", 90, 100)])),
    title(),
    image("face", 40, 70),
    blended(:hue, image("tint", 60, 100)),
  ])
    == `it's caught between "left" and "tint", which are fused: "stars" is blended as one picture, `
      + `and "tint" blends into "right" by hue, which the editor lacks`
}

test "a caught layer isn't blamed on an effect that has nothing to do with it" {
  reason = obstacle([
    image("sky"),
    title(),
    image("banner", 40, 80),
    clipped(image("scratches", 60, 80)),
    blended(:screen, image("glow", 70, 90)),
  ]) else ""

  expect reason.contains(`"glow" blends into`) and not reason.contains("scratches")
}

fn is_blamed(owner: Str, reason: Str) -> Bool {
  name = json.quote(owner)
  ["{name} is ", "{name} adjusts", "{name} blends", "mask of {name}"].any(
    words => reason.contains(words)
  )
}

test "what a reason blames would fuse the layer even with no other effect in the design" {
  var caught = 0
  for seed in 0..35_000 {
    source = flatten(sketch.random_design(u64(seed), 10))
    target = Editor { max_layers: 12, blends: if seed % 2 == 0 { [] } else { [:multiply] } }
    bonds = fusion.fuse(source, target).bonds
    why = Reasons { stack: source, editor: target, bonds }
    for layer, bond in bonds {
      if bond is none { continue }

      reason = why.for_loss(layer)
      blamed = Stack {
        ..source,
        effects: source.effects.filter(effect => is_blamed(effect.owner, reason)),
        fades: source.fades.filter(fade => is_blamed(fade.owner, reason)),
        solids: [],  // Taking a fade away mustn't give its layers more to hide.
      }

      if fusion.fuse(blamed, Editor { max_layers: 12 }).units.any(unit => unit.layers == [layer]) {
        panic("seed {seed}: {source.layers[layer].id} isn't fused just because {reason}")
      }

      if reason.contains("caught") { caught += 1 }
    }
  }

  expect caught > 1_000
}

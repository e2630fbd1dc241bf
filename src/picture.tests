// Paints a design pixel by pixel, as an art program would, to show that its handoff looks the same.
// The painter reads only the design's tree, and shares no code with the planner.
import json
import random
import ./design { Blend, Bounds, Node }
import ./editor { Editor }
import ./handoff { Handoff }
import ./plan
import ./sketch
import ./stack

// A shade of gray, multiplied by its alpha.
data Pixel { shade: F64 = 0.0, alpha: F64 = 0.0 }

fn Pixel.gray(self) -> F64 {
  if @alpha == 0.0 { 0.0 } else { @shade / @alpha }
}

fn Pixel.times(self, factor: F64) -> Pixel {
  Pixel { shade: @shade * factor, alpha: @alpha * factor }
}

fn Pixel.toward(self, other: Pixel, share: F64) -> Pixel {
  Pixel {
    shade: @shade + (other.shade - @shade) * share,
    alpha: @alpha + (other.alpha - @alpha) * share,
  }
}

// This is the formula in the W3C's Compositing and Blending.
fn Pixel.over(self, backdrop: Pixel, blend: Blend?) -> Pixel {
  mixed = match blend {
    some(:multiply) => @gray() * backdrop.gray()
    some(:screen) => @gray() + backdrop.gray() - @gray() * backdrop.gray()
    else => @gray()
  }

  backdrop.toward(Pixel { shade: @gray() + (mixed - @gray()) * backdrop.alpha, alpha: 1.0 }, @alpha)
}

// Paints one pixel, with only these layers showing.
data Painter { x: Int, y: Int, showing: [Text] }

fn Painter.noise(self, name: Str) -> F64 {
  var seed = u64(@x * 100 + @y)
  for byte in name.bytes { seed = seed *% 131 +% u64(byte) }
  var rng = random.new(seed)
  rng.float()
}

fn Painter.is_within(self, bounds: Bounds?) -> Bool {
  box = bounds else return true
  0 <= @x - box.x < box.width and 0 <= @y - box.y < box.height
}

fn Painter.strength(self, node: Node) -> F64 {
  mask = node.mask else return node.opacity
  if @is_within(mask.bounds) { node.opacity * @noise("mask {node.id}") } else { 0.0 }
}

fn Painter.artwork(self, node: Node) -> Pixel {
  if node.kind is :group { return @paint(node.layers, Pixel {}) }
  if not (@showing.has(node.id) and @is_within(node.bounds)) { return Pixel {} }

  Pixel { shade: @noise(node.id), alpha: 1.0 }.times(
    if node.opaque { 1.0 } else { @noise("alpha {node.id}") }
  )
}

fn Painter.paint(self, siblings: [Node], backdrop: Pixel) -> Pixel {
  var result = backdrop
  for at, node in siblings {
    if node.clipped or not node.visible { continue }

    var end = at + 1
    while end < siblings.size and siblings[end].clipped { end += 1 }
    passes_through = node.kind is :group and (node.blend else :pass_through) is :pass_through
    if passes_through and end == at + 1 {
      result = result.toward(@paint(node.layers, result), @strength(node))
    } else {
      result = @paint_isolated(node, siblings[at + 1..end], result)
    }
  }

  result
}

fn Painter.paint_isolated(self, node: Node, clipped: [Node], backdrop: Pixel) -> Pixel {
  var own = @artwork(node)
  if node.kind is :adjustment {
    darker = Pixel { ..backdrop, shade: backdrop.shade * backdrop.gray() }
    return backdrop.toward(darker, own.alpha * @strength(node))
  }

  for upper in clipped {
    if upper.visible {
      own = @paint_isolated(upper, [], Pixel { shade: own.gray(), alpha: 1.0 }).times(own.alpha)
    }
  }

  own.times(@strength(node)).over(backdrop, node.blend)
}

// What the creator's editor shows at this pixel.
fn Painter.paint_handoff(self, made: Handoff, source: [Node]) -> Pixel {
  var result = Pixel {}
  for layer in made.document.layers {
    if not @is_within(layer.bounds) { continue }

    own = match made.renders.first_where(render => render.id == layer.id) {
      some(render) => Painter { ..self, showing: render.layers }.paint(source, Pixel {})
      none => @artwork(
        visible_layers(source).first_where(node => node.id == layer.id) else panic("no such layer")
      )
    }

    result = own.times(layer.opacity).over(result, layer.blend)
  }

  result
}

fn visible_layers(siblings: [Node]) -> List<Node> {
  var layers = List<Node>(), is_base_visible = true
  for node in siblings {
    if not node.clipped { is_base_visible = node.visible }
    if not (node.visible and is_base_visible) { continue }
    if node.kind is :group { layers.append(visible_layers(node.layers)) } else { layers.push(node) }
  }

  layers
}

// Returns false if the design is refused.
fn expect_same_picture(seed: u64, is_text_first: Bool) -> Bool {
  source = sketch.random_design(seed, 2 + Int(seed % 11))
  target = Editor {
    max_layers: 1 + Int(seed % 7),
    blends: if seed % 3 == 0 { [] } else { [:multiply] },
  }

  // The proofs begin after the JSON is read and end before it's written, so both are included here.
  flat = stack.flatten(design.parse(json.encode_deep(source)))
  fitted = plan.fit(flat, target, is_text_first: is_text_first) catch _ { return false }
  prepared = handoff.prepare(source.canvas, flat, target, fitted)
  made = json.decode_strict<Handoff>(prepared.to_json())
  expect made == prepared

  visible = visible_layers(source.layers).map(node => node.id).sorted()
  placed = made.document.layers.flat_map(layer => {
    made.renders.first_where(render => render.id == layer.id)?.layers else [layer.id]
  })

  expect placed.sorted() == visible
  expect made.editability.map(outcome => outcome.id).sorted() == visible
  expect made.document.layers.size <= target.max_layers
  expect made.document.layers.all(layer => layer.blend is :normal or target.blends.has(layer.blend))

  for x in 0..source.canvas.width {
    for y in 0..source.canvas.height {
      painter = Painter { x, y, showing: visible }
      before = painter.paint(source.layers, Pixel {})
      after = painter.paint_handoff(made, source.layers)
      error = (before.shade - after.shade).abs() + (before.alpha - after.alpha).abs()
      if not (error < 1e-9) { panic("seed {seed} differs at {x}, {y}") }
    }
  }

  true
}

test "the handoff has each visible layer once, and looks the same as the design" {
  is_text_first = each(false, true)
  var fitted = 0
  for seed in 0..20_000 {
    if expect_same_picture(u64(seed), is_text_first) { fitted += 1 }
  }

  expect fitted > 12_000
}

// Paints a design pixel by pixel, as an art program would, to show that its handoff looks the same.
// The painter reads only the design's tree, and shares no code with the planner.
import json
import random
import ./design { Blend, Bounds, Design, Node }
import ./editor { Editor }
import ./handoff { Handoff, Render }
import ./sketch
import ./stages

// A shade of gray, multiplied by its alpha.
data Pixel { shade: F64 = 0.0, alpha: F64 = 0.0 }

fn Pixel.gray(self) -> F64 {
  if @alpha == 0.0 { 0.0 } else { @shade / @alpha }
}

fn Pixel.times(self, factor: F64) -> Pixel {
  Pixel { shade: @shade * factor, alpha: @alpha * factor }
}

fn Pixel.toward(self, other: Pixel, share: F64) -> Pixel {
  Pixel {
    shade: @shade + (other.shade - @shade) * share,
    alpha: @alpha + (other.alpha - @alpha) * share,
  }
}

// This is the formula in the W3C's Compositing and Blending.
fn Pixel.over(self, backdrop: Pixel, blend: Blend?) -> Pixel {
  mixed = match blend {
    some(:multiply) => @gray() * backdrop.gray()
    some(:screen) => @gray() + backdrop.gray() - @gray() * backdrop.gray()
    else => @gray()
  }

  backdrop.toward(Pixel { shade: @gray() + (mixed - @gray()) * backdrop.alpha, alpha: 1.0 }, @alpha)
}

data Spot { x: Int, y: Int }

fn Spot.noise(self, name: Str) -> F64 {
  var seed = u64(@x * 100 + @y)
  for byte in name.bytes { seed = seed *% 131 +% u64(byte) }
  var rng = random.new(seed)
  rng.float()
}

fn Spot.is_within(self, bounds: Bounds?) -> Bool {
  box = bounds else return true
  0 <= @x - box.x < box.width and 0 <= @y - box.y < box.height
}

fn Spot.strength(self, node: Node) -> F64 {
  mask = node.mask else return node.opacity
  if @is_within(mask.bounds) { node.opacity * @noise("mask {node.id}") } else { 0.0 }
}

// It has a pixel for each spot of the canvas.
type Picture = List<Pixel>

// What every adjustment does.
type Look = darken | blur

// `masks` are those over what it's painting.
data Painter { spots: [Spot], look: Look, masks: List<Bounds?> = [] }

fn Painter.picture(self, pixel_at: fn(Int, Spot) -> Pixel) -> Picture {
  List.filled_by(@spots.size, at => pixel_at(at, @spots[at]))
}

fn Painter.blank(self) -> Picture { List.filled(@spots.size, Pixel {}) }

fn Painter.under_mask_of(self, node: Node) -> Painter {
  Painter { ..self, masks: (copy @masks) + [node.mask?.bounds] }
}

fn Painter.artwork(self, node: Node) -> Picture {
  if node.kind is :group { return @under_mask_of(node).paint(node.layers, @blank()) }

  @picture((_, spot) => {
    if not spot.is_within(node.bounds) { return Pixel {} }
    Pixel { shade: spot.noise(node.id), alpha: 1.0 }.times(
      if node.opaque { 1.0 } else { spot.noise("alpha {node.id}") }
    )
  })
}

fn Painter.paint(self, siblings: [Node], backdrop: Picture) -> Picture {
  var result = backdrop
  for at, node in siblings {
    if node.clipped or not node.visible { continue }

    var end = at + 1
    while end < siblings.size and siblings[end].clipped { end += 1 }
    passes_through = node.kind is :group and (node.blend else :pass_through) is :pass_through
    if passes_through and not siblings[at + 1..end].any(upper => upper.visible) {
      painted = @under_mask_of(node).paint(node.layers, result)
      result = @picture((index, spot) => result[index].toward(painted[index], spot.strength(node)))
    } else {
      result = @paint_isolated(node, siblings[at + 1..end], result)
    }
  }

  result
}

fn Painter.paint_isolated(self, node: Node, clipped: [Node], backdrop: Picture) -> Picture {
  var own = @artwork(node)
  if node.kind is :adjustment {
    changed = @under_mask_of(node).adjust(node.bounds, backdrop)
    return @picture(
      (at, spot) => backdrop[at].toward(changed[at], own[at].alpha * spot.strength(node))
    )
  }

  for upper in clipped {
    if not upper.visible { continue }

    solid = own.map(pixel => Pixel { shade: pixel.gray(), alpha: 1.0 })

    // A clipped group is painted by itself, and only then meets the base and its mask.
    painter = if upper.kind is :group { copy self } else { @under_mask_of(node) }
    painted = painter.paint_isolated(upper, [], solid)
    own = @picture((at, _) => painted[at].times(own[at].alpha))
  }

  @picture((at, spot) => own[at].times(spot.strength(node)).over(backdrop[at], node.blend))
}

// The blur is the widest that README.md allows: each pixel becomes the mean of all that it may
// read.
fn Painter.adjust(self, bounds: Bounds?, backdrop: Picture) -> Picture {
  if @look is :darken {
    return backdrop.map(pixel => Pixel { ..pixel, shade: pixel.shade * pixel.gray() })
  }

  var mean = Pixel {}, count = 0.0
  for at, spot in @spots {
    if spot.is_within(bounds) and @masks.all(mask => spot.is_within(mask)) {
      count += 1.0
      mean = mean.toward(backdrop[at], 1.0 / count)
    }
  }

  List.filled(@spots.size, mean)
}

// What the creator's editor shows.
fn Painter.paint_handoff(self, made: Handoff, source: [Node]) -> Picture {
  var result = @blank()
  for layer in made.document.layers {
    own = match made.renders.first_where(render => render.id == layer.id) {
      some(render) => @paint(set_up(render, source), @blank())
      none => @artwork(
        visible_layers(source).first_where(node => node.id == layer.id) else panic("no such layer")
      )
    }

    result = @picture((at, spot) => {
      if not spot.is_within(layer.bounds) { return result[at] }
      own[at].times(layer.opacity).over(result[at], layer.blend)
    })
  }

  result
}

// The design as README.md tells the artist to set it up for this render.
fn set_up(render: Render, siblings: [Node]) -> List<Node> {
  siblings.map(node => Node {
    ..node,
    visible: node.visible and (node.kind is :group or render.layers.has(node.id)),
    blend: if render.isolate is some(groups) and groups.has(node.id) {
      some(Blend.normal)
    } else {
      node.blend
    },
    layers: set_up(render, node.layers),
  })
}

fn visible_layers(siblings: [Node]) -> List<Node> {
  var layers = List<Node>(), is_base_visible = true
  for node in siblings {
    if not node.clipped { is_base_visible = node.visible }
    if not (node.visible and is_base_visible) { continue }
    if node.kind is :group { layers.append(visible_layers(node.layers)) } else { layers.push(node) }
  }

  layers
}

// Returns false if the design is refused.
fn expect_same_picture(source: Design, seed: Int, look: Look, is_text_first: Bool = false) -> Bool {
  target = Editor { max_layers: 1 + seed % 7, blends: if seed % 3 == 0 { [] } else { [:multiply] } }

  // The proofs begin after the JSON is read and end before it's written, so both are included here.
  reread = design.parse(json.encode_deep(source))
  prepared = stages.run(reread, target, is_text_first).handoff catch _ { return false }
  made = json.decode_strict<Handoff>(prepared.to_json())
  expect made == prepared

  visible = visible_layers(source.layers).map(node => node.id).sorted()
  placed = made.document.layers.flat_map(layer => {
    made.renders.first_where(render => render.id == layer.id)?.layers else [layer.id]
  })

  expect placed.sorted() == visible
  expect made.editability.map(outcome => outcome.id).sorted() == visible
  expect made.document.layers.size <= target.max_layers
  expect made.document.layers.all(layer => layer.blend is :normal or target.blends.has(layer.blend))

  var spots = List<Spot>()
  for x in 0..source.canvas.width {
    for y in 0..source.canvas.height { spots.push(Spot { x, y }) }
  }

  painter = Painter { spots, look }
  before = painter.paint(source.layers, painter.blank())
  after = painter.paint_handoff(made, source.layers)
  for at, spot in spots {
    error = (before[at].shade - after[at].shade).abs() + (before[at].alpha - after[at].alpha).abs()
    if not (error < 1e-9) { panic("seed {seed} differs at {spot.x}, {spot.y}") }
  }

  true
}

test "the handoff has each visible layer once, and looks the same as the design" {
  is_text_first = each(false, true)
  var fitted = 0
  for seed in 0..20_000 {
    source = sketch.random_design(u64(seed), 2 + seed % 11)
    if expect_same_picture(source, seed, :darken, is_text_first) { fitted += 1 }
  }

  expect fitted > 12_000
}

test "the handoff looks the same even if every adjustment is a blur" {
  clipping_share = each(0.1, 0.6)
  var fitted = 0
  for seed in 0..20_000 {
    source = sketch.random_design(u64(seed), 2 + seed % 11, sketch.many_adjustments, clipping_share)
    if expect_same_picture(source, seed, :blur) { fitted += 1 }
  }

  expect fitted > 12_000
}

// Short ways to write designs in tests. Each layer is a strip across a canvas that's 100 wide.
import json
import random { Rng }
import ./design { Blend, Bounds, Canvas, Design, Kind, Mask, Node, Opacity, Priority }

pub fn design_of(layers: [Node]) -> Design {
  Design { canvas: Canvas { width: 100, height: 10 }, layers }
}

pub fn strip(left: Int, right: Int) -> Bounds {
  Bounds { x: i32(left), y: 0, width: u32(right - left), height: 10 }
}

pub fn image(id: Str, left: Int = 0, right: Int = 100) -> Node {
  Node { ..group(id, []), kind: :image, bounds: strip(left, right) }
}

pub fn text(id: Str, left: Int = 0, right: Int = 100) -> Node {
  Node { ..image(id, left, right), kind: :text }
}

pub fn shape(id: Str) -> Node { Node { ..image(id), kind: :shape } }

pub fn adjustment(id: Str) -> Node { Node { ..group(id, []), kind: :adjustment } }

pub fn blur(left: Int, right: Int) -> Node {
  Node { ..adjustment("blur"), bounds: strip(left, right) }
}

pub fn group(id: Str, layers: [Node]) -> Node {
  Node { id, kind: :group, layers, bounds: none, blend: none, mask: none, content: none }
}

pub fn blended(blend: Blend, node: Node) -> Node { Node { ..node, blend } }
pub fn faded(opacity: Opacity, node: Node) -> Node { Node { ..node, opacity } }
pub fn ranked(priority: Priority, node: Node) -> Node { Node { ..node, priority } }
pub fn masked(node: Node, bounds: Bounds? = none) -> Node { Node { ..node, mask: Mask { bounds } } }
pub fn clipped(node: Node) -> Node { Node { ..node, clipped: true } }
pub fn hidden(node: Node) -> Node { Node { ..node, visible: false } }
pub fn opaque(node: Node) -> Node { Node { ..node, opaque: true } }
pub fn required(node: Node) -> Node { Node { ..node, required: true } }

// So few pixels make for many overlaps.
pub const tiny_canvas = Canvas { width: 6, height: 2 }

// With this share of adjustments, they often meet opaque layers and clipped groups.
pub const many_adjustments = 0.25

// A design with this many layers, which uses every feature, and has so few priorities that many
// tie. Its busyness is the chance that a node has each feature, unless that feature's share is
// given.
pub fn random_design(
  seed: u64,
  layer_count: Int,
  adjustment_share: F64? = none,
  clipping_share: F64? = none,
) -> Design {
  var rng = random.new(seed)
  busyness = 0.3 * rng.float()
  var sketcher = Sketcher {
    rng,
    busyness,
    adjustment_share: adjustment_share else (busyness / 2.0),
    clipping_share: clipping_share else busyness,
  }

  Design { canvas: tiny_canvas, layers: sketcher.siblings(layer_count) }
}

data Sketcher {
  rng: Rng,
  busyness: F64,
  adjustment_share: F64,
  clipping_share: F64,
  nodes_made: Int = 0,
}

fn Sketcher.siblings(edit self, layer_count: Int) -> List<Node> {
  var nodes = List<Node>(), left = layer_count, has_base = false
  while left > 0 {
    @nodes_made += 1
    id = "n{@nodes_made}"
    is_group = @rng.chance(0.25)
    used = if is_group { @rng.below(left + 1) } else { 1 }
    left -= used

    var node = if is_group { group(id, @siblings(used)) } else { @layer(id) }
    @decorate(edit node)
    node.clipped = has_base and @rng.chance(@clipping_share)
    if not node.clipped { has_base = node.kind is not :adjustment }
    nodes.push(node)
  }

  nodes
}

fn Sketcher.layer(edit self, id: Str) -> Node {
  if @rng.chance(@adjustment_share) {
    return Node { ..adjustment(id), bounds: if @rng.chance(0.7) { @bounds() } else { none } }
  }

  Node {
    ..image(id),
    kind: @rng.choice([Kind.text, :shape, :image, :image]) else panic("there are kinds"),
    content: json.RawJson.read_json(json.quote("what's in {id}")),
    bounds: @bounds(),
    priority: @rng.below(3),
    opaque: @rng.chance(0.4),
    required: @rng.chance(0.08),
  }
}

fn Sketcher.decorate(edit self, edit node: Node) {
  if @rng.chance(0.3) {
    node.blend = @rng.choice([Blend.normal, :multiply, :multiply, :screen])
  } else if node.kind is :group and @rng.chance(0.4) {
    node.blend = :pass_through
  }

  if @rng.chance(@busyness) {
    node.opacity = if @rng.chance(0.25) { 0.0 } else { 0.5 }
  }

  if @rng.chance(@busyness) {
    node.mask = Mask { bounds: if @rng.chance(0.5) { @bounds() } else { none } }
  }

  node.visible = not @rng.chance(@busyness / 3.0)
}

fn Sketcher.bounds(edit self) -> Bounds {
  Bounds {
    x: i32(@rng.below(7) - 1),
    y: i32(@rng.below(3) - 1),
    width: if @rng.chance(0.03) { 0 } else { u32(1 + @rng.below(5)) },
    height: if @rng.chance(0.03) { 0 } else { 2 },
  }
}

fn all_nodes(siblings: [Node]) -> List<Node> {
  siblings.flat_map(node => [node] + all_nodes(node.layers))
}

test "random designs can be read, and have the odd cases too" {
  var nodes = List<Node>()
  for seed in 0..300 {
    source = random_design(u64(seed), 6)
    expect design.parse(json.encode_deep(source)) == source
    nodes.append(all_nodes(source.layers))
  }

  expect Kind.all.all(kind => nodes.any(node => node.kind == kind and node.opacity == 0.0))
  expect nodes.any(node => node.bounds?.width == 0) and nodes.any(node => node.bounds?.height == 0)
  expect nodes.any(node => node.mask?.bounds?.width == 0)
  expect nodes.any(node => node.blend == :pass_through and node.clipped)
  expect nodes.any(node => node.blend == :pass_through and node.opacity < 1.0)
}

// What a design's blends, adjustments, clipping, fades and opaque layers apply to, for claims to
// use. Like visibility.stet, this doesn't use the code that flattens a design.
import ./design { Design, Node }
import ./stack { Action }
import ./visibility { Surroundings, base_of, shows, visible_below, visible_in, visible_on }

// The numbers are positions among the visible layers, and mean what they do in a Stack.
pub spec type Feature =
  | effect(Action, floor: Int, start: Int, end: Int)
  | fade(start: Int, end: Int)
  | solid(Int)

// Some nodes' first visible layer is at `start`, and their effects reach down to `floor`.
pub spec data Site { around: Surroundings, floor: Int, start: Int }

pub spec fn is_in_design(feature: Feature, source: Design) -> Bool {
  is_declared(feature, source) and not (feature is :solid(layer) and is_softened(layer, source))
}

// An adjustment that reaches down to this layer covers a pixel of it, and also one outside it.
pub spec fn is_softened(layer: Int, source: Design) -> Bool {
  visible = visibility.visible_layers(source)
  any floor: Int, start: Int, end: Int {
    is_declared(:effect(:adjust, floor, start, end), source)
      and floor <= layer < start
      and (any x: Int, y: Int { shows(visible, start, x, y) and shows(visible, layer, x, y) })
      and any x: Int, y: Int {
        shows(visible, start, x, y) and not shows(visible, layer, x, y)
      }
  }
}

// This takes each opaque layer at its word, whatever lies over it.
pub spec fn is_declared(feature: Feature, source: Design) -> Bool {
  site = Site { around: Surroundings { window: source.canvas.area() }, floor: 0, start: 0 }
  is_below(feature, source.layers, source.layers.size, site)
}

// A base and all that's clipped to it are taken together, so `end` shouldn't come between them.
pub spec fn is_below(feature: Feature, siblings: [Node], end: Int, site: Site) -> Bool {
  decreases (node_count(siblings.first_items(max(end, 0))), 3)

  if not (0 < end <= siblings.size) { return false }

  at = base_of(siblings, end - 1)
  base = siblings[at]
  clipped = siblings[at + 1..end]
  start = site.start + visible_below(siblings, at, site.around).size
  is_below(feature, siblings, at, site) or is_on(feature, base, clipped, Site { ..site, start })
}

pub spec fn is_on(feature: Feature, base: Node, clipped: [Node], site: Site) -> Bool {
  decreases (1 + node_count(base.layers) + node_count(clipped), 2)

  blend = base.blend else :normal
  end = site.start + visible_on(base, clipped, site.around).size
  is_in(feature, base, site, is_in_clipping: is_clipping(clipped))
    or is_in_clipped(feature, base, clipped, site)
    or (blend is not :normal | :pass_through
      and base.kind is not :adjustment
      and is_effect(feature, :blend(blend), site.floor, site.start, end))
}

// What's hidden does no more to its base than if it were deleted.
pub spec fn is_clipping(clipped: [Node]) -> Bool {
  any node in clipped { node.visible }
}

// A clipped node acts on its base, and on the others beneath it that are clipped to that.
pub spec fn is_in_clipped(feature: Feature, base: Node, clipped: [Node], site: Site) -> Bool {
  decreases (node_count(clipped), 1)

  if clipped.size == 0 or not base.visible { return false }

  last = clipped[clipped.size - 1]
  beneath = clipped[..clipped.size - 1]
  own = Site {
    around: site.around.of_clipped(last, visible_in(base, site.around)),
    floor: site.start,
    start: site.start + visible_on(base, beneath, site.around).size,
  }

  is_in_clipped(feature, base, beneath, site)
    or is_in(feature, last, own, is_in_clipping: true)
    or is_effect(
      feature,
      :clip,
      own.floor,
      own.start,
      own.start + visible_in(last, own.around).size,
    )
}

pub spec fn is_in(feature: Feature, node: Node, site: Site, is_in_clipping: Bool) -> Bool {
  decreases (1 + node_count(node.layers), 0)

  if not node.visible { return false }

  around = site.around.within(node)
  if node.kind is not :group {
    is_solid = node.opaque
      and not (node.opacity < 1.0
        or node.mask is not none
        or around.is_clipped
        or around.is_blended)
    return (is_solid and feature == :solid(site.start))
      or (node.kind is :adjustment
        and is_effect(feature, :adjust, site.floor, site.start, site.start + 1))
  }

  passes_through = not is_in_clipping and (node.blend else :pass_through) is :pass_through
  inner = Site {
    around,
    floor: if passes_through { site.floor } else { site.start },
    start: site.start,
  }

  end = site.start + visible_in(node, site.around).size
  is_below(feature, node.layers, node.layers.size, inner)
    or ((node.opacity < 1.0 or node.mask is not none) and feature == :fade(site.start, end))
}

spec fn is_effect(feature: Feature, action: Action, floor: Int, start: Int, end: Int) -> Bool {
  start < end and feature == :effect(action, floor, start, end)
}

// This only shows that the recursion above ends.
spec fn node_count(nodes: [Node]) -> Int {
  claim result >= 0

  nodes.sum(node => 1 + node_count(node.layers))
}

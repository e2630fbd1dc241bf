// What a design shows, for claims to use. Each layer is described by looking down and outward from
// it, without the code that flattens a design, so that a slip there can't change this too.
import ./area { Area }
import ./design { Bounds, Design, Node }
import ./stack { Layer }

// What the canvas, the groups around a node and its clipping do to it.
pub data Surroundings {
  window: Area,
  windows_before_clipping: List<Area> = [],  // One for each clipped group, outermost first.
  opacity: F64 = 1.0,
  is_masked: Bool = false,
  is_clipped: Bool = false,
  is_blended: Bool = false,
}

// From the bottom to the top.
pub spec fn visible_layers(source: Design) -> [Layer] {
  visible_below(source.layers, source.layers.size, Surroundings { window: source.canvas.area() })
}

pub spec fn hidden_ids(source: Design) -> [Text] { hidden_below(source.layers, source.layers.size) }

pub spec fn shows(visible: [Layer], position: Int, x: Int, y: Int) -> Bool {
  0 <= position < visible.size and visible[position].area.has_pixel(x, y)
}

// They share a pixel as the innermost clipped group around the upper one is painted.
pub spec fn meet_in_clipped_group(visible: [Layer], upper: Int, lower: Int) -> Bool {
  top = visible.get(upper) else return false
  bottom = visible.get(lower) else return false
  depth = top.areas_before_clipping.size - 1
  0 <= depth < bottom.areas_before_clipping.size and any x: Int, y: Int {
    top.areas_before_clipping[depth].has_pixel(x, y)
      and bottom.areas_before_clipping[depth].has_pixel(x, y)
  }
}

// The position of what this node is clipped to, or else its own.
pub spec fn base_of(siblings: [Node], at: Int) -> Int {
  claim 0 <= result <= max(at, 0)

  if 0 < at < siblings.size and siblings[at].clipped {
    base_of(siblings, at - 1)
  } else {
    max(at, 0)
  }
}

pub spec fn visible_below(siblings: [Node], end: Int, around: Surroundings) -> [Layer] {
  if not (0 < end <= siblings.size) { return [] }

  node = siblings[end - 1]
  base = base_of(siblings, end - 1)
  own = if base == end - 1 {
    visible_in(node, around)
  } else if siblings[base].visible {
    visible_in(node, around.of_clipped(node, visible_in(siblings[base], around)))
  } else {
    []
  }

  visible_below(siblings, end - 1, around) + own
}

pub spec fn visible_in(node: Node, around: Surroundings) -> [Layer] {
  if not node.visible { return [] }

  inner = around.within(node)
  if node.kind is :group { return visible_below(node.layers, node.layers.size, inner) }

  [
    Layer {
      id: node.id,
      kind: node.kind,
      bounds: node.bounds,
      content: node.content,
      priority: node.priority,
      is_required: node.required,
      area: inner.window,
      areas_before_clipping: inner.windows_before_clipping,
      opacity: inner.opacity,
      is_masked: inner.is_masked,
      is_clipped: inner.is_clipped,
    },
  ]
}

pub spec fn Surroundings.within(self, node: Node) -> Surroundings {
  Surroundings {
    window: cropped(cropped(@window, node.bounds), node.mask?.bounds),
    windows_before_clipping: @windows_before_clipping.map(
      window => cropped(cropped(window, node.bounds), node.mask?.bounds)
    ),
    opacity: @opacity * node.opacity,
    is_masked: @is_masked or node.mask is not none,
    is_clipped: @is_clipped,
    is_blended: @is_blended or (node.blend else :normal) is not :normal | :pass_through,
  }
}

spec fn cropped(window: Area, bounds: Bounds?) -> Area {
  if bounds is some(box) { window.intersection(box.area()) } else { window }
}

// A clipped group is painted by itself, with no clipping from outside it, before it meets its base.
pub spec fn Surroundings.of_clipped(self, node: Node, base: [Layer]) -> Surroundings {
  inner = @on_base(base)

  // No design gets there, but a List has a limit.
  is_full = inner.windows_before_clipping.size == Size.max_items()
  if node.kind is not :group or is_full { return inner }
  Surroundings {
    ..inner,
    windows_before_clipping: inner.windows_before_clipping
      + [@windows_before_clipping.last() else @window],
  }
}

pub spec fn Surroundings.on_base(self, base: [Layer]) -> Surroundings {
  Surroundings {
    ..self,
    window: box_around(base.map(layer => layer.area)),
    windows_before_clipping: List.filled_by(
      @windows_before_clipping.size,
      depth => box_around(
        base.map(layer => layer.areas_before_clipping.get(depth) else area.nowhere)
      ),
    ),
    is_clipped: true,
  }
}

pub spec fn box_around(areas: [Area]) -> Area {
  last = areas.last() else return area.nowhere
  box_around(areas[..areas.size - 1]).hull(last)
}

pub spec fn hidden_below(siblings: [Node], end: Int) -> [Text] {
  if not (0 < end <= siblings.size) { return [] }

  node = siblings[end - 1]
  is_base_visible = siblings[base_of(siblings, end - 1)].visible
  hidden_below(siblings, end - 1) + if is_base_visible { hidden_in(node) } else { node.layer_ids() }
}

pub spec fn hidden_in(node: Node) -> [Text] {
  if not node.visible { return node.layer_ids() }
  if node.kind is :group { hidden_below(node.layers, node.layers.size) } else { [] }
}

// Whatever the flags say, no layer goes missing, and none is both visible and hidden.
pub proof fn each_is_visible_or_hidden(source: Design, id: Text) {
  require source.is_well_formed()
  claim visible_layers(source).count(layer => layer.id == id) + hidden_ids(source).count_of(id)
    == design.layer_ids(source.layers).count_of(id)

  count_below(source.layers, source.layers.size, Surroundings { window: source.canvas.area() }, id)
}

proof fn count_below(siblings: [Node], end: Int, around: Surroundings, id: Text) {
  require 0 <= end <= siblings.size and every node in siblings { node.has_no_stray_layers() }
  claim visible_below(siblings, end, around).count(layer => layer.id == id)
      + hidden_below(siblings, end).count_of(id)
    == design.layer_ids(siblings[..end]).count_of(id)

  if end == 0 { return }

  count_below(siblings, end - 1, around, id)
  count_in(siblings[end - 1], around, id)
}

proof fn count_in(node: Node, around: Surroundings, id: Text) {
  require node.has_no_stray_layers()
  claim visible_in(node, around).count(layer => layer.id == id) + hidden_in(node).count_of(id)
    == node.layer_ids().count_of(id)

  count_below(node.layers, node.layers.size, around.within(node), id)
}

// Flattening takes a base and all that's clipped to it at once. The rest of this file restates the
// above in that way.
pub spec fn visible_on(base: Node, clipped: [Node], around: Surroundings) -> [Layer] {
  own = visible_in(base, around)
  last = clipped.last() else return own
  visible_on(base, clipped[..clipped.size - 1], around)
    + if base.visible { visible_in(last, around.of_clipped(last, own)) } else { [] }
}

pub spec fn hidden_on(base: Node, clipped: [Node]) -> [Text] {
  last = clipped.last() else return hidden_in(base)
  hidden_on(base, clipped[..clipped.size - 1])
    + if base.visible { hidden_in(last) } else { last.layer_ids() }
}

pub proof fn by_bases(siblings: [Node], at: Int, end: Int, around: Surroundings) {
  require 0 <= at < end <= siblings.size and base_of(siblings, end - 1) == at
  claim identical(
    visible_below(siblings, end, around),
    visible_below(siblings, at, around) + visible_on(siblings[at], siblings[at + 1..end], around),
  )
  claim hidden_below(siblings, end)
    == hidden_below(siblings, at) + hidden_on(siblings[at], siblings[at + 1..end])

  if end > at + 1 { by_bases(siblings, at, end - 1, around) }
}

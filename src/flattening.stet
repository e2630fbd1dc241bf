// Walks a design's tree, and makes a Stack of it.
import ./area { Area }
import ./design { Design, Node }
import ./features { Feature, Site }
import ./softening
import ./stack { Action, Effect, Fade, IsolatedBase, Layer, Stack }
import ./visibility { Surroundings, hidden_below, hidden_on, visible_below, visible_on }

// What a node inherits from the groups around it.
data Setting {
  window: Area,
  windows_before_clipping: List<Area> = [],  // One for each clipped group, as in a Layer.
  floor: Size = 0,
  opacity: F64 = 1.0,
  is_masked: Bool = false,
  is_clipped: Bool = false,
  is_blended: Bool = false,
}

pub fn flatten(design: Design) -> Stack {
  claim result.describes(design)

  var stack = Stack {}
  add_siblings(edit stack, design.layers, Setting { window: design.canvas.area() })
  prove every layer: Int {
    softening.is_softened(stack, layer) == features.is_softened(layer, design)
  } by {
    softening.softens_alike(stack, design, layer)
  }

  softening.drop_softened_solids(edit stack)
  stack
}

spec fn Setting.around(self) -> Surroundings {
  Surroundings {
    window: @window,
    windows_before_clipping: @windows_before_clipping,
    opacity: @opacity,
    is_masked: @is_masked,
    is_clipped: @is_clipped,
    is_blended: @is_blended,
  }
}

spec fn Setting.site(self, before: Stack) -> Site {
  Site { around: @around(), floor: @floor, start: before.layers.size }
}

fn add_siblings(edit stack: Stack, siblings: [Node], setting: Setting) {
  claim identical(
    stack.layers,
    old stack.layers + visible_below(siblings, siblings.size, setting.around()),
  )
  claim stack.hidden == old stack.hidden + hidden_below(siblings, siblings.size)
  claim every feature: Feature {
    stack.has(feature)
      == ((old stack).has(feature)
        or features.is_below(feature, siblings, siblings.size, setting.site(old stack)))
  }

  var at = 0
  while at < siblings.size {
    // Each pass starts at a base, and takes all that's clipped to it.
    invariant 0 <= at <= siblings.size and visibility.base_of(siblings, at) == at
    invariant identical(
      stack.layers,
      old stack.layers + visible_below(siblings, at, setting.around()),
    )
    invariant every feature: Feature {
      stack.has(feature)
        == ((old stack).has(feature)
          or features.is_below(feature, siblings, at, setting.site(old stack)))
    }

    end = design.end_of_clipped(siblings, at)
    proof visibility.by_bases(siblings, at, end, setting.around())
    add_base(edit stack, siblings[at], siblings[at + 1..end], setting)
    at = end
  }
}

// A base and the layers that are clipped to it are shown, hidden and blended as one.
fn add_base(edit stack: Stack, base: Node, clipped: [Node], setting: Setting) {
  claim identical(stack.layers, old stack.layers + visible_on(base, clipped, setting.around()))
  claim stack.hidden == old stack.hidden + hidden_on(base, clipped)
  claim every feature: Feature {
    stack.has(feature)
      == ((old stack).has(feature)
        or features.is_on(feature, base, clipped, setting.site(old stack)))
  }

  start = stack.layers.size
  is_in_clipping = clipped.any(node => node.visible)
  add_node(edit stack, base, setting, is_in_clipping)

  end = stack.layers.size
  on_base = setting.clipped_to(stack.layers[start..], floor: start)
  for at, node in clipped {
    invariant identical(
      stack.layers,
      old stack.layers + visible_on(base, clipped[..at], setting.around()),
    )
    invariant every feature: Feature {
      stack.has(feature)
        == ((old stack).has(feature)
          or features.is_in(feature, base, setting.site(old stack), features.is_clipping(clipped))
          or features.is_in_clipped(feature, base, clipped[..at], setting.site(old stack)))
    }

    if not base.visible {
      hide(edit stack, node)
      continue
    }

    first = stack.layers.size
    var inner = copy on_base
    if node.kind is :group {
      inner.windows_before_clipping.push(setting.windows_before_clipping.last() else setting.window)
    }

    add_node(edit stack, node, inner, is_in_clipping: true)
    add_effect(edit stack, node, :clip, floor: start, start: first)
  }

  if is_in_clipping and base.blend_mode() is :pass_through {
    stack.isolated_bases.push(IsolatedBase {
      owner: base.id,
      start,
      end,
      clipped_end: stack.layers.size,
    })
  }

  if base.blend_mode().mixes() and base.kind is not :adjustment {
    add_effect(edit stack, base, :blend(base.blend_mode()), setting.floor, start)
  }
}

fn Setting.clipped_to(self, base: [Layer], floor: Size) -> Setting {
  claim identical(result.around(), @around().on_base(base)) and result.floor == floor

  Setting {
    ..self,
    window: area.hull_of(base.map(layer => layer.area)),
    windows_before_clipping: List.filled_by(
      @windows_before_clipping.size,
      depth => area.hull_of(base.map(layer => layer.areas_before_clipping[depth])),
    ),
    floor,
    is_clipped: true,
  }
}

// A group is isolated if it's clipped, or if anything visible is clipped to it.
fn add_node(edit stack: Stack, node: Node, outer: Setting, is_in_clipping: Bool) {
  claim identical(stack.layers, old stack.layers + visibility.visible_in(node, outer.around()))
  claim stack.hidden == old stack.hidden + visibility.hidden_in(node)
  claim every feature: Feature {
    stack.has(feature)
      == ((old stack).has(feature)
        or features.is_in(feature, node, outer.site(old stack), is_in_clipping))
  }

  if not node.visible { return hide(edit stack, node) }

  setting = outer.inside(node)
  if node.kind is not :group { return add_layer(edit stack, node, setting) }

  start = stack.layers.size
  is_isolated = is_in_clipping or node.blend_mode() is not :pass_through
  add_siblings(edit stack, node.layers, Setting {
    ..setting,
    floor: if is_isolated { start } else { setting.floor },
  })

  if node.opacity < 1.0 or node.mask is not none {
    stack.fades.push(Fade { owner: node.id, start, end: stack.layers.size })
  }
}

fn Setting.inside(self, node: Node) -> Setting {
  claim identical(result.around(), @around().within(node)) and result.floor == @floor

  Setting {
    ..self,
    window: crop(@window, node),
    windows_before_clipping: @windows_before_clipping.map(window => crop(window, node)),
    opacity: @opacity * node.opacity,
    is_masked: @is_masked or node.mask is not none,
    is_blended: @is_blended or node.blend_mode().mixes(),
  }
}

fn crop(take window: Area, node: Node) -> Area {
  if node.bounds is some(bounds) { window = window.intersection(bounds.area()) }
  if node.mask?.bounds is some(bounds) { window = window.intersection(bounds.area()) }
  window
}

fn add_layer(edit stack: Stack, node: Node, setting: Setting) {
  position = stack.layers.size
  stack.layers.push(Layer {
    id: node.id,
    kind: node.kind,
    bounds: node.bounds,
    content: node.content,
    priority: node.priority,
    is_required: node.required,
    area: setting.window,
    areas_before_clipping: setting.windows_before_clipping,
    opacity: setting.opacity,
    is_masked: setting.is_masked,
    is_clipped: setting.is_clipped,
  })

  shows_through =
    node.opacity < 1.0 or node.mask is not none or setting.is_clipped or setting.is_blended
  if node.opaque and not shows_through { stack.solids.push(position) }
  if node.kind is :adjustment {
    add_effect(edit stack, node, :adjust, setting.floor, position)
  }
}

// The effect belongs to the layers that have been added since `start`, if there are any.
fn add_effect(edit stack: Stack, owner: Node, action: Action, floor: Size, start: Size) {
  end = stack.layers.size
  if start < end {
    stack.effects.push(Effect { owner: owner.id, action, floor, start, end })
  }
}

fn hide(edit stack: Stack, node: Node) {
  claim identical(stack, Stack { ..old stack, hidden: stack.hidden })
  claim stack.hidden == old stack.hidden + node.layer_ids()

  if node.kind is not :group { stack.hidden.push(node.id) }
  for inner in node.layers { hide(edit stack, inner) }
}

// Flattens a design's tree into its visible layers. What the groups, blends and clipping did is
// kept as ranges of those layers. From here on, a layer is named by its position, counted from the
// bottom.
import json
import ./area { Area }
import ./design { Blend, Bounds, Design, Kind, Node, Priority }
import ./features { Feature, Site }
import ./visibility { Surroundings, hidden_below, hidden_on, visible_below, visible_on }

pub data Layer {
  id: Text,
  kind: Kind,
  bounds: Bounds?,
  content: json.RawJson?,
  priority: Priority,
  is_required: Bool,
  area: Area,  // This is where it can show, given the canvas, masks and clipping.

  // For each clipped group around it, from the outermost: its area as that group is painted, before
  // the group meets its base.
  areas_before_clipping: List<Area>,

  // These three include what the layer's groups do to it.
  opacity: F64,
  is_masked: Bool,
  is_clipped: Bool,
}

pub type Action = blend(Blend) | adjust | clip

// The layers in start..end act on those in floor..start, wherever they overlap. An isolated group
// raises the floor. The owner is the id of the layer or group that has the effect.
pub data Effect { owner: Text, action: Action, floor: Size, start: Size, end: Size }

// A group with an opacity or a mask, which applies after the layers in start..end are combined.
pub data Fade { owner: Text, start: Size, end: Size }

// A group in start..end that would pass through, but for the layers in end..clipped_end that are
// clipped to it.
pub data IsolatedBase { owner: Text, start: Size, end: Size, clipped_end: Size }

pub data Stack {
  layers: List<Layer> = [],
  effects: List<Effect> = [],
  fades: List<Fade> = [],
  isolated_bases: List<IsolatedBase> = [],
  solids: List<Size> = [],  // These hide what's beneath their areas, until a group fades them.
  hidden: List<Text> = [],
}

// What a node inherits from the groups around it.
data Setting {
  window: Area,
  windows_before_clipping: List<Area> = [],  // One for each clipped group, as in a Layer.
  floor: Size = 0,
  opacity: F64 = 1.0,
  is_masked: Bool = false,
  is_clipped: Bool = false,
  is_blended: Bool = false,
}

// Whether the layer is still editable if nothing is fused with it. The editor has no masks, and
// applying one leaves a picture, which is a loss for anything but an image.
pub fn Layer.can_stay_editable(self) -> Bool {
  not @is_clipped and @kind is not :adjustment and (not @is_masked or @kind is :image)
}

// A blur in a clipped group can spread onto the base what lies beside it, so the two layers are
// compared as the innermost such group is painted.
//
// The lower layer has to be one that this adjustment reaches down to. A clipped group is isolated,
// so that layer is in all the same clipped groups, and one depth means the same group in both
// lists.
fn Layer.reads_before_clipping(self, lower: Layer) -> Bool {
  own = @areas_before_clipping.last() else return false
  depth = @areas_before_clipping.size - 1
  own.overlaps(lower.areas_before_clipping[depth])
}

spec fn Stack.shows(self, layer: Int, x: Int, y: Int) -> Bool {
  0 <= layer < @layers.size and @layers[layer].area.has_pixel(x, y)
}

pub spec fn Stack.share_a_pixel(self, first: Int, second: Int) -> Bool {
  any x: Int, y: Int { @shows(first, x, y) and @shows(second, x, y) }
}

pub spec fn Stack.blends_into(self, effect: Effect, upper: Int, lower: Int) -> Bool {
  effect.floor <= lower < effect.start <= upper < effect.end
    and (@lies_on(effect, upper, lower)
      or (effect.action is :adjust and visibility.meet_in_clipped_group(@layers, upper, lower)))
}

// At some pixel, the effect's upper layer is over the lower one, with nothing solid in between.
spec fn Stack.lies_on(self, effect: Effect, upper: Int, lower: Int) -> Bool {
  any x: Int, y: Int {
    @shows(upper, x, y) and @shows(lower, x, y) and every solid in @solids {
      not (lower < solid < effect.start and @shows(solid, x, y))
        or any fade in @fades { fade.start <= solid < fade.end <= effect.start }
    }
  }
}

// Whether a solid layer is between these two, and is still solid when the upper one is painted.
fn Stack.separates(self, solid: Int, lower: Int, upper: Int) -> Bool {
  lower < solid < upper and not @fades.any(fade => fade.start <= solid < fade.end <= upper)
}

pub fn Stack.overlap(self, first: Int, second: Int) -> Bool {
  claim result == @share_a_pixel(first, second)

  @layers[first].area.overlaps(@layers[second].area)
}

// Whether this effect makes the upper layer's result depend on the lower layer.
pub fn Stack.acts_on(self, effect: Effect, upper: Int, lower: Int) -> Bool {
  claim result == @blends_into(effect, upper, lower)

  if not (effect.floor <= lower < effect.start <= upper < effect.end) { return false }
  if effect.action is :adjust and @layers[upper].reads_before_clipping(@layers[lower]) {
    return true
  }

  common = @layers[upper].area.intersection(@layers[lower].area)
  not common.is_empty() and not @hides(common, lower, effect.start)
}

// Whether the solid layers between these two hide the whole of an area.
fn Stack.hides(self, part: Area, lower: Int, upper: Int) -> Bool {
  claim result == every x: Int, y: Int {
    not part.has_pixel(x, y)
      or any solid in @solids { @separates(solid, lower, upper) and @shows(solid, x, y) }
  }

  var covers = List<Area>()
  for at, solid in @solids {
    invariant every x: Int, y: Int {
      part.shows_through(covers, x, y)
        == (part.has_pixel(x, y) and every done in @solids[..at] {
          not (@separates(done, lower, upper) and @shows(done, x, y))
        })
    }

    cover = @layers[solid].area
    if not (cover.overlaps(part) and @separates(solid, lower, upper)) { continue }
    if cover.covers(part) { return true }
    covers.push(cover)
  }

  part.is_hidden_by(covers)
}

spec fn Stack.has(self, feature: Feature) -> Bool {
  match feature {
    :effect(_, _, _, _) => any effect in @effects {
      feature == :effect(effect.action, effect.floor, effect.start, effect.end)
    }
    :fade(start, end) => any fade in @fades { fade.start == start and fade.end == end }
    :solid(position) => any solid in @solids { solid == position }
  }
}

// Nothing of the design is left out of this stack, and nothing is made up.
pub spec fn Stack.describes(self, design: Design) -> Bool {
  identical(@layers, visibility.visible_layers(design))
    and @hidden == visibility.hidden_ids(design)
    and every feature: Feature { @has(feature) == features.is_in_design(feature, design) }
}

pub fn flatten(design: Design) -> Stack {
  claim result.describes(design)

  var stack = Stack {}
  stack.add_siblings(design.layers, Setting { window: design.canvas.area() })
  prove every layer: Int {
    stack.is_softened(layer) == features.is_softened(layer, design)
  } by {
    softens_alike(stack, design, layer)
  }

  stack.drop_softened_solids()
  stack
}

// Any adjustment may be a blur, which makes a layer's edge translucent if it reads past that edge.
fn Stack.drop_softened_solids(edit self) {
  claim identical(self, Stack { ..old self, solids: @solids })
  claim every layer: Int {
    @has(:solid(layer)) == ((old self).has(:solid(layer)) and not (old self).is_softened(layer))
  }

  for effect in @effects {
    if effect.action is not :adjust { continue }

    blur = @layers[effect.start].area
    @solids.retain(solid => {
      not (effect.floor <= solid < effect.start and blur.straddles(@layers[solid].area))
    })
  }
}

spec fn Stack.is_softened(self, layer: Int) -> Bool {
  any effect in @effects {
    effect.action is :adjust
      and effect.floor <= layer < effect.start
      and @layers.get(effect.start) is some(blur)
      and blur.area.straddles(@layers[layer].area)
  }
}

proof fn softens_alike(stack: Stack, design: Design, layer: Int) {
  require identical(stack.layers, visibility.visible_layers(design))
  require every feature: Feature { stack.has(feature) == features.is_declared(feature, design) }
  claim stack.is_softened(layer) == features.is_softened(layer, design)

  prove every effect in stack.effects {
    features.is_declared(:effect(effect.action, effect.floor, effect.start, effect.end), design)
  }
}

spec fn Setting.around(self) -> Surroundings {
  Surroundings {
    window: @window,
    windows_before_clipping: @windows_before_clipping,
    opacity: @opacity,
    is_masked: @is_masked,
    is_clipped: @is_clipped,
    is_blended: @is_blended,
  }
}

spec fn Setting.site(self, before: Stack) -> Site {
  Site { around: @around(), floor: @floor, start: before.layers.size }
}

fn Stack.add_siblings(edit self, siblings: [Node], setting: Setting) {
  claim identical(@layers, old @layers + visible_below(siblings, siblings.size, setting.around()))
  claim @hidden == old @hidden + hidden_below(siblings, siblings.size)
  claim every feature: Feature {
    @has(feature)
      == ((old self).has(feature)
        or features.is_below(feature, siblings, siblings.size, setting.site(old self)))
  }

  var at = 0
  while at < siblings.size {
    // Each pass starts at a base, and takes all that's clipped to it.
    invariant 0 <= at <= siblings.size and visibility.base_of(siblings, at) == at
    invariant identical(@layers, old @layers + visible_below(siblings, at, setting.around()))
    invariant every feature: Feature {
      @has(feature)
        == ((old self).has(feature)
          or features.is_below(feature, siblings, at, setting.site(old self)))
    }

    end = design.end_of_clipped(siblings, at)
    proof visibility.by_bases(siblings, at, end, setting.around())
    @add_base(siblings[at], siblings[at + 1..end], setting)
    at = end
  }
}

// A base and the layers that are clipped to it are shown, hidden and blended as one.
fn Stack.add_base(edit self, base: Node, clipped: [Node], setting: Setting) {
  claim identical(@layers, old @layers + visible_on(base, clipped, setting.around()))
  claim @hidden == old @hidden + hidden_on(base, clipped)
  claim every feature: Feature {
    @has(feature)
      == ((old self).has(feature) or features.is_on(feature, base, clipped, setting.site(old self)))
  }

  start = @layers.size
  is_in_clipping = clipped.any(node => node.visible)
  @add_node(base, setting, is_in_clipping)

  end = @layers.size
  on_base = setting.clipped_to(@layers[start..], floor: start)
  for at, node in clipped {
    invariant identical(@layers, old @layers + visible_on(base, clipped[..at], setting.around()))
    invariant every feature: Feature {
      @has(feature)
        == ((old self).has(feature)
          or features.is_in(feature, base, setting.site(old self), features.is_clipping(clipped))
          or features.is_in_clipped(feature, base, clipped[..at], setting.site(old self)))
    }

    if not base.visible {
      @hide(node)
      continue
    }

    first = @layers.size
    var inner = copy on_base
    if node.kind is :group {
      inner.windows_before_clipping.push(setting.windows_before_clipping.last() else setting.window)
    }

    @add_node(node, inner, is_in_clipping: true)
    @add_effect(node, :clip, floor: start, start: first)
  }

  if is_in_clipping and base.blend_mode() is :pass_through {
    @isolated_bases.push(IsolatedBase { owner: base.id, start, end, clipped_end: @layers.size })
  }

  if base.blend_mode().mixes() and base.kind is not :adjustment {
    @add_effect(base, :blend(base.blend_mode()), setting.floor, start)
  }
}

fn Setting.clipped_to(self, base: [Layer], floor: Size) -> Setting {
  claim identical(result.around(), @around().on_base(base)) and result.floor == floor

  Setting {
    ..self,
    window: area.hull_of(base.map(layer => layer.area)),
    windows_before_clipping: List.filled_by(
      @windows_before_clipping.size,
      depth => area.hull_of(base.map(layer => layer.areas_before_clipping[depth])),
    ),
    floor,
    is_clipped: true,
  }
}

// A group is isolated if it's clipped, or if anything visible is clipped to it.
fn Stack.add_node(edit self, node: Node, outer: Setting, is_in_clipping: Bool) {
  claim identical(@layers, old @layers + visibility.visible_in(node, outer.around()))
  claim @hidden == old @hidden + visibility.hidden_in(node)
  claim every feature: Feature {
    @has(feature)
      == ((old self).has(feature)
        or features.is_in(feature, node, outer.site(old self), is_in_clipping))
  }

  if not node.visible { return @hide(node) }

  setting = outer.inside(node)
  if node.kind is not :group { return @add_layer(node, setting) }

  start = @layers.size
  is_isolated = is_in_clipping or node.blend_mode() is not :pass_through
  @add_siblings(node.layers, Setting {
    ..setting,
    floor: if is_isolated { start } else { setting.floor },
  })

  if node.opacity < 1.0 or node.mask is not none {
    @fades.push(Fade { owner: node.id, start, end: @layers.size })
  }
}

fn Setting.inside(self, node: Node) -> Setting {
  claim identical(result.around(), @around().within(node)) and result.floor == @floor

  Setting {
    ..self,
    window: crop(@window, node),
    windows_before_clipping: @windows_before_clipping.map(window => crop(window, node)),
    opacity: @opacity * node.opacity,
    is_masked: @is_masked or node.mask is not none,
    is_blended: @is_blended or node.blend_mode().mixes(),
  }
}

fn crop(take window: Area, node: Node) -> Area {
  if node.bounds is some(bounds) { window = window.intersection(bounds.area()) }
  if node.mask?.bounds is some(bounds) { window = window.intersection(bounds.area()) }
  window
}

fn Stack.add_layer(edit self, node: Node, setting: Setting) {
  position = @layers.size
  @layers.push(Layer {
    id: node.id,
    kind: node.kind,
    bounds: node.bounds,
    content: node.content,
    priority: node.priority,
    is_required: node.required,
    area: setting.window,
    areas_before_clipping: setting.windows_before_clipping,
    opacity: setting.opacity,
    is_masked: setting.is_masked,
    is_clipped: setting.is_clipped,
  })

  shows_through =
    node.opacity < 1.0 or node.mask is not none or setting.is_clipped or setting.is_blended
  if node.opaque and not shows_through { @solids.push(position) }
  if node.kind is :adjustment { @add_effect(node, :adjust, setting.floor, position) }
}

// The effect belongs to the layers that have been added since `start`, if there are any.
fn Stack.add_effect(edit self, owner: Node, action: Action, floor: Size, start: Size) {
  end = @layers.size
  if start < end {
    @effects.push(Effect { owner: owner.id, action, floor, start, end })
  }
}

fn Stack.hide(edit self, node: Node) {
  claim identical(self, Stack { ..old self, hidden: @hidden })
  claim @hidden == old @hidden + node.layer_ids()

  if node.kind is not :group { @hidden.push(node.id) }
  for inner in node.layers { @hide(inner) }
}

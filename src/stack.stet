// A design as a flat list of its visible layers, which flattening.stet makes. What the groups,
// blends and clipping did is kept as ranges of those layers. From here on, a layer is named by its
// position, counted from the bottom.
import json
import ./area { Area }
import ./design { Blend, Bounds, Design, Kind, Priority }
import ./features { Feature }
import ./visibility

pub data Layer {
  id: Text,
  kind: Kind,
  bounds: Bounds?,
  content: json.RawJson?,
  priority: Priority,
  is_required: Bool,
  area: Area,  // This is where it can show, given the canvas, masks and clipping.

  // For each clipped group around it, from the outermost: its area as that group is painted, before
  // the group meets its base.
  areas_before_clipping: List<Area>,

  // These three include what the layer's groups do to it.
  opacity: F64,
  is_masked: Bool,
  is_clipped: Bool,
}

pub type Action = blend(Blend) | adjust | clip

// The layers in start..end act on those in floor..start, wherever they overlap. An isolated group
// raises the floor. The owner is the id of the layer or group that has the effect.
pub data Effect { owner: Text, action: Action, floor: Size, start: Size, end: Size }

// A group with an opacity or a mask, which applies after the layers in start..end are combined.
pub data Fade { owner: Text, start: Size, end: Size }

// A group in start..end that would pass through, but for the layers in end..clipped_end that are
// clipped to it.
pub data IsolatedBase { owner: Text, start: Size, end: Size, clipped_end: Size }

pub data Stack {
  layers: List<Layer> = [],
  effects: List<Effect> = [],
  fades: List<Fade> = [],
  isolated_bases: List<IsolatedBase> = [],
  solids: List<Size> = [],  // These hide what's beneath their areas, until a group fades them.
  hidden: List<Text> = [],
}

// Whether the layer is still editable if nothing is fused with it. The editor has no masks, and
// applying one leaves a picture, which is a loss for anything but an image.
pub fn Layer.can_stay_editable(self) -> Bool {
  not @is_clipped and @kind is not :adjustment and (not @is_masked or @kind is :image)
}

// A blur in a clipped group can spread onto the base what lies beside it, so the two layers are
// compared as the innermost such group is painted.
//
// The lower layer has to be one that this adjustment reaches down to. A clipped group is isolated,
// so that layer is in all the same clipped groups, and one depth means the same group in both
// lists.
fn Layer.reads_before_clipping(self, lower: Layer) -> Bool {
  own = @areas_before_clipping.last() else return false
  depth = @areas_before_clipping.size - 1
  own.overlaps(lower.areas_before_clipping[depth])
}

spec fn Stack.shows(self, layer: Int, x: Int, y: Int) -> Bool {
  0 <= layer < @layers.size and @layers[layer].area.has_pixel(x, y)
}

pub spec fn Stack.share_a_pixel(self, first: Int, second: Int) -> Bool {
  any x: Int, y: Int { @shows(first, x, y) and @shows(second, x, y) }
}

pub spec fn Stack.blends_into(self, effect: Effect, upper: Int, lower: Int) -> Bool {
  effect.floor <= lower < effect.start <= upper < effect.end
    and (@lies_on(effect, upper, lower)
      or (effect.action is :adjust and visibility.meet_in_clipped_group(@layers, upper, lower)))
}

// At some pixel, the effect's upper layer is over the lower one, with nothing solid in between.
spec fn Stack.lies_on(self, effect: Effect, upper: Int, lower: Int) -> Bool {
  any x: Int, y: Int {
    @shows(upper, x, y) and @shows(lower, x, y) and every solid in @solids {
      not (lower < solid < effect.start and @shows(solid, x, y))
        or any fade in @fades { fade.start <= solid < fade.end <= effect.start }
    }
  }
}

// Whether a solid layer is between these two, and is still solid when the upper one is painted.
fn Stack.separates(self, solid: Int, lower: Int, upper: Int) -> Bool {
  lower < solid < upper and not @fades.any(fade => fade.start <= solid < fade.end <= upper)
}

pub fn Stack.overlap(self, first: Int, second: Int) -> Bool {
  claim result == @share_a_pixel(first, second)

  @layers[first].area.overlaps(@layers[second].area)
}

// Whether this effect makes the upper layer's result depend on the lower layer.
pub fn Stack.acts_on(self, effect: Effect, upper: Int, lower: Int) -> Bool {
  claim result == @blends_into(effect, upper, lower)

  if not (effect.floor <= lower < effect.start <= upper < effect.end) { return false }
  if effect.action is :adjust and @layers[upper].reads_before_clipping(@layers[lower]) {
    return true
  }

  common = @layers[upper].area.intersection(@layers[lower].area)
  not common.is_empty() and not @hides(common, lower, effect.start)
}

// Whether the solid layers between these two hide the whole of an area.
fn Stack.hides(self, part: Area, lower: Int, upper: Int) -> Bool {
  claim result == every x: Int, y: Int {
    not part.has_pixel(x, y)
      or any solid in @solids { @separates(solid, lower, upper) and @shows(solid, x, y) }
  }

  var covers = List<Area>()
  for at, solid in @solids {
    invariant every x: Int, y: Int {
      part.shows_through(covers, x, y)
        == (part.has_pixel(x, y) and every done in @solids[..at] {
          not (@separates(done, lower, upper) and @shows(done, x, y))
        })
    }

    cover = @layers[solid].area
    if not (cover.overlaps(part) and @separates(solid, lower, upper)) { continue }
    if cover.covers(part) { return true }
    covers.push(cover)
  }

  part.is_hidden_by(covers)
}

pub spec fn Stack.has(self, feature: Feature) -> Bool {
  match feature {
    :effect(_, _, _, _) => any effect in @effects {
      feature == :effect(effect.action, effect.floor, effect.start, effect.end)
    }
    :fade(start, end) => any fade in @fades { fade.start == start and fade.end == end }
    :solid(position) => any solid in @solids { solid == position }
  }
}

// Nothing of the design is left out of this stack, and nothing is made up.
pub spec fn Stack.describes(self, design: Design) -> Bool {
  identical(@layers, visibility.visible_layers(design))
    and @hidden == visibility.hidden_ids(design)
    and every feature: Feature { @has(feature) == features.is_in_design(feature, design) }
}

// Puts into words why a layer lost its editability, or a design was refused.
import json
import ./editor { Editor }
import ./fusion { Bond }
import ./plan { Refusal }
import ./stack { Effect, Layer, Stack }

pub data Reasons {
  stack: read Stack,
  editor: read Editor,
  bonds: [Bond?],
  blames_opacity: Bool = true,  // This is false once a rescue has set all that matter to full.
}

// Returns the lines of the message.
pub fn for_refusal(
  refusal: Refusal,
  stack: Stack,
  editor: Editor,
  blames_opacity: Bool = true,
) -> List<Text> {
  match refusal {
    :never_editable(layers, bonds) => {
      reasons = Reasons { stack, editor, bonds, blames_opacity }
      layers.map(layer => for_required(stack.layers[layer], reasons.for_loss(layer)))
    }
    :over_limit(needed) => {
      names = stack.layers.filter(layer => layer.is_required).map(layer => json.quote(layer.id))
      count = match needed {
        :exactly(layers) => "{layers}"
        :at_least(layers) => "at least {layers}"
      }

      [
        "keeping {names.join(", ")} editable takes {count} layers, and the limit is {editor.max_layers}",
      ]
    }
  }
}

// A refusal's line for a required layer that no limit would keep editable.
pub fn for_required(layer: Layer, obstacle: Str) -> Text {
  "{json.quote(layer.id)} is required to stay editable, but {obstacle}"
}

// The layer has to be one that didn't stay as it was.
pub fn Reasons.for_loss(self, position: Int) -> Text {
  if @bonds[position] is some(bond) { return @for_bond(bond) }

  layer = @stack.layers[position]
  if not layer.can_stay_editable() { return for_rendering(layer) }
  "there's no room for it in {@editor.max_layers.with_noun("layer", "layers")}"
}

// Why a layer has to be rendered, even with nothing fused to it.
pub fn for_rendering(layer: Layer) -> Text {
  feature = if layer.kind is :adjustment {
    "adjustments"
  } else if layer.is_clipped {
    "clipping"
  } else {
    "masks"
  }

  "the editor has no {feature}"
}

fn Reasons.name(self, layer: Int) -> Text { json.quote(@stack.layers[layer].id) }

fn Reasons.for_bond(self, bond: Bond) -> Text {
  match bond {
    :effect(effect, lower) => @for_effect(effect, lower)
    :blended_together(effect) => "{json.quote(effect.owner)} is blended as one picture"
    :faded_together(fade, upper, lower) => {
      cause = if @blames_opacity { "opacity or mask" } else { "mask" }
      "{@name(upper)} overlaps {@name(lower)} under the {cause} of {json.quote(fade.owner)}"
    }
    :caught_between(upper, lower, causes) => {
      var clauses = causes.map(cause => @for_bond(cause))
      clauses.dedup()
      "it's caught between {@name(lower)} and {@name(upper)}, which are fused: {clauses.join(", and ")}"
    }
  }
}

fn Reasons.for_effect(self, effect: Effect, lower: Int) -> Text {
  owner = json.quote(effect.owner)
  match effect.action {
    :clip => "{owner} is clipped onto {@name(lower)}"
    :adjust => "{owner} adjusts {@name(lower)}"
    :blend(blend) => {
      obstacle = if not @editor.blends.has(blend) {
        "lacks"
      } else if @editor.can_apply(effect) {
        "can't apply to part of a fused layer"
      } else {
        "can't confine to a group"
      }

      "{owner} blends into {@name(lower)} by {blend.name}, which the editor {obstacle}"
    }
  }
}

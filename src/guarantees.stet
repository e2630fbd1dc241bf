// The last word on a plan. The planner only proposes, and nothing is written unless it passes here.
//
// `outputs` lists the output layers from the bottom, each as the source layers that it's made of.
import ./editor { Editor }
import ./stack { Effect, Layer, Stack }

pub fn are_kept(stack: Stack, editor: Editor, outputs: [List<Int>]) -> Bool {
  claim result == all_hold(stack, editor, outputs)

  places = find_places(stack.layers.size, outputs) else return false
  outputs.size <= editor.max_layers
    and keeps_order(stack, outputs)
    and keeps_effects(stack, editor, outputs)
    and keeps_blended_groups(stack, outputs, places)
    and keeps_fades(stack, outputs, places)
    and keeps_required(stack, outputs)
}

pub spec fn all_hold(stack: Stack, editor: Editor, outputs: [List<Int>]) -> Bool {
  outputs.size <= editor.max_layers
    and each_layer_is_placed_once(stack.layers.size, outputs)
    and overlapping_layers_stay_in_order(stack, outputs)
    and unsupported_effects_are_fused(stack, editor, outputs)
    and blended_groups_stay_whole(stack, outputs)
    and faded_overlaps_are_fused(stack, outputs)
    and required_layers_stay_editable(stack, outputs)
}

spec fn each_layer_is_placed_once(layer_count: Int, outputs: [List<Int>]) -> Bool {
  outputs_hold_only_layers(layer_count, outputs)
    and each_layer_is_in_one_output(layer_count, outputs)
    and each_output_is_in_order(outputs)
}

spec fn outputs_hold_only_layers(layer_count: Int, outputs: [List<Int>]) -> Bool {
  every output in outputs {
    output.size > 0 and every layer in output { 0 <= layer < layer_count }
  }
}

spec fn each_layer_is_in_one_output(layer_count: Int, outputs: [List<Int>]) -> Bool {
  every layer in 0..layer_count {
    (any output in outputs { output.has(layer) }) and every first in 0..outputs.size {
      every second in 0..first {
        not (outputs[first].has(layer) and outputs[second].has(layer))
      }
    }
  }
}

spec fn each_output_is_in_order(outputs: [List<Int>]) -> Bool {
  every output in outputs {
    every at in 1..output.size { output[at - 1] < output[at] }
  }
}

pub spec fn overlapping_layers_stay_in_order(stack: Stack, outputs: [List<Int>]) -> Bool {
  every place, output in outputs {
    every lower_place in 0..place { none_has_passed(stack, output, outputs[lower_place]) }
  }
}

spec fn none_has_passed(stack: Stack, uppers: [Int], lowers: [Int]) -> Bool {
  every upper in uppers {
    every lower in lowers { lower < upper or not stack.share_a_pixel(upper, lower) }
  }
}

spec fn unsupported_effects_are_fused(stack: Stack, editor: Editor, outputs: [List<Int>]) -> Bool {
  every effect in stack.effects {
    every output in outputs {
      is_left_to_editor(editor, effect, output) or holds_all_that_it_acts_on(stack, effect, output)
    }
  }
}

// The editor has the blend, no group confines it, and the output has no layer that doesn't share
// it.
pub spec fn is_left_to_editor(editor: Editor, effect: Effect, output: [Int]) -> Bool {
  (effect.action is :blend(blend) and editor.blends.has(blend))
    and effect.floor == 0
    and every layer in output { effect.start <= layer < effect.end }
}

spec fn holds_all_that_it_acts_on(stack: Stack, effect: Effect, output: [Int]) -> Bool {
  every upper in output {
    every lower in 0..upper {
      not stack.blends_into(effect, upper, lower) or output.has(lower)
    }
  }
}

spec fn are_fused(outputs: [List<Int>], first: Int, second: Int) -> Bool {
  any output in outputs { output.has(first) and output.has(second) }
}

spec fn blended_groups_stay_whole(stack: Stack, outputs: [List<Int>]) -> Bool {
  every effect in stack.effects {
    effect.action is not :blend(_)
      or every layer in effect.start..effect.end { are_fused(outputs, effect.start, layer) }
  }
}

spec fn faded_overlaps_are_fused(stack: Stack, outputs: [List<Int>]) -> Bool {
  every fade in stack.fades {
    every upper in fade.start..fade.end {
      every lower in fade.start..upper {
        are_fused(outputs, lower, upper) or not stack.share_a_pixel(lower, upper)
      }
    }
  }
}

spec fn required_layers_stay_editable(stack: Stack, outputs: [List<Int>]) -> Bool {
  every output in outputs {
    every layer in output {
      not stack.layers[layer].is_required
        or (output.size == 1 and is_editable_alone(stack.layers[layer]))
    }
  }
}

pub spec fn is_editable_alone(layer: Layer) -> Bool {
  match layer.kind {
    :adjustment => false
    :image => not layer.is_clipped
    :text | :shape | :group => not (layer.is_clipped or layer.is_masked)
  }
}

// Returns the output that each layer is in, or none unless each is listed just once, and in order.
fn find_places(layer_count: Size, outputs: [List<Int>]) -> List<Int>? {
  claim if result is some(places) { places.size == layer_count and are_places(places, outputs) }
  claim (result is not none) == each_layer_is_placed_once(layer_count, outputs)

  var places = List<Int>()
  for layer in 0..layer_count {
    places.push(try outputs.find_where(output => output.has(layer)))
  }

  if are_places(places, outputs) { places } else { none }
}

fn are_places(places: [Int], outputs: [List<Int>]) -> Bool {
  (every layer, place in places { 0 <= place < outputs.size and outputs[place].has(layer) })
    and every place, output in outputs {
      not output.is_empty()
        and (every at in 1..output.size { output[at - 1] < output[at] })
        and output.all(layer => 0 <= layer < places.size and places[layer] == place)
    }
}

fn keeps_order(stack: Stack, outputs: [List<Int>]) -> Bool {
  claim result == overlapping_layers_stay_in_order(stack, outputs)

  for place, output in outputs {
    for lower_place in 0..place {
      if not may_lie_on(stack, output, outputs[lower_place]) { return false }
    }
  }

  true
}

fn may_lie_on(stack: Stack, uppers: [Int], lowers: [Int]) -> Bool {
  claim result == none_has_passed(stack, uppers, lowers)

  for upper in uppers {
    for lower in lowers {
      if lower >= upper and stack.overlap(upper, lower) { return false }
    }
  }

  true
}

fn keeps_effects(stack: Stack, editor: Editor, outputs: [List<Int>]) -> Bool {
  claim result == unsupported_effects_are_fused(stack, editor, outputs)

  for effect in stack.effects {
    for output in outputs {
      if not editor.applies(effect, output) and not has_backdrop(stack, effect, output) {
        return false
      }
    }
  }

  true
}

fn has_backdrop(stack: Stack, effect: Effect, output: [Int]) -> Bool {
  claim result == holds_all_that_it_acts_on(stack, effect, output)

  for upper in output {
    if not (effect.start <= upper < effect.end) { continue }

    members = Set.of(output)
    for lower in effect.floor..effect.start {
      if not members.has(lower) and stack.acts_on(effect, upper, lower) { return false }
    }
  }

  true
}

// A group with a blend of its own is one picture.
fn keeps_blended_groups(stack: Stack, outputs: [List<Int>], places: [Int]) -> Bool {
  proved require are_places(places, outputs)
  claim result == blended_groups_stay_whole(stack, outputs)

  for effect in stack.effects {
    if effect.action is not :blend(_) { continue }

    for layer in effect.start..effect.end {
      if places[layer] != places[effect.start] { return false }
    }
  }

  true
}

// If overlapping layers were faded separately, the lower one would show through the upper one.
fn keeps_fades(stack: Stack, outputs: [List<Int>], places: [Int]) -> Bool {
  proved require are_places(places, outputs)
  claim result == faded_overlaps_are_fused(stack, outputs)

  for fade in stack.fades {
    for upper in fade.start..fade.end {
      for lower in fade.start..upper {
        if places[lower] != places[upper] and stack.overlap(lower, upper) { return false }
      }
    }
  }

  true
}

fn keeps_required(stack: Stack, outputs: [List<Int>]) -> Bool {
  outputs.all(output => {
    output.all(layer => {
      not stack.layers[layer].is_required
        or (output.size == 1 and stack.layers[layer].can_stay_editable())
    })
  })
}

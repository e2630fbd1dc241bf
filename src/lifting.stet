// Moves a plan's editable text up its outputs, for --text-first.
import ./guarantees
import ./stack { Stack }

// Each text goes as high as it can without passing a layer that overlaps it. Nothing else moves, so
// the renders are still numbered as they were.
pub fn lift_text(stack: Stack, outputs: [List<Int>]) -> List<List<Int>> {
  // It costs nothing, and the picture is safe.
  claim is_permutation(result, outputs)
  claim all_but_text(stack, result) == all_but_text(stack, outputs)
  claim if guarantees.overlapping_layers_stay_in_order(stack, outputs) {
    guarantees.overlapping_layers_stay_in_order(stack, result)
  }

  // The text comes first, in its order, wherever the picture allows that.
  claim if is_text_uncovered(stack, outputs) { result == with_text_on_top(stack, outputs) }

  var lifted = List<List<Int>>()
  for at, output in reverse outputs {
    invariant is_permutation(lifted, outputs[at..])
    invariant all_but_text(stack, lifted) == all_but_text(stack, outputs[at..])
    invariant if guarantees.overlapping_layers_stay_in_order(stack, outputs) {
      guarantees.overlapping_layers_stay_in_order(stack, lifted)
    }

    invariant if is_text_uncovered(stack, outputs) {
      lifted == with_text_on_top(stack, outputs[at..])
    }

    place = if is_editable_text(stack, output) { place_for(stack, output[0], lifted) } else { 0 }
    lifted.insert(place, output)
  }

  lifted
}

spec fn is_kept_text(stack: Stack, output: [Int]) -> Bool {
  output.size == 1
    and stack.layers.get(output[0]) is some(layer)
    and layer.kind is :text
    and guarantees.is_editable_alone(layer)
}

spec fn all_but_text(stack: Stack, outputs: [List<Int>]) -> [List<Int>] {
  outputs.filter(output => not is_kept_text(stack, output))
}

spec fn with_text_on_top(stack: Stack, outputs: [List<Int>]) -> [List<Int>] {
  all_but_text(stack, outputs) + outputs.filter(output => is_kept_text(stack, output))
}

// Nothing but other text lies over any of the text.
spec fn is_text_uncovered(stack: Stack, outputs: [List<Int>]) -> Bool {
  every place, upper in outputs {
    every lower in outputs[..place] {
      if is_kept_text(stack, lower) and not is_kept_text(stack, upper) {
        every layer in upper { not stack.share_a_pixel(layer, lower[0]) }
      }
    }
  }
}

fn is_editable_text(stack: Stack, output: [Int]) -> Bool {
  claim result == is_kept_text(stack, output)

  [position] = output else return false
  stack.layers[position].kind is :text and stack.layers[position].can_stay_editable()
}

// Returns how many of the outputs above it this text passes. It passes other text only to get past
// something more.
fn place_for(stack: Stack, text: Int, above: [List<Int>]) -> Int {
  cover = above.find_where(output => output.any(layer => stack.overlap(layer, text)))
  passable = above[..(cover else above.size)]
  last = passable.find_last_where(output => not is_editable_text(stack, output)) else return 0
  last + 1
}

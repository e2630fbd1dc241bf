// Moves a plan's editable text up its outputs, for --text-first.
import ./stack { Stack }

// Each text goes as high as it can without passing a layer that overlaps it. Nothing else moves, so
// the renders are still numbered as they were.
pub fn lift_text(stack: Stack, outputs: [List<Int>]) -> List<List<Int>> {
  var lifted = List<List<Int>>()
  for output in reverse outputs {
    place = if is_editable_text(stack, output) { place_for(stack, output[0], lifted) } else { 0 }
    lifted.insert(place, output)
  }

  lifted
}

fn is_editable_text(stack: Stack, output: [Int]) -> Bool {
  [position] = output else return false
  stack.layers[position].kind is :text and stack.layers[position].can_stay_editable()
}

// Returns how many of the outputs above it this text passes. It passes other text only to get past
// something more.
fn place_for(stack: Stack, text: Int, above: [List<Int>]) -> Int {
  cover = above.find_where(output => output.any(layer => stack.overlap(layer, text)))
  passable = above[..(cover else above.size)]
  last = passable.find_last_where(output => not is_editable_text(stack, output)) else return 0
  last + 1
}

// Each unit has one layer, and lies on the units in its list.
fn units_of(beneath: [List<Int>]) -> List<Unit> {
  List.filled_by(beneath.size, at => Unit { layers: [at], beneath: beneath[at] })
}

fn outputs_of(units: [Unit], apart: [Int], limit: Int) -> List<List<Int>>? {
  (try pack(units, apart, limit)).outputs(units)
}

test "with nothing apart, everything is fused" {
  expect outputs_of(units_of([[], [0], []]), [], 1) == [[0, 1, 2]]
  expect outputs_of([], [], 1) == []
}

test "a unit in the middle of a pile splits it in two" {
  pile = units_of([[], [0], [1], [2], [3]])
  expect outputs_of(pile, [2], 3) == [[0, 1], [2], [3, 4]]
  expect outputs_of(pile, [2], 2) is none
  expect fewest_layers(pile, [2]) == 3 and fewest_layers(pile, [1, 3]) == 5
}

test "separate piles share their fused layers" {
  piles = units_of([[], [0], [1], [], [3], [4]])
  expect outputs_of(piles, [1, 4], 4) == [[0, 3], [1], [4], [2, 5]]
}

test "undecided units need no fused layer" {
  pile = units_of([[], [0], [1]])
  expect fewest_fused_layers(pile, [1], []) == 2
  expect fewest_fused_layers(pile, [1], [2]) == 1
}

test "a blend over a unit that's apart gets its own layer" {
  var pile = units_of([[], [0], [1]])
  pile[1].backdrop = [0]
  expect outputs_of(pile, [0], 3) == [[0], [1], [2]]
  expect outputs_of(pile, [0], 2) is none
}

test "a backdrop moves up to be fused with its blend" {
  var units = units_of([[], [0], [1], [], [2, 3]])
  units[4].backdrop = [2, 3]
  expect outputs_of(units, [1], 3) == [[0], [1], [2, 3, 4]]
}

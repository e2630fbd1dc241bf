// Chooses among a pile of layers, each of which lies on the one before.
fn choose_from_pile(priorities: [Int], limit: Int, tie_effort: Int = 1_000_000) -> Choice {
  units = List.filled_by(priorities.size, at => {
    Unit { layers: [at], beneath: if at == 0 { [] } else { [at - 1] } }
  })

  candidates = List.filled_by(units.size, unit => Candidate { unit, priority: priorities[unit] })
  choice = choose(units, [], candidates, limit, tie_effort)
  Choice { ..choice, apart: choice.apart.sorted() }
}

test "everything is kept if it fits, and nothing if there's only one layer" {
  expect choose_from_pile([0, 0, 0], 3) == Choice { apart: [0, 1, 2], is_best: true }
  expect choose_from_pile([9, 9, 9], 1) == Choice { apart: [], is_best: true }
}

test "one important layer outranks several lesser ones" {
  expect choose_from_pile([0, 0, 10, 9, 9], 3).apart == [2]
}

test "a lesser layer takes the room that a more important one can't use" {
  expect choose_from_pile([0, 0, 5, 0, 1, 9], 3).apart == [4, 5]
}

test "a tie is settled so as to keep the most" {
  expect choose_from_pile([0, 0, 5, 5, 5, 0, 0, 5, 0, 0], 5)
    == Choice { apart: [2, 3, 4], is_best: true }
}

test "a tie is settled by the lesser layers, when it makes no other difference" {
  expect choose_from_pile([0, 0, 5, 3, 0, 0, 5, 0, 0], 4).apart == [2, 3]
}

test "with no effort to spare, the first choice is completed and isn't called the best" {
  expect choose_from_pile([0, 0, 5, 5, 5, 0, 0, 5, 0, 0], 5, tie_effort: 0)
    == Choice { apart: [4, 7], is_best: false }
}

const square = Area { left: 10, top: 10, right: 20, bottom: 20 }

test "areas that only touch don't overlap" {
  expect not square.overlaps(Area { ..square, left: 20, right: 30 })
  expect square.overlaps(Area { ..square, left: 19, right: 30 })
}

test "an empty area overlaps nothing, and adds nothing to a hull" {
  expect not square.overlaps(Area { ..square, left: 15, right: 15 })
  expect square.hull(nowhere) == square and nowhere.hull(square) == square
}

test "an area covers itself, and nothing larger" {
  expect square.covers(square)
  expect not square.covers(Area { ..square, bottom: 21 })
}

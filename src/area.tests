import random

const square = Area { left: 10, top: 10, right: 20, bottom: 20 }

test "areas that only touch don't overlap" {
  expect not square.overlaps(Area { ..square, left: 20, right: 30 })
  expect square.overlaps(Area { ..square, left: 19, right: 30 })
}

test "an empty area overlaps nothing, and adds nothing to a hull" {
  expect not square.overlaps(Area { ..square, left: 15, right: 15 })
  expect square.hull(nowhere) == square and nowhere.hull(square) == square
}

test "an area covers itself, and nothing larger" {
  expect square.covers(square)
  expect not square.covers(Area { ..square, bottom: 21 })
}

fn random_area(edit rng: random.Rng) -> Area {
  Area { left: rng.below(4), top: rng.below(4), right: 2 + rng.below(5), bottom: 2 + rng.below(5) }
}

test "an area is hidden just if each of its pixels is" {
  var hidden_jointly = 0
  for seed in 0..5_000 {
    var rng = random.new(seed)
    whole = random_area(edit rng)
    covers = List.filled_by(rng.below(12), _ => random_area(edit rng))
    is_hidden = every x in whole.left..whole.right {
      every y in whole.top..whole.bottom {
        covers.any(cover => cover.left <= x < cover.right and cover.top <= y < cover.bottom)
      }
    }

    expect whole.is_hidden_by(covers) == is_hidden
    if is_hidden and not whole.is_empty() and not covers.any(cover => cover.covers(whole)) {
      hidden_jointly += 1
    }
  }

  expect hidden_jointly > 100
}

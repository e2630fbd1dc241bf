import random

// Each unit has one layer, and lies on the units in its list.
fn units_of(beneath: [List<Int>]) -> List<Unit> {
  List.filled_by(beneath.size, at => Unit { layers: [at], beneath: beneath[at] })
}

fn outputs_of(units: [Unit], apart: [Int], limit: Int) -> List<List<Int>>? {
  (try pack(units, apart, limit)).outputs(units)
}

test "with nothing apart, everything is fused" {
  expect outputs_of(units_of([[], [0], []]), [], 1) == [[0, 1, 2]]
  expect outputs_of([], [], 1) == []
}

test "a unit in the middle of a pile splits it in two" {
  pile = units_of([[], [0], [1], [2], [3]])
  expect outputs_of(pile, [2], 3) == [[0, 1], [2], [3, 4]]
  expect outputs_of(pile, [2], 2) is none
  expect fewest_layers(pile, [2], too_few: 2, max_visits: 0) == :exactly(3)
  expect fewest_layers(pile, [1, 3], too_few: 1, max_visits: 0) == :exactly(5)
}

test "separate piles share their fused layers" {
  piles = units_of([[], [0], [1], [], [3], [4]])
  expect outputs_of(piles, [1, 4], 4) == [[0, 3], [1], [4], [2, 5]]
}

test "undecided units need no fused layer" {
  pile = units_of([[], [0], [1]])
  expect fewest_fused_layers(pile, [1], []) == 2
  expect fewest_fused_layers(pile, [1], [2]) == 1
}

test "a blend over a unit that's apart gets its own layer" {
  var pile = units_of([[], [0], [1]])
  pile[1].backdrop = [0]
  expect outputs_of(pile, [0], 3) == [[0], [1], [2]]
  expect outputs_of(pile, [0], 2) is none
}

test "a backdrop moves up to be fused with its blend" {
  var units = units_of([[], [0], [1], [], [2, 3]])
  units[4].backdrop = [2, 3]
  expect outputs_of(units, [1], 3) == [[0], [1], [2, 3, 4]]
}

fn random_units(edit rng: random.Rng, count: Int) -> List<Unit> {
  var units = List<Unit>()
  for at in 0..count {
    beneath = List.filled_by(at, lower => lower).filter(_ => rng.chance(0.15))
    units.push(Unit { layers: [at], beneath, backdrop: if rng.chance(0.4) { beneath } else { [] } })
  }

  units
}

// Tries both ways for every blend from this unit up.
fn fewest_by_trying_all(edit packer: Packer, roles: List<Role>, unit: Int) -> Int? {
  if unit == roles.size {
    return packer.arrange(roles).map(packed => packed.layer_count())
  }

  is_open = roles[unit] is :fused and not packer.units[unit].backdrop.is_empty()
  ways: List<Role> = if is_open { [:apart, :anchored] } else { [roles[unit]] }
  ways
    .filter_map(
      role => fewest_by_trying_all(edit packer, with_role(copy roles, [unit], role), unit + 1)
    )
    .min()
}

test "the shortcuts for blends never miss a packing" {
  for seed in 0..5_000 {
    var rng = random.new(seed)
    units = random_units(edit rng, 18)
    apart = List.filled_by(units.size, unit => unit).filter(_ => rng.chance(0.15))
    var packer = Packer(units, limit: units.size)
    fewest =
      fewest_by_trying_all(edit packer, roles_of(units, apart), 0) else panic("all can be apart")
    expect fewest_layers(units, apart, too_few: 0, max_visits: Int.max_value()) == :exactly(fewest)
  }
}

test "counting cuts never rules out a packing, and mostly rules out the limit below the best" {
  var tight = 0, packable = 0
  for seed in 0..10_000 {
    var rng = random.new(seed)
    units = random_units(edit rng, 18)
    roles = List.filled_by(units.size, _ => match rng.below(10) {
      0 | 1 => Role.apart
      2 => Role.anchored
      else => Role.fused
    })

    var packer = Packer(units, limit: units.size)
    fewest = fewest_by_trying_all(edit packer, roles, 0) else continue
    for limit in fewest..=units.size { expect Packer(units, limit).may_fit(roles) }
    expect Packer(units, limit: Int.max_value()).may_fit(roles)

    packable += 1
    if not Packer(units, limit: fewest - 1).may_fit(roles) { tight += 1 }
  }

  expect packable > 5_000 and tight > packable * 3 / 4
}

// Raises one unit at a time, until none breaks a rule.
fn slots_by_rule(units: [Unit], roles: [Role]) -> List<Int>? {
  var slots = List.filled(units.size, 0)
  while slots.all(slot => slot <= 2 * units.size) {
    low = units_where(units.size, at => {
      slots[at] % 2 == (if roles[at] is :apart { 1 } else { 0 })
        or units[at].beneath.any(lower => slots[lower] > slots[at])
        or any upper, unit in units {
          roles[upper] is :anchored and unit.backdrop.has(at) and slots[upper] > slots[at]
        }
    })

    slots[low.first() else return slots] += 1
  }

  none
}

test "anchoring blends puts each unit in the lowest slot that it can take" {
  for seed in 0..2_000 {
    var rng = random.new(seed)
    units = random_units(edit rng, 14)
    roles = roles_of(units, units_where(units.size, _ => rng.chance(0.2)))
    var packer = Packer(units, limit: 2 * units.size)
    loose = packer.arrange(roles) else panic("there's room")
    anchored = anchored_up_to(roles, rng.below(units.size))
    expect packer.arrange(anchored)?.slots == slots_by_rule(units, anchored)
    expect packer.rearrange(loose, anchored, find_stranded(units, loose.slots))
      == packer.arrange(anchored)
  }
}

test "many blends don't take exponential work" {
  // Each of 30 blends lies on two cards, and one of those lies on unit 1, which is apart.
  var units = units_of([[], [0]])
  for _ in 0..30 {
    at = units.size
    units.push(Unit { layers: [at], beneath: [1] })
    units.push(Unit { layers: [at + 1], beneath: [] })
    units.push(Unit { layers: [at + 2], beneath: [at, at + 1], backdrop: [at, at + 1] })
  }

  // These can't be fused with their backdrop, and there are too many to stand apart.
  for _ in 0..30 {
    units.push(Unit { layers: [units.size], beneath: [2], backdrop: [0, 2] })
  }

  var packer = Packer(units, limit: 30)
  expect packer.pack([1]) is none
  expect packer.visits < 100 * units.size
}

// Units 1 and 4 are titles, each between a plate and a trim. A tape that blends into one's plate
// and the other's trim can only be fused with both if no tape that runs the other way is.
fn titles() -> List<Unit> { units_of([[], [0], [1], [], [3], [4]]) }

fn add_blend(edit units: List<Unit>, backdrop: [Int]) {
  units.push(Unit { layers: [units.size], beneath: backdrop, backdrop })
}

fn add_crossed_tapes(edit units: List<Unit>) {
  add_blend(edit units, [0, 5])
  add_blend(edit units, [2, 3])
}

// This blend can always be fused with its backdrop, since the card can move up.
fn add_blend_on_new_card(edit units: List<Unit>, trim: Int) {
  card = units.size
  units.push(Unit { layers: [card], beneath: [] })
  add_blend(edit units, [trim, card])
}

test "harmless blends don't multiply the work on those that are at odds" {
  var units = titles()
  for _ in 0..14 { add_blend_on_new_card(edit units, trim: 2) }
  for _ in 0..9 { add_crossed_tapes(edit units) }

  var packer = Packer(units, limit: 12)
  expect packer.pack([1, 4]) is none
  expect packer.visits < 1_000 * units.size
}

test "wherever the harmless blends come, and whatever the limit, the work stays polynomial" {
  for seed in 0..200 {
    var rng = random.new(seed), units = titles(), crossings = 1
    for _ in 0..rng.below(30) {
      if rng.chance(0.3) {
        add_crossed_tapes(edit units)
        crossings += 1
      } else {
        add_blend_on_new_card(edit units, trim: if rng.chance(0.5) { 2 } else { 5 })
      }
    }

    add_crossed_tapes(edit units)

    // It takes the titles, three fused layers, and one tape of each crossing.
    limit = 5 + rng.below(12)
    var packer = Packer(units, limit)
    expect (packer.pack([1, 4]) is not none) == (5 + crossings <= limit)
    expect packer.visits < units.size.pow(3)
  }
}

// A row of cards that are taped to each other, and to the units at both ends.
fn add_taped_row(edit units: List<Unit>, from: Int, to: Int, cards: Int) {
  var last = from
  for _ in 0..cards {
    card = units.size
    units.push(Unit { layers: [card], beneath: [] })
    add_blend(edit units, [last, card])
    last = card
  }

  add_blend(edit units, [last, to])
}

test "rows of tape that each have to be cut somewhere don't multiply the work" {
  for seed in 0..100 {
    var rng = random.new(seed), units = titles()
    rows = 1 + rng.below(14)
    for _ in 0..rows {
      plate = 3 * rng.below(2)
      add_taped_row(edit units, plate, plate + 2, cards: 1 + rng.below(6))
    }

    // It takes the titles, two fused layers, and one tape of each row.
    for limit in 3 + rows..=4 + rows {
      var packer = Packer(units, limit)
      expect (packer.pack([1, 4]) is not none) == (limit == 4 + rows)
      expect packer.visits < units.size.pow(3) + 1_000 * units.size
    }
  }
}

test "a count that's cut short is true, and above the limit that was too low" {
  var cut_short = 0
  for seed in 0..300 {
    var rng = random.new(seed), units = titles()
    crossings = 1 + rng.below(8)
    for _ in 0..crossings { add_crossed_tapes(edit units) }

    fewest = 5 + crossings
    too_few = rng.below(fewest)
    match fewest_layers(units, [1, 4], too_few, max_visits: rng.below(5_000)) {
      :exactly(count) => { expect count == fewest }
      :at_least(count) => {
        expect too_few < count <= fewest
        cut_short += 1
      }
    }
  }

  expect 30 < cut_short < 270
}

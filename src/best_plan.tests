// Compares the planner with trying every way to deal a small design's layers into output layers.
import ./design { Blend }
import ./editor { Editor }
import ./guarantees
import ./plan
import ./sketch
import ./stack { Stack }

fn all_valid_plans(flat: Stack, target: Editor) -> List<List<List<Int>>> {
  var plans: List<List<List<Int>>> = [[]]
  for layer in 0..flat.layers.size {
    plans = plans.flat_map(outputs => ways_to_add(layer, outputs, target.max_layers))
  }

  plans.filter(outputs => guarantees.are_kept(flat, target, outputs))
}

fn ways_to_add(layer: Int, outputs: [List<Int>], limit: Int) -> List<List<List<Int>>> {
  var ways = List.filled_by(outputs.size, place => {
    var joined = copy outputs
    joined[place].push(layer)
    joined
  })

  if outputs.size < limit {
    for place in 0..=outputs.size {
      var grown = copy outputs
      grown.insert(place, [layer])
      ways.push(grown)
    }
  }

  ways
}

// The layers that stay editable without being required to.
fn kept(flat: Stack, outputs: [List<Int>]) -> List<Int> {
  alone = outputs.filter(output => output.size == 1).map(output => output[0])
  alone.filter(
    layer => flat.layers[layer].can_stay_editable() and not flat.layers[layer].is_required
  )
}

fn score(flat: Stack, outputs: [List<Int>]) -> List<Int> {
  kept(flat, outputs).map(layer => Int(flat.layers[layer].priority)).sorted().reversed()
}

fn for_each_case(count: Int, check: fn(Stack, Editor)) {
  for seed in 0..count {
    blends: List<Blend> = if seed % 3 == 0 { [] } else { [:multiply, :screen] }
    check(stack.flatten(sketch.random_design(u64(seed), 6)), Editor {
      max_layers: 1 + seed % 5,
      blends,
    })
  }
}

fn is_possible(flat: Stack, target: Editor, max_layers: Int) -> Bool {
  not all_valid_plans(flat, Editor { ..target, max_layers }).is_empty()
}

test "no plan keeps more important layers, and a design is only refused if it has no plan" {
  for_each_case(1_500, (flat, target) => {
    found: List<Int>? = some(score(flat, plan.fit(flat, target).outputs)) catch _ { none }
    expect found == all_valid_plans(flat, target).map(outputs => score(flat, outputs)).max()
  })
}

test "a refusal is right about what limit would do" {
  for_each_case(1_000, (flat, target) => {
    _ = plan.fit(flat, target) catch refusal {
      match refusal {
        :never_editable(_, _) => { expect not is_possible(flat, target, flat.layers.size) }
        :over_limit(needed) => {
          expect is_possible(flat, target, needed) and not is_possible(flat, target, needed - 1)
        }
      }
    }
  })
}

test "even in a search that's cut short, no layer is lost for less important ones" {
  effort = each(0, 100)
  for_each_case(500, (flat, target) => {
    chosen = kept(flat, plan.fit(flat, target, effort).outputs) catch _ { return }
    for outputs in all_valid_plans(flat, target) {
      other = kept(flat, outputs)
      for gained in other.filter(layer => not chosen.has(layer)) {
        expect chosen.any(
          lost => not other.has(lost) and flat.layers[lost].priority >= flat.layers[gained].priority
        )
      }
    }
  })
}

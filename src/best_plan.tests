// Compares the planner with trying every way to deal a small design's layers into output layers.
import ./design { Blend }
import ./editor { Editor }
import ./flattening { flatten }
import ./guarantees
import ./judge { Judge }
import ./plan
import ./sketch
import ./stack { Stack }

fn all_plans(rules: Judge, limit: Int) -> List<List<List<Int>>> {
  var plans: List<List<List<Int>>> = [[]]
  for layer in 0..rules.leaves.size {
    plans = plans.flat_map(outputs => ways_to_add(layer, outputs, limit))
  }

  plans
}

fn all_valid_plans(rules: Judge, target: Editor) -> List<List<List<Int>>> {
  all_plans(rules, target.max_layers).filter(outputs => rules.allows(target, outputs))
}

fn ways_to_add(layer: Int, outputs: [List<Int>], limit: Int) -> List<List<List<Int>>> {
  var ways = List.filled_by(outputs.size, place => {
    var joined = copy outputs
    joined[place].push(layer)
    joined
  })

  if outputs.size < limit {
    for place in 0..=outputs.size {
      var grown = copy outputs
      grown.insert(place, [layer])
      ways.push(grown)
    }
  }

  ways
}

// The layers that stay editable without being required to.
fn kept(rules: Judge, outputs: [List<Int>]) -> List<Int> {
  alone = outputs.filter(output => output.size == 1).map(output => output[0])
  alone.filter(
    layer => rules.leaves[layer].is_editable_alone() and not rules.leaves[layer].node.required
  )
}

fn score(rules: Judge, outputs: [List<Int>]) -> List<Int> {
  kept(rules, outputs).map(layer => Int(rules.leaves[layer].node.priority)).sorted().reversed()
}

fn for_each_case(count: Int, check: fn(Stack, Judge, Editor)) {
  for seed in 0..count {
    blends: List<Blend> = if seed % 3 == 0 { [] } else { [:multiply, :screen] }
    source = sketch.random_design(u64(seed), 6)
    check(flatten(source), judge.judge_of(source), Editor { max_layers: 1 + seed % 5, blends })
  }
}

fn is_possible(rules: Judge, target: Editor, max_layers: Int) -> Bool {
  not all_valid_plans(rules, Editor { ..target, max_layers }).is_empty()
}

test "the final check passes just the plans that the judge allows" {
  for_each_case(1_500, (flat, rules, target) => {
    for outputs in all_plans(rules, target.max_layers) {
      expect guarantees.are_kept(flat, target, outputs) == rules.allows(target, outputs)
    }
  })
}

test "no plan keeps more important layers, and a design is only refused if it has no plan" {
  for_each_case(1_500, (flat, rules, target) => {
    found: List<Int>? = some(score(rules, plan.fit(flat, target).outputs)) catch _ { none }
    expect found == all_valid_plans(rules, target).map(outputs => score(rules, outputs)).max()
  })
}

test "the quick answer to whether a design fits is the judge's" {
  for_each_case(1_000, (flat, rules, target) => {
    expect plan.can_fit(flat, target) == is_possible(rules, target, target.max_layers)
  })
}

test "a refusal is right about what limit would do" {
  for_each_case(1_000, (flat, rules, target) => {
    _ = plan.fit(flat, target) catch refusal {
      match refusal {
        :never_editable(_, _) => { expect not is_possible(rules, target, rules.leaves.size) }
        :over_limit(count) => {
          :exactly(needed) = count else panic("so small a design is counted exactly")
          expect is_possible(rules, target, needed) and not is_possible(rules, target, needed - 1)
        }
      }
    }
  })
}

test "even in a search that's cut short, no layer is lost for less important ones" {
  tie_effort = each(0, 100)
  for_each_case(500, (flat, rules, target) => {
    chosen = kept(rules, plan.fit(flat, target, tie_effort).outputs) catch _ { return }
    for outputs in all_valid_plans(rules, target) {
      other = kept(rules, outputs)
      for gained in other.filter(layer => not chosen.has(layer)) {
        expect chosen.any(
          lost => not other.has(lost)
            and rules.leaves[lost].node.priority >= rules.leaves[gained].node.priority
        )
      }
    }
  })
}

// Works out which layers have to be fused, however many layers the editor allows.
import bitset { BitSet }
import graph { Graph, UnionFind }
import ./editor { Editor }
import ./stack { Effect, Fade, Stack }

// Why a layer can't stand alone.
pub type Bond =
  | effect(Effect, lower: Int)
  | blended_together(Effect)
  | faded_together(Fade, upper: Int, lower: Int)
  | caught_between(upper: Int, lower: Int, causes: List<Bond>)

// Layers that every plan keeps together.
pub data Unit {
  layers: List<Int>,
  beneath: List<Int>,  // These units, and those beneath them in turn, can't move above this one.

  // If the editor applies this unit's blend, these are the units that it blends into. It can't be
  // fused with anything unless they all are too.
  backdrop: List<Int> = [],
}

pub data Fusion {
  units: List<Unit>,   // Each comes after all that are beneath it.
  bonds: List<Bond?>,  // For each layer, the first reason that was found to fuse it.
}

// A bond, followed from one of the two layers that it joined to the other.
data Link { from: Int, to: Int, bond: Bond }

data Joins { sets: UnionFind, bonds: List<Bond?>, links: List<Link> = [] }

// `direct` has just enough of the overlaps to imply the rest, which keeps the search quick.
data Order { direct: List<List<Int>> = [], all_beneath: List<BitSet> = [] }

pub fn fuse(stack: Stack, editor: Editor) -> Fusion {
  order = stacking_order(stack)
  var joins = Joins { sets: UnionFind.new(), bonds: List.filled(stack.layers.size, none) }
  var live = List<Effect>()
  for effect in stack.effects {
    if editor.can_apply(effect) { live.push(effect) } else { joins.add_backdrop(stack, effect) }
    if effect.action is :blend(_) { joins.add_blended_group(effect) }
  }

  for fade in stack.fades { joins.add_fade(stack, fade) }

  // Fusing can catch a layer whose blend the editor would have applied, which then fuses more.
  loop {
    components = joins.close(order)
    units = components.to_lists().map(layers => layers.sorted())
    for unit in units { joins.note_caught(unit, order) }

    var still_live = List<Effect>()
    for effect in live {
      if editor.applies(effect, units[components.labels[effect.start]]) {
        still_live.push(effect)
      } else {
        joins.add_backdrop(stack, effect)
      }
    }

    if still_live.size == live.size {
      return Fusion {
        units: link(units, components.labels, stack, order, live),
        bonds: joins.bonds,
      }
    }

    live = still_live
  }
}

fn stacking_order(stack: Stack) -> Order {
  var order = Order {}
  for upper in 0..stack.layers.size {
    var direct = List<Int>(), all_beneath = BitSet.new()
    for lower in reverse 0..upper {
      if all_beneath.has(lower) or not stack.overlap(upper, lower) { continue }

      direct.push(lower)
      all_beneath.add(lower)
      all_beneath.add_all(order.all_beneath[lower])
    }

    order.direct.push(direct)
    order.all_beneath.push(all_beneath)
  }

  order
}

fn Joins.join(edit self, first: Int, second: Int, bond: fn() -> Bond) {
  if not @sets.union(first, second) { return }

  for (from, to) in [(first, second), (second, first)] {
    @links.push(Link { from, to, bond: bond() })
    if @bonds[from] is none { @bonds[from] = bond() }
  }
}

fn Joins.add_backdrop(edit self, stack: Stack, effect: Effect) {
  for upper in effect.start..effect.end {
    for lower in reverse effect.floor..effect.start {
      if stack.acts_on(effect, upper, lower) { @join(upper, lower, () => :effect(effect, lower)) }
    }
  }
}

fn Joins.add_blended_group(edit self, effect: Effect) {
  for layer in effect.start + 1..effect.end {
    @join(layer, effect.start, () => :blended_together(effect))
  }
}

fn Joins.add_fade(edit self, stack: Stack, fade: Fade) {
  for upper in fade.start..fade.end {
    for lower in reverse fade.start..upper {
      if stack.overlap(upper, lower) {
        @join(upper, lower, () => :faded_together(fade, upper, lower))
      }
    }
  }
}

// A layer that has to be both above and beneath a fused set is on a cycle with it, and so joins it.
fn Joins.close(self, order: Order) -> graph.Components {
  var edges = copy order.direct
  for layer, root in @sets.labels(edges.size) {
    edges[layer].push(root)
    edges[root].push(layer)
  }

  Graph.of_lists(edges).strongly_connected_components()
}

fn Joins.note_caught(edit self, unit: [Int], order: Order) {
  if unit.size == 1 { return }

  for layer in unit {
    if @bonds[layer] is not none { continue }

    chain = @chain_around(layer, order)
    causes = chain.map(step => step.bond)
    @bonds[layer] = :caught_between(chain[chain.size - 1].to, chain[0].from, causes)
  }
}

// Returns the fewest links that lead from beneath a caught layer to above it. Each starts at or
// beneath the end of the one before.
fn Joins.chain_around(self, layer: Int, order: Order) -> List<Link> {
  var chains = Deque<List<Link>>(), reached = copy order.all_beneath[layer]
  chains.push_back([])
  loop {
    chain = chains.pop_front() else panic("a cycle can only go up through a bond")
    end = chain.last()?.to else layer
    for next in @links {
      follows = next.from == end or order.all_beneath[end].has(next.from)
      if not follows or not reached.add(next.to) { continue }

      longer = (copy chain) + [next]
      if order.all_beneath[next.to].has(layer) { return longer }
      reached.add_all(order.all_beneath[next.to])
      chains.push_back(longer)
    }
  }
}

// Restates the order, and the blends that are left to the editor, in terms of units.
fn link(
  groups: [List<Int>],
  unit_of: [u32],
  stack: Stack,
  order: Order,
  live: [Effect],
) -> List<Unit> {
  var units = List<Unit>()
  for index, layers in groups {
    beneath =
      Set.of(layers.flat_map(layer => order.direct[layer].map(lower => Int(unit_of[lower]))))
    units.push(Unit { layers, beneath: beneath.keys().filter(other => other != index) })
  }

  for effect in live {
    var backdrop = Set<Int>()
    for upper in effect.start..effect.end {
      for lower in effect.floor..effect.start {
        if stack.acts_on(effect, upper, lower) { backdrop.add(unit_of[lower]) }
      }
    }

    units[unit_of[effect.start]].backdrop.extend(backdrop.keys())
  }

  units
}

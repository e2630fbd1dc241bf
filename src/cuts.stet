// Counts blends that will have to stand apart, without choosing which. That lets the search give up
// on a hopeless guess.
//
// A chain goes up from a unit to one that lies on it, or down from a blend to its backdrop. While
// its blends are fused, it never comes to a lower slot. So a chain that has to end lower than it
// began, or that leads from a unit that's apart back to that unit, has to be cut: one of its blends
// must stand apart. Chains that share no blend need a layer each, and a maximum flow finds many.
part of packing

// Unit u is node u, and node count + u leads to its backdrop. Then come the source and the sink.
// The first edges are, for each unit: to its backdrop's node, from the source, and to the sink.
data Chains { network: read Network, count: Int, capacities: List<u32> }

const endless = u32(1 << 30)

// For each unit that's apart, a count takes about as long as this many arrangements.
const arrangements_per_unit = 50

// A count is only worth making once a failed guess has wasted more than it takes.
fn Packer.is_hopeless(self, roles: [Role], edit budget: Budget, wasted: Int) -> Bool {
  cost = arrangements_per_unit * roles.count(role => role is :apart) * @units.size
  wasted > cost and budget.spend_on_cuts(cost) and not @may_fit(roles)
}

// Returns false only if there's no way to settle the open blends within the limit.
fn Packer.may_fit(self, settled: [Role]) -> Bool {
  roles = List.filled_by(@units.size, unit => {
    is_open = settled[unit] is :fused and not @units[unit].backdrop.is_empty()
    if is_open { Role.undecided } else { settled[unit] }
  })

  apart = units_where(@units.size, unit => roles[unit] is :apart)
  spare = min(@limit, @units.size) - apart.size  // No packing has more layers than units.
  lowest = lowest_slots(@units, roles, highest: 2 * spare) else return false
  headroom = slots_needed_above(@units, roles)
  network = network_of(@units)

  var all_chains = chains_of(network, roles)
  fewest_fused = fused_layer_count(lowest)
  most_fused = spare - all_chains.cut_cycles(@above, apart)

  // With fewer fused layers, units are pressed into lower slots, and so more chains have to be cut.
  for fused in reverse fewest_fused..most_fused + 1 {
    var chains = chains_of(network, roles), cuts = 0
    for slot in 1..2 * fewest_fused by 2 {
      higher = units_where(@units.size, unit => lowest[unit] > slot)
      no_higher = units_where(@units.size, unit => 2 * fused - headroom[unit] <= slot)
      cuts += chains.cut(higher, no_higher)
    }

    if cuts == 0 { return true }
    if fused + cuts <= spare and fused + cuts + chains.cut_cycles(@above, apart) <= spare {
      return true
    }
  }

  false
}

// This is `lowest_slots`, counted down from the top.
fn slots_needed_above(units: [Unit], roles: [Role]) -> List<Int> {
  var needed = List.filled(units.size, 0)
  for at, unit in reverse units {
    needed[at] = roles[at].first_slot_from(needed[at])
    for lower in unit.beneath { needed[lower] = max(needed[lower], needed[at]) }
  }

  needed
}

fn network_of(units: [Unit]) -> Network {
  count = units.size
  var edges = List.filled_by(count, unit => (unit, count + unit))
  for unit in 0..count { edges.push((2 * count, unit)) }
  for unit in 0..count { edges.push((unit, 2 * count + 1)) }
  for at, unit in units {
    for lower in unit.beneath { edges.push((lower, at)) }
    for lower in unit.backdrop { edges.push((count + at, lower)) }
  }

  Network.from_edges(2 * count + 2, edges) else panic("each edge joins two of the nodes")
}

// An open blend can carry one chain. One that's anchored can't be cut, and one that's apart
// already is.
fn chains_of(network: Network, roles: [Role]) -> Chains {
  var capacities = List.filled(network.edge_count, endless)
  for unit, role in roles {
    if role is :undecided { capacities[unit] = 1 }
    if role is :apart { capacities[unit] = 0 }
  }

  Chains { network, count: roles.size, capacities }
}

// Counts chains from the starts to the ends, and uses up their blends.
fn Chains.cut(edit self, starts: [Int], ends: [Int]) -> Int {
  if starts.is_empty() or ends.is_empty() { return 0 }

  @capacities[@count..3 * @count].fill(0)
  for unit in starts { @capacities[@count + unit] = endless }
  for unit in ends { @capacities[2 * @count + unit] = endless }

  flow = @network.max_flow(2 * @count, 2 * @count + 1, @capacities)
  for unit in 0..@count {
    if @capacities[unit] == 1 { @capacities[unit] -= flow.edge_flows[unit] }
  }

  flow.total
}

fn Chains.cut_cycles(edit self, above: Graph, apart: [Int]) -> Int {
  var cuts = 0
  for unit in apart {
    cuts += @cut(above.successors(unit).map(upper => Int(upper)), [unit])
  }

  cuts
}

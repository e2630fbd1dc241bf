// Counts blends that will have to stand apart, without choosing which. That lets the search skip a
// hopeless guess.
//
// A chain goes up from a unit to one that lies on it, or down from a blend to its backdrop. While
// its blends are fused, it never comes to a lower slot. So a chain that has to end lower than it
// began, or that leads from a unit that's apart back to that unit, has to be cut: one of its blends
// must stand apart. Chains that share no blend need a layer each, and a maximum flow finds many.
part of packing

// Numbers the network's nodes and edges. A unit's node has the unit's own number.
data Numbering { unit_count: Int }

// A blend's chains pass through this node, so that one edge carries them all.
fn Numbering.backdrop_node(self, unit: Int) -> Int { @unit_count + unit }
fn Numbering.source(self) -> Int { 2 * @unit_count }
fn Numbering.sink(self) -> Int { @source() + 1 }
fn Numbering.node_count(self) -> Int { @sink() + 1 }

// Each unit has one edge of each kind. Only their capacities ever change, so they come first.
type EdgeKind = to_backdrop | from_source | to_sink

fn Numbering.edge(self, kind: EdgeKind, unit: Int) -> Int { Int(kind) * @unit_count + unit }

// The chains that haven't been counted yet.
data Chains { network: read Network, numbering: Numbering, capacities: List<u32> }

const endless = u32(1 << 30)

// For each unit that's apart, a count takes about as long as this many arrangements.
const arrangements_per_unit = 50

// A count is only worth making once a failed guess has wasted more than it takes.
fn Packer.is_hopeless(self, roles: [Role], edit budget: Budget, wasted: Int) -> Bool {
  cost = arrangements_per_unit * roles.count(role => role is :apart) * @units.size
  wasted > cost and budget.spend_on_cuts(cost) and not @may_fit(roles)
}

// Returns false only if there's no way to settle the open blends within the limit. A blend is open
// while it's neither apart nor anchored.
fn Packer.may_fit(self, roles: [Role]) -> Bool {
  open_blends =
    units_where(@units.size, unit => roles[unit] is :fused and not @units[unit].backdrop.is_empty())
  var kinds = roles.map(role => role.slot_kind())
  for blend in open_blends { kinds[blend] = :either }

  apart = units_where(@units.size, unit => roles[unit] is :apart)
  spare = min(@limit, @units.size) - apart.size  // No packing has more layers than units.
  lowest = lowest_slots(@units, unit => kinds[unit], highest: 2 * spare) else return false
  headroom = slots_needed_above(@units, kinds)
  numbering = Numbering { unit_count: @units.size }
  network = network_of(@units, numbering)

  var all_chains = chains_of(network, numbering, open_blends, apart)
  fewest_fused = fused_layer_count(lowest)
  most_fused = spare - all_chains.cut_cycles(@above, apart)

  // With fewer fused layers, units are pressed into lower slots, and so more chains have to be cut.
  for fused in reverse fewest_fused..most_fused + 1 {
    var chains = chains_of(network, numbering, open_blends, apart), cuts = 0
    for slot in 1..2 * fewest_fused by 2 {
      higher = units_where(@units.size, unit => lowest[unit] > slot)
      no_higher = units_where(@units.size, unit => 2 * fused - headroom[unit] <= slot)
      cuts += chains.cut(higher, no_higher)
    }

    if cuts == 0 { return true }
    if fused + cuts <= spare and fused + cuts + chains.cut_cycles(@above, apart) <= spare {
      return true
    }
  }

  false
}

// This is `lowest_slots`, counted down from the top.
fn slots_needed_above(units: [Unit], kinds: [SlotKind]) -> List<Int> {
  var needed = List.filled(units.size, 0)
  for at, unit in reverse units {
    needed[at] = kinds[at].first_slot_from(needed[at])
    for lower in unit.beneath { needed[lower] = max(needed[lower], needed[at]) }
  }

  needed
}

fn network_of(units: [Unit], numbering: Numbering) -> Network {
  var edges = List.filled(EdgeKind.all.size * units.size, (0, 0))
  for at, unit in units {
    edges[numbering.edge(:to_backdrop, at)] = (at, numbering.backdrop_node(at))
    edges[numbering.edge(:from_source, at)] = (numbering.source(), at)
    edges[numbering.edge(:to_sink, at)] = (at, numbering.sink())
    for lower in unit.beneath { edges.push((lower, at)) }
    for lower in unit.backdrop { edges.push((numbering.backdrop_node(at), lower)) }
  }

  Network.from_edges(numbering.node_count(), edges) else panic("each edge joins two of the nodes")
}

// An open blend can carry one chain. One that's anchored can't be cut, and one that's apart already
// is.
fn chains_of(network: Network, numbering: Numbering, open_blends: [Int], apart: [Int]) -> Chains {
  var capacities = List.filled(network.edge_count, endless)
  for unit in open_blends { capacities[numbering.edge(:to_backdrop, unit)] = 1 }
  for unit in apart { capacities[numbering.edge(:to_backdrop, unit)] = 0 }
  Chains { network, numbering, capacities }
}

// Counts chains from the starts to the ends, and uses up their blends.
fn Chains.cut(edit self, starts: [Int], ends: [Int]) -> Int {
  if starts.is_empty() or ends.is_empty() { return 0 }

  @open_only(:from_source, starts)
  @open_only(:to_sink, ends)
  flow = @network.max_flow(@numbering.source(), @numbering.sink(), @capacities)
  for unit in 0..@numbering.unit_count {
    edge = @numbering.edge(:to_backdrop, unit)
    if @capacities[edge] == 1 { @capacities[edge] -= flow.edge_flows[edge] }
  }

  flow.total
}

// Closes every edge of this kind, but for those of these units.
fn Chains.open_only(edit self, kind: EdgeKind, units: [Int]) {
  first = @numbering.edge(kind, 0)
  @capacities[first..first + @numbering.unit_count].fill(0)
  for unit in units { @capacities[@numbering.edge(kind, unit)] = endless }
}

fn Chains.cut_cycles(edit self, above: Graph, apart: [Int]) -> Int {
  var cuts = 0
  for unit in apart {
    cuts += @cut(above.successors(unit).map(upper => Int(upper)), [unit])
  }

  cuts
}

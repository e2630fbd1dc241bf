// Packs units into few output layers, given the ones that have to stand apart.
//
// Any plan is some units that stand apart, then a fused layer, then more that stand apart, and so
// on. So number those as slots from the bottom: units in an even slot each get their own layer, and
// units in an odd slot share one. Putting every unit in the lowest slot that it can take then uses
// the fewest fused layers.
import graph { Graph, Network }
import ./fusion { Unit }

part blends, counting, cuts

pub type Packing { slots: List<Int>, apart: Int }

// `above` leads from each unit to those that lie on it. `visits` measures the search so far: each
// arrangement that's tried counts as a visit to every unit.
pub type Packer {
  pub readonly units: [Unit],
  above: Graph,
  pub readonly limit: Int,
  pub readonly visits: Int = 0,
}

// The slots that a unit may take. Only a lower bound lets one take either kind.
type SlotKind = own | shared | either

// An anchored unit is fused with all of its backdrop. One that's just fused may or may not be.
type Role = apart | fused | anchored

pub fn Packer.new(units: [Unit], limit: Int) -> Packer {
  beneath = Graph.of(units, (edit edges, unit) => edges.add_all(unit.beneath))
  Packer { units, above: beneath.reversed(), limit }
}

// Returns none only if there's no way to keep these units apart within the limit.
pub fn pack(units: [Unit], apart: [Int], limit: Int) -> Packing? {
  var packer = Packer(units, limit)
  packer.pack(apart)
}

// This is exact too, however long it takes.
pub fn Packer.pack(edit self, apart: [Int]) -> Packing? {
  var budget = Budget { max_visits: Int.max_value() }
  @settle_blends(roles_of(@units, apart), edit budget) catch GaveUp(_) {
    panic("the budget has no end")
  }
}

// However many of the undecided units join those that are apart, the rest need this many layers.
pub fn fewest_fused_layers(units: [Unit], apart: [Int], undecided: [Int]) -> Int {
  var kinds = roles_of(units, apart).map(role => role.slot_kind())
  for unit in undecided { kinds[unit] = :either }
  fused_layer_count(lowest_slots(units, unit => kinds[unit]) else panic("no slot is too high"))
}

pub fn Packing.layer_count(self) -> Int { @apart + fused_layer_count(@slots) }

// Returns the output layers from the bottom, each as the source layers that it's made of.
pub fn Packing.outputs(self, units: [Unit]) -> List<List<Int>> {
  var outputs = List<List<Int>>()
  for slot in 0..=(@slots.max() else 0) {
    var members = List<List<Int>>()
    for at, unit in units {
      if @slots[at] == slot { members.push(unit.layers) }
    }

    if is_shared(slot) { outputs.push(members.join([]).sorted()) } else { outputs.append(members) }
  }

  outputs
}

fn is_shared(slot: Int) -> Bool { slot % 2 == 1 }

fn fused_layer_count(slots: [Int]) -> Int { ((slots.max() else 0) + 1) / 2 }

fn roles_of(units: [Unit], apart: [Int]) -> List<Role> {
  with_role(List.filled(units.size, Role.fused), apart, :apart)
}

fn with_role(take roles: List<Role>, units: [Int], role: Role) -> List<Role> {
  for unit in units { roles[unit] = role }
  roles
}

fn Role.slot_kind(self) -> SlotKind {
  if self is :apart { :own } else { :shared }
}

fn SlotKind.first_slot_from(self, slot: Int) -> Int {
  fits = match self {
    :own => not is_shared(slot)
    :shared => is_shared(slot)
    :either => true
  }

  if fits { slot } else { slot + 1 }
}

// This only follows the roles, so it may leave a blend stranded.
fn Packer.arrange(edit self, roles: [Role]) -> Packing? {
  @visits += @units.size
  apart = roles.count(role => role is :apart)
  slots = try lowest_slots(@units, unit => roles[unit].slot_kind(), @highest_slot(apart))
  anchored = units_where(@units.size, unit => roles[unit] is :anchored)
  @raise(Packing { slots, apart }, roles, anchored)
}

// There's a unit apart between any two fused layers, so only a cycle could ask for a higher one.
fn Packer.highest_slot(self, apart: Int) -> Int { 2 * min(apart + 1, @limit - apart) }

// Brings up the backdrops of the anchored blends among these units, and then all that lies on those
// or that they're anchored to in turn.
fn Packer.raise(self, take packing: Packing, roles: [Role], take unsettled: List<Int>) -> Packing? {
  highest = @highest_slot(packing.apart)
  while unsettled.pop() is some(unit) {
    slot = packing.slots[unit]
    if slot > highest { return none }

    for upper in @above.successors(unit) { packing.bring_up(upper, slot, roles, edit unsettled) }
    if roles[unit] is not :anchored { continue }

    for lower in @units[unit].backdrop { packing.bring_up(lower, slot, roles, edit unsettled) }
  }

  packing
}

// If the unit is lower than this slot, moves it to the first that it can take from there.
inline fn Packing.bring_up(edit self, unit: Int, slot: Int, roles: [Role], edit moved: List<Int>) {
  if @slots[unit] >= slot { return }

  @slots[unit] = roles[unit].slot_kind().first_slot_from(slot)
  moved.push(unit)
}

fn units_where(count: Int, is_wanted: fn(Int) -> Bool) -> List<Int> {
  var found = List<Int>()
  for unit in 0..count {
    if is_wanted(unit) { found.push(unit) }
  }

  found
}

// This anchors no blend.
fn lowest_slots(
  units: [Unit],
  kind_of: fn(Int) -> SlotKind,
  highest: Int = Int.max_value(),
) -> List<Int>? {
  var slots = List.filled(units.size, 0)
  for at, unit in units {
    var slot = 0
    for lower in unit.beneath { slot = max(slot, slots[lower]) }
    slots[at] = kind_of(at).first_slot_from(slot)
    if slots[at] > highest { return none }
  }

  slots
}

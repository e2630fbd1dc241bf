// Packs units into few output layers, given the ones that have to stand apart.
//
// Any plan is some units that stand apart, then a fused layer, then more that stand apart, and so
// on. So number those as slots from the bottom: units in an even slot each get their own layer, and
// units in an odd slot share one. Putting every unit in the lowest slot that it can take then uses
// the fewest fused layers.
import graph { Graph, Network }
import ./fusion { Unit }

part cuts

pub type Packing { slots: List<Int>, apart: Int }

// `above` leads from each unit to those that lie on it. `visits` measures the search so far: each
// arrangement that's tried counts as a visit to every unit.
pub type Packer {
  pub readonly units: [Unit],
  above: Graph,
  pub readonly limit: Int,
  pub readonly visits: Int = 0,
  cut_visits: Int = 0,  // Counting cuts is kept apart, so that it never shortens a search.

  // Past this many, it makes no second try, or counts no more cuts. Only `fewest_layers` sets it.
  effort: Int = Int.max_value(),
  is_cut_short: Bool = false,
}

pub type LayerCount = exactly(Int) | at_least(Int)

type Role = apart | fused | fused_with_backdrop | undecided

pub fn Packer.new(units: [Unit], limit: Int) -> Packer {
  beneath = Graph.of(units, (edit edges, unit) => edges.add_all(unit.beneath))
  Packer { units, above: beneath.reversed(), limit }
}

// Returns none only if there's no way to keep these units apart within the limit.
pub fn pack(units: [Unit], apart: [Int], limit: Int) -> Packing? {
  var packer = Packer(units, limit)
  packer.pack(apart)
}

pub fn Packer.pack(edit self, apart: [Int]) -> Packing? { @settle_blends(roles_of(@units, apart)) }

// These units have to need more layers than `too_few`. `effort` counts visits, and not time, so
// that a design always gets the same answer.
pub fn fewest_layers(units: [Unit], apart: [Int], too_few: Int, effort: Int) -> LayerCount {
  var packer = Packer { ..Packer(units, limit: too_few), effort }
  for limit in max(apart.size, too_few + 1)..units.size {
    packer.limit = limit
    if packer.pack(apart) is not none { return :exactly(limit) }
    if packer.is_cut_short { return :at_least(limit) }
  }

  :exactly(units.size)
}

// However many of the undecided units join those that are apart, the rest need this many layers.
pub fn fewest_fused_layers(units: [Unit], apart: [Int], undecided: [Int]) -> Int {
  var roles = roles_of(units, apart)
  for unit in undecided { roles[unit] = :undecided }
  fused_layer_count(lowest_slots(units, roles) else panic("no slot is too high"))
}

pub fn Packing.layer_count(self) -> Int { @apart + fused_layer_count(@slots) }

// Returns the output layers from the bottom, each as the source layers that it's made of.
pub fn Packing.outputs(self, units: [Unit]) -> List<List<Int>> {
  var outputs = List<List<Int>>()
  for slot in 0..=(@slots.max() else 0) {
    var members = List<List<Int>>()
    for at, unit in units {
      if @slots[at] == slot { members.push(unit.layers) }
    }

    if is_shared(slot) { outputs.push(members.join([]).sorted()) } else { outputs.append(members) }
  }

  outputs
}

fn is_shared(slot: Int) -> Bool { slot % 2 == 1 }

fn fused_layer_count(slots: [Int]) -> Int { ((slots.max() else 0) + 1) / 2 }

fn roles_of(units: [Unit], apart: [Int]) -> List<Role> {
  var roles = List.filled(units.size, Role.fused)
  for unit in apart { roles[unit] = :apart }
  roles
}

fn Role.first_slot_from(self, slot: Int) -> Int {
  fits = match self {
    :apart => not is_shared(slot)
    :fused | :fused_with_backdrop => is_shared(slot)
    :undecided => true
  }

  if fits { slot } else { slot + 1 }
}

// A unit whose blend the editor applies has to stand apart, or else be fused with all its backdrop.
// Trying both ways for each would take exponential time, so that's the last resort.
fn Packer.settle_blends(edit self, take roles: List<Role>) -> Packing? {
  for at, unit in @units {
    if unit.backdrop.any(lower => roles[lower] is :apart) {
      if roles[at] is :fused_with_backdrop { return none }
      roles[at] = :apart
    }
  }

  loose = try @arrange(roles)
  stranded = find_stranded(@units, loose.slots)
  if stranded.is_empty() { return loose }

  if @tie(loose, tied_up_to(roles, roles.size - 1), stranded) is some(packing) { return packing }

  forced = stranded.filter(
    unit => @tie(loose, with_role(copy roles, unit, :fused_with_backdrop), [unit]) is none
  )
  if not forced.is_empty() {
    for unit in forced { roles[unit] = :apart }
    return @settle_blends(roles)
  }

  guessed = @first_at_odds(loose, roles, stranded)
  before = @visits
  if @settle_blends(with_role(copy roles, guessed, :fused_with_backdrop)) is some(packing) {
    return packing
  }

  if @visits > @effort {
    @is_cut_short = true
    return none
  }

  // This only skips a try that would fail, so the packing that's found is the same.
  roles[guessed] = :apart
  if @is_hopeless(roles, wasted: @visits - before) { return none }

  @settle_blends(roles)
}

// Returns the first blend that can't be fused with its backdrop if all those before it are. There
// has to be one. Guessing at a harmless blend would double the work and settle nothing.
fn Packer.first_at_odds(edit self, loose: Packing, roles: [Role], stranded: [Int]) -> Int {
  List
    .filled_by(roles.size, unit => unit)
    .partition_point(last => @tie(loose, tied_up_to(roles, last), stranded) is not none)
}

fn tied_up_to(roles: [Role], last: Int) -> List<Role> {
  List.filled_by(roles.size, unit => {
    if unit <= last and roles[unit] is :fused { Role.fused_with_backdrop } else { roles[unit] }
  })
}

fn with_role(take roles: List<Role>, unit: Int, role: Role) -> List<Role> {
  roles[unit] = role
  roles
}

// This only follows the roles, so it may leave a blend stranded.
fn Packer.arrange(edit self, roles: [Role]) -> Packing? {
  @visits += @units.size
  apart = roles.count(role => role is :apart)
  slots = try lowest_slots(@units, roles, @highest_slot(apart))
  tied = units_where(@units.size, unit => roles[unit] is :fused_with_backdrop)
  @raise(Packing { slots, apart }, roles, tied)
}

// This is a quick `arrange`, for roles that only tie more blends than `loose` did.
fn Packer.tie(edit self, loose: Packing, roles: [Role], stranded: [Int]) -> Packing? {
  @visits += @units.size
  @raise(loose, roles, stranded)
}

// There's a unit apart between any two fused layers, so only a cycle could ask for a higher one.
fn Packer.highest_slot(self, apart: Int) -> Int { 2 * min(apart + 1, @limit - apart) }

// Brings up the backdrops of the tied blends among these units, and then all that lies on those or
// is tied to them in turn.
fn Packer.raise(self, take packing: Packing, roles: [Role], take unsettled: List<Int>) -> Packing? {
  edit slots = packing.slots
  highest = @highest_slot(packing.apart)
  while unsettled.pop() is some(unit) {
    slot = slots[unit]
    if slot > highest { return none }

    for upper in @above.successors(unit) {
      if slots[upper] >= slot { continue }

      slots[upper] = roles[upper].first_slot_from(slot)
      unsettled.push(upper)
    }

    if roles[unit] is not :fused_with_backdrop { continue }

    for lower in @units[unit].backdrop {
      if slots[lower] >= slot { continue }

      slots[lower] = roles[lower].first_slot_from(slot)
      unsettled.push(lower)
    }
  }

  packing
}

fn units_where(count: Int, is_wanted: fn(Int) -> Bool) -> List<Int> {
  var found = List<Int>()
  for unit in 0..count {
    if is_wanted(unit) { found.push(unit) }
  }

  found
}

// Returns the units that are fused without all of their backdrops.
fn find_stranded(units: [Unit], slots: [Int]) -> List<Int> {
  units_where(units.size, at => {
    is_shared(slots[at]) and units[at].backdrop.any(lower => slots[lower] != slots[at])
  })
}

// This ties no blend to its backdrop.
fn lowest_slots(units: [Unit], roles: [Role], highest: Int = Int.max_value()) -> List<Int>? {
  var slots = List.filled(units.size, 0)
  for at, unit in units {
    var slot = 0
    for lower in unit.beneath { slot = max(slot, slots[lower]) }
    slots[at] = roles[at].first_slot_from(slot)
    if slots[at] > highest { return none }
  }

  slots
}

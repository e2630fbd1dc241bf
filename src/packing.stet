// Packs units into few output layers, given the ones that have to stand apart.
//
// Any plan is some units that stand apart, then a fused layer, then more that stand apart, and so
// on. So number those as slots from the bottom: units in an even slot each get their own layer, and
// units in an odd slot share one. Putting every unit in the lowest slot that it can take then uses
// the fewest fused layers.
import ./fusion { Unit }

pub type Packing { slots: List<Int>, pub readonly layer_count: Int }

type Role = apart | fused | fused_with_backdrop | undecided

// Returns none only if there's no way to keep these units apart within the limit.
pub fn pack(units: [Unit], apart: [Int], limit: Int) -> Packing? {
  var roles = roles_of(units, apart)
  settle_blends(units, edit roles, limit)
}

pub fn fewest_layers(units: [Unit], apart: [Int]) -> Int {
  for limit in apart.size..units.size {
    if pack(units, apart, limit) is not none { return limit }
  }

  units.size
}

// However many of the undecided units join those that are apart, the rest need this many layers.
pub fn fewest_fused_layers(units: [Unit], apart: [Int], undecided: [Int]) -> Int {
  var roles = roles_of(units, apart)
  for unit in undecided { roles[unit] = :undecided }
  fused_layer_count(lowest_slots(units, roles) else panic("only a backdrop can make a cycle"))
}

// Returns the output layers from the bottom, each as the source layers that it's made of.
pub fn Packing.outputs(self, units: [Unit]) -> List<List<Int>> {
  var outputs = List<List<Int>>()
  for slot in 0..=(@slots.max() else 0) {
    var members = List<List<Int>>()
    for at, unit in units {
      if @slots[at] == slot { members.push(unit.layers) }
    }

    if is_shared(slot) { outputs.push(members.join([]).sorted()) } else { outputs.append(members) }
  }

  outputs
}

fn is_shared(slot: Int) -> Bool { slot % 2 == 1 }

fn fused_layer_count(slots: [Int]) -> Int { ((slots.max() else 0) + 1) / 2 }

fn roles_of(units: [Unit], apart: [Int]) -> List<Role> {
  var roles = List.filled(units.size, Role.fused)
  for unit in apart { roles[unit] = :apart }
  roles
}

fn Role.can_take(self, slot: Int) -> Bool {
  match self {
    :apart => not is_shared(slot)
    :fused | :fused_with_backdrop => is_shared(slot)
    :undecided => true
  }
}

// A unit whose blend the editor applies has to stand apart, or else be fused with all its backdrop.
// That usually holds by itself, so the two ways are only tried for a unit where it doesn't.
fn settle_blends(units: [Unit], edit roles: List<Role>, limit: Int) -> Packing? {
  slots = try lowest_slots(units, roles)
  layer_count = roles.count(role => role is :apart) + fused_layer_count(slots)
  if layer_count > limit { return none }

  stranded = find_stranded(units, slots) else return Packing { slots, layer_count }
  for role in [Role.fused_with_backdrop, Role.apart] {
    roles[stranded] = role
    if settle_blends(units, edit roles, limit) is some(packing) { return packing }
  }

  roles[stranded] = :fused
  none
}

fn find_stranded(units: [Unit], slots: [Int]) -> Int? {
  for at, unit in units {
    if is_shared(slots[at]) and unit.backdrop.any(lower => slots[lower] != slots[at]) { return at }
  }

  none
}

// Returns none if a unit that's apart is caught between a blend and its backdrop.
fn lowest_slots(units: [Unit], roles: [Role]) -> List<Int>? {
  // Only a cycle can push a unit past this, since each even slot beneath it has a unit that's
  // apart.
  highest = 2 * roles.count(role => role is :apart) + 1
  var slots = List.filled(units.size, 0), is_settled = false
  while not is_settled {
    is_settled = true
    for at, unit in units {
      var slot = slots[at]
      for lower in unit.beneath { slot = max(slot, slots[lower]) }
      if not roles[at].can_take(slot) { slot += 1 }
      if slot > highest { return none }

      slots[at] = slot
      if roles[at] is not :fused_with_backdrop { continue }

      for lower in unit.backdrop {
        if roles[lower] is :apart { return none }
        if slots[lower] < slot {
          slots[lower] = slot
          is_settled = false
        }
      }
    }
  }

  slots
}

// Finds the limit that would do, for a refusal to name. The refusal is certain by then, so this is
// the one search for a packing that may give up.
part of packing

pub type LayerCount = exactly(Int) | at_least(Int)

// This counts visits, and not time, so that a design always gets the same answer. Counts of cuts
// get as many again, apart from the packer's own, so that making one never shortens a search.
type Budget { max_visits: Int, spent_on_cuts: Int = 0 }

// The budget ran out before it was known whether the units fit.
data GaveUp {}

// These units have to need more layers than `too_few`.
pub fn fewest_layers(units: [Unit], apart: [Int], too_few: Int, max_visits: Int) -> LayerCount {
  var packer = Packer(units, limit: too_few), budget = Budget { max_visits }
  for limit in max(apart.size, too_few + 1)..units.size {
    packer.limit = limit
    packed = packer.settle_blends(roles_of(units, apart), edit budget) catch GaveUp(_) {
      return :at_least(limit)
    }

    if packed is not none { return :exactly(limit) }
  }

  :exactly(units.size)
}

fn Budget.give_up_if_spent(self, visits: Int) {
  if visits > @max_visits { fail GaveUp {} }
}

// Returns false, and spends nothing, if the allowance for cuts is used up.
fn Budget.spend_on_cuts(edit self, visits: Int) -> Bool {
  if @spent_on_cuts > @max_visits { return false }

  @spent_on_cuts += visits
  true
}

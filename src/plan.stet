// Fits a design to an editor, or says why it can't be done.
import ./editor { Editor }
import ./fusion { Bond, Fusion, Unit }
import ./guarantees
import ./lifting
import ./packing { LayerCount, Packer, Packing }
import ./selection { Candidate }
import ./stack { Stack }

const default_tie_effort = 100_000_000  // This is a search of a second or two.

// A refusal gets a few seconds to find the limit that would do.
const max_counting_visits = 400_000_000

// Only `fit` can make one of these.
pub type Plan {
  pub readonly outputs: List<List<Int>>,  // Each output layer's source layers, from the bottom.
  pub readonly bonds: List<Bond?>,
  pub readonly is_best: Bool,
}

pub type Refusal =
  | never_editable(layers: List<Int>, bonds: List<Bond?>)
  | over_limit(layers_needed: LayerCount)

pub fn fit(
  stack: Stack,
  editor: Editor,
  tie_effort: Int = default_tie_effort,
  is_text_first: Bool = false,
) -> Plan {
  claim if succeeds { guarantees.all_hold(stack, editor, result.outputs) }

  forced = fusion.fuse(stack, editor)
  units = forced.units
  required = fit_required(stack, editor, forced)
  choice =
    selection.choose(units, required, find_candidates(stack, units), editor.max_layers, tie_effort)
  var outputs = use_spare_layers(units, choice.apart, editor.max_layers).outputs(units)
  if is_text_first { outputs = lifting.lift_text(stack, outputs) }
  if not guarantees.are_kept(stack, editor, outputs) { panic("the plan breaks a guarantee") }

  Plan { outputs, bonds: forced.bonds, is_best: choice.is_best }
}

// Fails with the refusal that `fit` would give. This is much quicker, since it doesn't choose what
// else to keep.
pub fn check_fit(stack: Stack, editor: Editor) {
  _ = fit_required(stack, editor, fusion.fuse(stack, editor))
}

// Whether `fit` would succeed. This is quicker still, since it doesn't count the layers for a
// refusal.
pub fn can_fit(stack: Stack, editor: Editor) -> Bool {
  forced = fusion.fuse(stack, editor)
  required = find_required(stack, forced) catch _ { return false }
  packing.pack(forced.units, required, editor.max_layers) is not none
}

// Returns the required layers' units, or fails if they can't all stay editable within the limit.
fn fit_required(stack: Stack, editor: Editor, forced: Fusion) -> List<Int> {
  required = find_required(stack, forced)
  if packing.pack(forced.units, required, editor.max_layers) is none {
    fail Refusal.over_limit(
      packing.fewest_layers(forced.units, required, editor.max_layers, max_counting_visits)
    )
  }

  required
}

// Returns the required layers' units, or fails if no limit would keep them all editable.
fn find_required(stack: Stack, forced: Fusion) -> List<Int> {
  var required = List<Int>(), lost = List<Int>()
  for index, unit in forced.units {
    for layer in unit.layers {
      if not stack.layers[layer].is_required { continue }
      if is_editable_apart(stack, unit) { required.push(index) } else { lost.push(layer) }
    }
  }

  if not lost.is_empty() { fail Refusal.never_editable(lost.sorted(), forced.bonds) }
  required
}

fn find_candidates(stack: Stack, units: [Unit]) -> List<Candidate> {
  var candidates = List<Candidate>()
  for index, unit in units {
    layer = stack.layers[unit.layers[0]]
    if is_editable_apart(stack, unit) and not layer.is_required {
      candidates.push(Candidate { unit: index, priority: layer.priority })
    }
  }

  candidates
}

fn is_editable_apart(stack: Stack, unit: Unit) -> Bool {
  unit.layers is [layer] and stack.layers[layer].can_stay_editable()
}

// What can't be edited can still be moved or hidden, so it's only fused further if it has to be.
fn use_spare_layers(units: [Unit], editable: [Int], limit: Int) -> Packing {
  var packer = Packer(units, limit), apart = copy editable
  for unit in reverse 0..units.size {
    if not apart.has(unit) and packer.pack((copy apart) + [unit]) is not none { apart.push(unit) }
  }

  packer.pack(apart) else panic("only units that fit are kept apart")
}

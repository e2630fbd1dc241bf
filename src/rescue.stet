// Works out what the artist should change so that the wanted layers stay editable.
import ./changes { Change }
import ./design { Design }
import ./editor { Editor }
import ./flattening { flatten }
import ./gentlest
import ./handoff { Handoff }
import ./plan
import ./promises
import ./reasons

pub data Advice { changes: List<Change>, revised: Design }

pub table Misnaming | message: Str {
  group             | "is a group, so name the layers in it"
  hidden            | "is hidden"
  unknown           | "isn't in the design"
}

pub data BadName { id: Text, misnaming: Misnaming }

// No changes work, for these reasons.
pub data Hopeless { reasons: List<Text> }

pub fn advise(source: Design, named: [Text], editor: Editor) -> Advice {
  check_names(source, named)

  var marked = copy source
  design.change_all(edit marked.layers, node => node.required = node.required or named.has(node.id))
  check_alone(marked)

  // Each try copies the design, and content can be large.
  var bare = copy marked
  design.change_all(edit bare.layers, node => node.content = none)

  ladders = changes.ladders(bare.layers)
  check_harshest(changes.revise(bare, ladders.map(changes.harshest)), editor)
  advised = gentlest.find(bare, ladders, editor)
  Advice { revised: changes.revise(marked, advised), changes: advised }
}

// The last word on advice, given the design as it came and the handoff of its revision.
pub fn keeps_wanted(source: Design, named: [Text], made: Handoff) -> Bool {
  claim result == promises.wanted_layers_stay_editable(source, named, made)

  flat = flatten(source)
  for layer in flat.layers {
    if not (layer.is_required or named.has(layer.id)) { continue }
    if not made.editability.any(outcome => outcome.id == layer.id and outcome.state.is_editable) {
      return false
    }
  }

  true
}

fn check_names(source: Design, named: [Text]) {
  flat = flatten(source)
  for id in named {
    if flat.layers.any(layer => layer.id == id) { continue }
    if flat.hidden.has(id) { fail BadName { id, misnaming: :hidden } }

    is_group = source.layers.any(node => node.is_or_holds(id))
    fail BadName { id, misnaming: if is_group { :group } else { :unknown } }
  }
}

// Fails if a wanted layer would be rendered even by itself. The search mustn't meet such a layer:
// if it's clipped to a finish, hiding that would hide it too, and the design would seem to fit.
fn check_alone(marked: Design) {
  lost = flatten(marked).layers.filter(layer => layer.is_required and not layer.can_stay_editable())
  if lost.is_empty() { return }

  fail Hopeless {
    reasons: lost.map(layer => reasons.for_required(layer, reasons.for_rendering(layer))),
  }
}

// Whatever is still in the way after the harshest changes is something that none can remove.
fn check_harshest(harshest: Design, editor: Editor) {
  flat = flatten(harshest)
  plan.check_fit(flat, editor) catch refusal {
    fail Hopeless { reasons: reasons.for_refusal(refusal, flat, editor, blames_opacity: false) }
  }
}

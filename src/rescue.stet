// Works out what the artist should change so that the wanted layers stay editable.
//
// The top of a ladder only takes away: hiding a finish, or resetting a blend or an opacity, spoils
// no plan, whatever else is changed. So if any changes work, the harshest do. Lowering has no such
// order, since a finish can do more harm further down, and so every rung is tried.
import ./changes { Change }
import ./design { Design, Node }
import ./editor { Editor }
import ./fusion { Bond }
import ./handoff { Handoff }
import ./plan
import ./promises
import ./reasons
import ./stack

pub data Advice { changes: List<Change>, revised: Design }

pub table Misnaming | message: Str {
  group             | "is a group, so name the layers in it"
  hidden            | "is hidden"
  unknown           | "isn't in the design"
}

pub data BadName { id: Text, misnaming: Misnaming }

// No changes work, for these reasons.
pub data Hopeless { reasons: List<Text> }

pub fn advise(source: Design, named: [Text], editor: Editor) -> Advice {
  check_names(source, named)

  var marked = copy source
  change_all(edit marked.layers, node => node.required = node.required or named.has(node.id))
  check_alone(marked, editor)
  gentlest = find_gentlest(copy marked, editor)
  Advice { revised: changes.revise(marked, gentlest), changes: gentlest }
}

// The last word on advice, given the design as it came and the handoff of its revision.
pub fn keeps_wanted(source: Design, named: [Text], made: Handoff) -> Bool {
  claim result == promises.wanted_layers_stay_editable(source, named, made)

  flat = stack.flatten(source)
  for layer in flat.layers {
    if not (layer.is_required or named.has(layer.id)) { continue }
    if not made.editability.any(outcome => outcome.id == layer.id and outcome.state.is_editable) {
      return false
    }
  }

  true
}

fn check_names(source: Design, named: [Text]) {
  flat = stack.flatten(source)
  for id in named {
    if flat.layers.any(layer => layer.id == id) { continue }
    if flat.hidden.has(id) { fail BadName { id, misnaming: :hidden } }
    fail BadName { id, misnaming: if has_node(source.layers, id) { :group } else { :unknown } }
  }
}

fn has_node(siblings: [Node], id: Str) -> Bool {
  siblings.any(node => node.id == id or has_node(node.layers, id))
}

fn change_all(edit siblings: List<Node>, change: fn(edit Node)) {
  for edit node in siblings {
    change(edit node)
    change_all(edit node.layers, change)
  }
}

// Fails if a wanted layer would be rendered even by itself. The search mustn't meet such a layer:
// if it's clipped to a finish, hiding that would hide it too, and the design would seem to fit.
fn check_alone(marked: Design, editor: Editor) {
  flat = stack.flatten(marked)
  var lost = List<Int>()
  for position, layer in flat.layers {
    if layer.is_required and not layer.can_stay_editable() { lost.push(position) }
  }

  if lost.is_empty() { return }

  no_bonds: List<Bond?> = List.filled(flat.layers.size, none)
  fail Hopeless { reasons: reasons.for_refusal(:never_editable(lost, no_bonds), flat, editor) }
}

// Settles each ladder in turn, while the later ones are at their harshest. One pass is enough,
// because a rung that fails then fails however those are settled.
fn find_gentlest(take marked: Design, editor: Editor) -> List<Change> {
  // Each try copies the design, and content can be large.
  change_all(edit marked.layers, node => node.content = none)

  ladders = changes.ladders(marked.layers)
  harshest = ladders.map(ladder => ladder[ladder.size - 1])
  check_fit(changes.revise(marked, harshest), editor)

  var settled = List<Change>()
  for at, ladder in ladders {
    later = harshest[at + 1..]
    if works(marked, (copy settled) + later, editor) { continue }

    gentlest =
      ladder.first_where(change => works(marked, (copy settled) + [change] + later, editor))
    settled.push(gentlest else panic("the harshest has already worked"))
  }

  settled
}

fn works(marked: Design, tried: [Change], editor: Editor) -> Bool {
  plan.can_fit(stack.flatten(changes.revise(marked, tried)), editor)
}

// Whatever is still in the way after the harshest changes is something that none can remove.
fn check_fit(harshest: Design, editor: Editor) {
  flat = stack.flatten(harshest)
  if plan.can_fit(flat, editor) { return }

  _ = plan.fit(flat, editor) catch refusal {
    fail Hopeless { reasons: reasons.for_refusal(refusal, flat, editor, blames_opacity: false) }
  }

  panic("a design that can't fit is refused")
}

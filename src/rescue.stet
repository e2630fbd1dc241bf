// Works out what the artist should change so that the wanted layers stay editable.
//
// The harshest changes leave no effect at all, so if any changes work, they do. The top of a ladder
// only takes away, with one exception: hiding the last finish that's clipped to a group lets the
// effects in that group out. Lowering has no such order, since a finish can do more harm further
// down, and so every rung is tried.
import ./changes { Change, Clipping }
import ./design { Design, Node }
import ./editor { Editor }
import ./handoff { Handoff }
import ./plan
import ./promises
import ./reasons
import ./stack

pub data Advice { changes: List<Change>, revised: Design }

pub table Misnaming | message: Str {
  group             | "is a group, so name the layers in it"
  hidden            | "is hidden"
  unknown           | "isn't in the design"
}

pub data BadName { id: Text, misnaming: Misnaming }

// No changes work, for these reasons.
pub data Hopeless { reasons: List<Text> }

pub fn advise(source: Design, named: [Text], editor: Editor) -> Advice {
  check_names(source, named)

  var marked = copy source
  change_all(edit marked.layers, node => node.required = node.required or named.has(node.id))
  check_alone(marked)
  gentlest = find_gentlest(copy marked, editor)
  Advice { revised: changes.revise(marked, gentlest), changes: gentlest }
}

// The last word on advice, given the design as it came and the handoff of its revision.
pub fn keeps_wanted(source: Design, named: [Text], made: Handoff) -> Bool {
  claim result == promises.wanted_layers_stay_editable(source, named, made)

  flat = stack.flatten(source)
  for layer in flat.layers {
    if not (layer.is_required or named.has(layer.id)) { continue }
    if not made.editability.any(outcome => outcome.id == layer.id and outcome.state.is_editable) {
      return false
    }
  }

  true
}

fn check_names(source: Design, named: [Text]) {
  flat = stack.flatten(source)
  for id in named {
    if flat.layers.any(layer => layer.id == id) { continue }
    if flat.hidden.has(id) { fail BadName { id, misnaming: :hidden } }

    is_group = source.layers.any(node => node.is_or_holds(id))
    fail BadName { id, misnaming: if is_group { :group } else { :unknown } }
  }
}

fn change_all(edit siblings: List<Node>, change: fn(edit Node)) {
  for edit node in siblings {
    change(edit node)
    change_all(edit node.layers, change)
  }
}

// Fails if a wanted layer would be rendered even by itself. The search mustn't meet such a layer:
// if it's clipped to a finish, hiding that would hide it too, and the design would seem to fit.
fn check_alone(marked: Design) {
  lost = stack.flatten(marked).layers
    .filter(layer => layer.is_required and not layer.can_stay_editable())
  if lost.is_empty() { return }

  fail Hopeless {
    reasons: lost.map(layer => reasons.for_required(layer, reasons.for_rendering(layer))),
  }
}

data Trial { marked: read Design, editor: read Editor, harshest: [Change] }

// Settles each ladder in turn, on the gentlest rung that the later ones can still make work.
fn find_gentlest(take marked: Design, editor: Editor) -> List<Change> {
  // Each try copies the design, and content can be large.
  change_all(edit marked.layers, node => node.content = none)

  ladders = changes.ladders(marked.layers)
  harshest = ladders.map(ladder => ladder[ladder.size - 1])
  check_harshest(changes.revise(marked, harshest), editor)

  trial = Trial { marked, editor, harshest }
  var settled = List<Change>()
  for at, ladder in ladders {
    later = harshest[at + 1..]
    clippings = changes.clippings_around(marked.layers, ladder[0].id)
    if trial.can_work((copy settled) + later, clippings) { continue }

    gentlest =
      ladder.first_where(change => trial.can_work((copy settled) + [change] + later, clippings))
    settled.push(gentlest else panic("one of them has already worked"))
  }

  settled
}

// Whether the changes work as they are, or if some of these groups keep a finish that isolates
// them.
fn Trial.can_work(self, tried: [Change], clippings: [Clipping]) -> Bool {
  if @works(tried) { return true }

  for at, clipping in clippings {
    if not @works_inside(clipping.group, tried) { continue }

    for finish in clipping.finishes {
      spared = tried.filter(change => change.id != finish)
      if @can_work(spared, clippings[at + 1..]) { return true }
    }
  }

  false
}

// Whether the changes in a group work if it's isolated for free, and all else is at its harshest.
// If not, that saves trying every set of the groups around it.
fn Trial.works_inside(self, group: Node, tried: [Change]) -> Bool {
  @works(
    tried.filter(change => group.is_or_holds(change.id))
      + @harshest.filter(change => not group.is_or_holds(change.id))
      + [Change { id: group.id, remedy: :normal_blend }]
  )
}

fn Trial.works(self, tried: [Change]) -> Bool {
  plan.can_fit(stack.flatten(changes.revise(@marked, tried)), @editor)
}

// Whatever is still in the way after the harshest changes is something that none can remove.
fn check_harshest(harshest: Design, editor: Editor) {
  flat = stack.flatten(harshest)
  plan.check_fit(flat, editor) catch refusal {
    fail Hopeless { reasons: reasons.for_refusal(refusal, flat, editor, blames_opacity: false) }
  }
}

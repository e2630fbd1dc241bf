// The changes that a rescue may advise. The layers that it's for are marked as required by now, so
// the wanted layers are just the visible required ones.
import json
import ./design { Design, Node }

pub type Remedy = lower(beneath: Text) | hide | normal_blend | full_opacity

pub data Change { id: Text, remedy: Remedy }

// The ways to change one thing, from the gentlest to the harshest. At most one of them is made.
pub type Ladder = List<Change> where not it.is_empty()

pub fn harshest(ladder: Ladder) -> Change { ladder[ladder.size - 1] }

pub fn Change.describe(self) -> Text {
  name = quote(@id)
  match @remedy {
    :lower(sibling) => "lower {name} beneath {quote(sibling)}"
    :hide => "hide {name}"
    :normal_blend => "set {name} to normal blend"
    :full_opacity => "set {name} to full opacity"
  }
}

// JSON needn't escape every character that a terminal acts on, but it may.
fn quote(id: Str) -> Text {
  var quoted = ""
  for char in json.quote(id).chars {
    if char.is_unsafe_to_print() and Int(char) <= 0xffff {
      quoted.add("\\u{Int(char).hex(4)}")
    } else {
      quoted.push_char(char)
    }
  }

  quoted
}

// Returns all that may be changed, in the order that the ids stand in the design.
pub fn ladders(siblings: [Node]) -> List<Ladder> {
  var found = List<Ladder>()
  var landings = List<Text>()  // These are the siblings so far that a finish may go beneath.
  for rank, at in visible_positions(siblings) {
    node = siblings[at]
    id = node.id
    if is_finish(node) {
      var ladder = List<Change>()
      if not node.clipped {
        for sibling in reverse landings { ladder.push(Change { id, remedy: :lower(sibling) }) }
      }

      ladder.push(Change { id, remedy: :hide })
      found.push(ladder)
      continue
    }

    if rank > 0 and not node.clipped { landings.push(id) }
    if is_or_holds_wanted(node) {
      if node.blend_mode().mixes() { found.push([Change { id, remedy: :normal_blend }]) }
      if node.kind is :group and node.opacity < 1.0 {
        found.push([Change { id, remedy: :full_opacity }])
      }
    }

    found.append(ladders(node.layers))
  }

  found
}

// Hiding a base hides what's clipped to it too.
fn visible_positions(siblings: [Node]) -> List<Int> {
  var positions = List<Int>(), is_base_visible = false
  for at, node in siblings {
    if not node.clipped { is_base_visible = node.visible }
    if node.visible and is_base_visible { positions.push(at) }
  }

  positions
}

fn is_or_holds_wanted(node: Node) -> Bool {
  node.required or visible_positions(node.layers).any(at => is_or_holds_wanted(node.layers[at]))
}

fn is_finish(node: Node) -> Bool {
  if is_or_holds_wanted(node) { return false }
  if node.kind is :adjustment or node.clipped or node.blend_mode().mixes() { return true }
  node.kind is :group and visible_positions(node.layers).all(at => is_finish(node.layers[at]))
}

// The changes have to come from the design's ladders, and in their order, so that finishes which
// land together keep theirs.
pub fn revise(take source: Design, changes: [Change]) -> Design {
  for change in changes { change.make(edit source.layers) }
  source
}

fn Change.make(self, edit siblings: List<Node>) {
  at = siblings.find_where(node => node.id == @id) else {
    for edit node in siblings { @make(edit node.layers) }
    return
  }

  match @remedy {
    :lower(sibling) => lower(edit siblings, at, sibling)
    :hide => siblings[at].visible = false
    :normal_blend => siblings[at].blend = :normal
    :full_opacity => siblings[at].opacity = 1.0
  }
}

// Moves a base, with all that's clipped to it, to just beneath a lower sibling.
fn lower(edit siblings: List<Node>, base: Int, sibling: Str) {
  landing = siblings.find_where(node => node.id == sibling) else panic("it isn't a sibling")
  end = design.end_of_clipped(siblings, base)
  for offset in 0..end - base {
    moved = siblings.remove(base + offset)
    siblings.insert(landing + offset, moved)
  }
}

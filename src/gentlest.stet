// Searches a rescue's ladders for the gentlest changes that work.
//
// It settles one ladder at a time, on the gentlest rung that the later ladders can still make work.
// Every rung of that ladder is tried, since a finish can do more harm further down. The later
// ladders need far fewer tries:
//
// 1. The top of a ladder only takes an effect away, so it's at least as good as any other rung.
// 2. The one exception is a finish that's clipped to a group which would otherwise pass through.
//    Hiding the last of those lets the group's effects out. One finish isolates the group as well
//    as several do, so it's enough to spare one of them, or none.
// 3. That's only a choice for the groups around the ladder that's being settled. An earlier group's
//    finishes are settled already, and a later group has no effect left to let out.
import ./changes { Change, Ladder }
import ./design { Design, Node }
import ./editor { Editor }
import ./flattening { flatten }
import ./plan

// The change that's made from each ladder, if any. So they're in the order that `revise` needs.
type Picks = List<Change?>

// A group that would pass through, but for these finishes that are clipped to it.
data IsolatedBase { group: Node, finishes: List<Text> }

data Search { marked: read Design, ladders: [Ladder], editor: read Editor }

// The harshest changes have to work. They leave no effect at all, so they do if any changes do.
pub fn find(marked: Design, ladders: [Ladder], editor: Editor) -> List<Change> {
  search = Search { marked, ladders, editor }
  var picks: Picks = ladders.map(ladder => some(changes.harshest(ladder)))
  for at in 0..ladders.size { picks[at] = search.gentlest_pick(picks, at) }
  changes_in(picks)
}

// The picks before this ladder are settled, and those after it are at their harshest.
fn Search.gentlest_pick(self, picks: Picks, at: Int) -> Change? {
  ladder = @ladders[at]
  bases = isolated_bases_around(@marked.layers, ladder[0].id)
  if @can_work(with_pick(picks, at, none), bases) { return none }

  rung = ladder.first_where(change => @can_work(with_pick(copy picks, at, change), bases))
  rung else panic("one of them has already worked")
}

// Whether the picks work as they are, or with one finish spared on each of some of these bases.
fn Search.can_work(self, picks: Picks, bases: [IsolatedBase]) -> Bool {
  if @fits(@revised(picks)) { return true }

  for at, base in bases {
    if not @could_isolation_help(base.group, picks) { continue }

    for finish in base.finishes {
      if @can_work(sparing(finish, picks), bases[at + 1..]) { return true }
    }
  }

  false
}

// This is only a shortcut, which saves trying every set of the groups around this one. It tries the
// best that sparing their finishes could do: the group isolated at no cost, and no effect outside
// it.
fn Search.could_isolation_help(self, group: Node, picks: Picks) -> Bool {
  var best_case = @revised(List.filled_by(picks.size, at => {
    ladder = @ladders[at]
    if group.is_or_holds(ladder[0].id) { picks[at] } else { some(changes.harshest(ladder)) }
  }))

  design.change_all(edit best_case.layers, node => {
    if node.id == group.id { node.blend = :normal }
  })

  @fits(best_case)
}

fn Search.revised(self, picks: Picks) -> Design { changes.revise(@marked, changes_in(picks)) }

fn Search.fits(self, revised: Design) -> Bool { plan.can_fit(flatten(revised), @editor) }

fn changes_in(picks: Picks) -> List<Change> { picks.filter_map(pick => pick) }

fn with_pick(take picks: Picks, at: Int, pick: Change?) -> Picks {
  picks[at] = pick
  picks
}

fn sparing(finish: Str, picks: Picks) -> Picks {
  at = picks.find_where(pick => pick?.id == finish)
    else panic("a later finish is still at its harshest")
  with_pick(picks, at, none)
}

// Returns those whose group is this node, is around it or is its base, from the innermost. Only the
// finishes that come after the node count, since the others are settled.
fn isolated_bases_around(siblings: [Node], id: Str) -> List<IsolatedBase> {
  at = siblings.find_where(node => node.is_or_holds(id)) else return []
  base = siblings[..at + 1].last_where(node => not node.clipped) else panic("it has no base")
  finishes = siblings[at + 1..design.end_of_clipped(siblings, at)]
    .filter(node => node.visible)
    .map(node => node.id)

  var found = isolated_bases_around(base.layers, id)
  if base.blend_mode() is :pass_through and not finishes.is_empty() {
    found.push(IsolatedBase { group: base, finishes })
  }

  found
}

// Compares a rescue with trying changes as the artist would, by the rules in README.md. It shares
// no code with changes.stet, gentlest.stet or rescue.stet, on purpose. Whether changes work is for
// a plain run to say.
import random
import ./changes { Change }
import ./design { Blend, Design, Node }
import ./editor { Editor }
import ./flattening { flatten }
import ./plan
import ./rescue
import ./sketch

data Case { source: Design, named: List<Text>, wanted: List<Text>, target: Editor }

fn shown(siblings: [Node]) -> List<Node> {
  siblings.filter(node => node.visible and base_of(node, siblings).visible)
}

fn base_of(node: Node, siblings: [Node]) -> Node {
  siblings[..position_of(node.id, siblings) + 1].last_where(other => not other.clipped)
    else panic("it has no base")
}

fn position_of(id: Str, siblings: [Node]) -> Int {
  siblings.find_where(node => node.id == id) else panic("it isn't in this list")
}

fn shown_layers(siblings: [Node]) -> List<Node> {
  shown(siblings).flat_map(node => {
    own: List<Node> = [node]
    if node.kind is :group { shown_layers(node.layers) } else { own }
  })
}

fn has_blend(node: Node) -> Bool { (node.blend else :normal) is not :normal | :pass_through }

fn Case.leads_to_wanted(self, node: Node) -> Bool {
  @wanted.has(node.id) or node.layers.any(inner => @leads_to_wanted(inner))
}

fn Case.is_finish(self, node: Node) -> Bool {
  not @leads_to_wanted(node)
    and (node.kind is :adjustment
      or node.clipped
      or has_blend(node)
      or (node.kind is :group and shown(node.layers).all(inner => @is_finish(inner))))
}

// Each list has changes that exclude each other, with the harsher ones first.
fn Case.choices(self, siblings: [Node]) -> List<List<Change>> {
  var choices = List<List<Change>>()
  visible = shown(siblings)
  for at, node in visible {
    id = node.id
    if @is_finish(node) {
      var ways: List<Change> = [Change { id, remedy: :hide }]
      for lower in 1..at {
        if node.clipped or visible[lower].clipped or @is_finish(visible[lower]) { continue }
        ways.push(Change { id, remedy: :lower(visible[lower].id) })
      }

      choices.push(ways)
      continue
    }

    if @leads_to_wanted(node) and has_blend(node) {
      choices.push([Change { id, remedy: :normal_blend }])
    }

    if @leads_to_wanted(node) and node.kind is :group and node.opacity != 1.0 {
      choices.push([Change { id, remedy: :full_opacity }])
    }

    choices.append(@choices(node.layers))
  }

  choices
}

fn Case.revised(self, siblings: [Node], made: [Change]) -> List<Node> {
  // Each node goes with the sibling that its base is lowered beneath, or else with its base.
  ordered = siblings.sorted_by(node => {
    base = base_of(node, siblings)
    match siblings.find_where(other => made.has(Change { id: base.id, remedy: :lower(other.id) })) {
      some(landing) => (landing, 0)
      none => (position_of(base.id, siblings), 1)
    }
  })

  ordered.map(node => {
    remedies = made.filter(change => change.id == node.id).map(change => change.remedy)
    Node {
      ..node,
      visible: node.visible and not remedies.has(:hide),
      blend: if remedies.has(:normal_blend) { some(Blend.normal) } else { node.blend },
      opacity: if remedies.has(:full_opacity) { 1.0 } else { node.opacity },
      required: node.required or @named.has(node.id),
      layers: @revised(node.layers, made),
    }
  })
}

fn Case.works(self, made: [Change]) -> Bool {
  flat = flatten(Design { ..@source, layers: @revised(@source.layers, made) })
  outputs = plan.fit(flat, @target, tie_effort: 0).outputs catch _ { return false }
  @wanted.all(id => outputs.any(output => output is [only] and flat.layers[only].id == id))
}

fn Case.can_work(self, made: [Change], choices: [List<Change>]) -> Bool {
  [ways, ..] = choices else return @works(made)
  @can_work(made, choices[1..]) or ways.any(way => @can_work(made + [way], choices[1..]))
}

fn for_each_case(count: Int, layer_count: Int, check: fn(Case)) {
  for_each_case_of(count, seed => sketch.random_design(seed, layer_count), check)
}

fn for_each_case_of(count: Int, draw: fn(u64) -> Design, check: fn(Case)) {
  for seed in 0..count {
    var rng = random.new(seed)
    source = draw(u64(seed))
    layers = shown_layers(source.layers)
    if layers.is_empty() { continue }

    named = List.filled_by(1 + seed % 2, _ => copy layers[rng.below(layers.size)].id)
    wanted = layers.filter(node => node.required or named.has(node.id)).map(node => node.id)
    blends: List<Blend> = if seed % 3 == 0 { [] } else { [:multiply] }
    check(Case { source, named, wanted, target: Editor { max_layers: 2 + seed % 7, blends } })
  }
}

test "advice is allowed and true, and any gentler change fails" {
  layer_count = each(5, 9, 14)
  var advised = List<Change>()
  for_each_case(3_000, layer_count, case => {
    advice = rescue.advise(case.source, case.named, case.target) catch rescue.Hopeless(_) { return }
    made = advice.changes
    expect case.works(made)
    expect advice.revised
      == Design { ..case.source, layers: case.revised(case.source.layers, made) }

    choices = case.choices(case.source.layers)
    expect made == choices.filter_map(ways => copy try ways.first_where(way => made.has(way)))
    for ways in choices {
      at = ways.find_where(way => made.has(way)) else continue
      others = made.filter(change => change != ways[at])
      expect not case.can_work(others, [copy ways[at + 1..]])
    }

    advised.extend(made)
  })

  expect advised.count(change => change.remedy is :lower(_)) > 50
  expect advised.count(change => change.remedy is :hide) > 50
  expect advised.count(change => change.remedy is :normal_blend) > 50
  expect advised.count(change => change.remedy is :full_opacity) > 5
}

// Up to three groups, each in the next, with a few layers of their own and some clipped to them.
fn nested_design(seed: u64) -> Design {
  var rng = random.new(seed), layers = List<Node>()
  for depth in 0..=1 + rng.below(3) {
    drawn = sketch.random_design(rng.next(), 5, sketch.many_adjustments, clipping_share: 0.0)
    own = shown_layers(drawn.layers).map(node => Node { ..node, id: "{node.id}-{depth}" })
    var outer = copy own.first_items(1 + rng.below(2))
    if depth > 0 {
      outer.push(sketch.group("group-{depth}", layers))
      outer.append(
        own[outer.size - 1..].first_items(rng.below(3)).map(node => sketch.clipped(node))
      )
    }

    layers = outer
  }

  Design { canvas: sketch.tiny_canvas, layers }
}

test "advice is gentlest to the first id and so on, though clipping isolates groups" {
  var advised = 0
  for_each_case_of(3_000, nested_design, case => {
    choices = case.choices(case.source.layers)
    advice = rescue.advise(case.source, case.named, case.target) catch rescue.Hopeless(_) { return }
    expect case.works(advice.changes)

    var settled = List<Change>()
    for index, ways in choices {
      at = ways.find_where(way => advice.changes.has(way)) else continue
      expect not case.can_work(settled, [copy ways[at + 1..]] + choices[index + 1..])
      settled.push(ways[at])
    }

    if not settled.is_empty() { advised += 1 }
  })

  expect advised > 300
}

test "a rescue is refused only if no set of changes works" {
  var refusals = 0
  for_each_case(2_000, 7, case => {
    _ = rescue.advise(case.source, case.named, case.target) catch rescue.Hopeless(hopeless) {
      expect not case.can_work([], case.choices(case.source.layers))
      expect not hopeless.reasons.is_empty()
      refusals += 1
    }
  })

  expect refusals > 200
}

test "the limit that a refusal names is the least that any changes can meet" {
  var refusals = 0
  for_each_case(2_000, 7, case => {
    _ = rescue.advise(case.source, case.named, case.target) catch rescue.Hopeless(hopeless) {
      (_, some(rest)) = hopeless.reasons[0].cut_text(" editable takes ") else return
      needed = rest.cut(' ').0.to_int() else panic("a number comes next")
      for max_layers in needed - 1..=needed {
        other = Case { ..case, target: Editor { ..case.target, max_layers } }
        expect other.can_work([], case.choices(case.source.layers)) == (max_layers == needed)
      }

      refusals += 1
    }
  })

  expect refusals > 50
}

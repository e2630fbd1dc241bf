import ./design { Bounds, Node }
import ./editor { Editor }
import ./flattening { flatten }
import ./judge { Judge }
import ./sketch { blended, clipped, design_of, image, masked, ranked, strip, text }
import ./stages

// The layers are given from the bottom, and the outputs are listed from the top.
fn listed(layers: [Node]) -> Text {
  target = Editor { max_layers: 12, blends: [:multiply] }
  lifted = stages.run(design_of(layers), target, is_text_first: true)
  names =
    lifted.plan.outputs.map(output => output.map(layer => lifted.stack.layers[layer].id).join("+"))
  names.reversed().join(" ")
}

fn title() -> Node { ranked(9, text("title", 10, 30)) }
fn price() -> Node { text("price", 40, 50) }
fn arrow() -> Node { image("arrow", 60, 70) }
fn logo() -> Node { image("logo", 90, 100) }

test "text comes first, and both it and the rest keep their order" {
  expect listed([image("photo"), title(), arrow(), price(), logo()])
    == "price title logo arrow photo"
  expect listed([arrow(), logo(), title(), price()]) == "price title logo arrow"
  expect listed([arrow(), logo()]) == "logo arrow"
  expect listed([]) == ""
}

test "text that's rendered stays where it was" {
  expect listed([masked(title()), logo()]) == "logo title"
  expect listed([title(), clipped(image("gold")), logo()]) == "logo title+gold"
}

test "text stops beneath a layer that overlaps it" {
  sticker = image("sticker", 29, 35)
  expect listed([
    title(),
    arrow(),
    each(sticker, masked(sticker), blended(:multiply, sticker)),
    logo(),
  ]) == "logo sticker title arrow"
}

test "text that's held back holds back only the text that it overlaps" {
  sticker = image("sticker", 25, 35)
  expect listed([price(), title(), sticker]) == "price sticker title"
  expect listed([text("shadow", 5, 15), arrow(), title(), sticker]) == "sticker title shadow arrow"
}

test "text that's held back by the same layer keeps its order" {
  expect listed([title(), arrow(), price(), image("frame")]) == "frame price title arrow"
}

test "text that overlaps only other text comes first" {
  expect listed([text("shadow", 5, 15), arrow(), title(), logo()]) == "title shadow logo arrow"
}

test "text passes a layer that only touches it, or is masked away from it" {
  expect listed([title(), each(image("a", 30, 40), masked(image("a"), strip(30, 40)))]) == "title a"
}

test "text passes a layer that it only meets off the canvas" {
  above = Bounds { x: 0, y: -9, width: 100, height: 9 }
  tall = Node { ..title(), bounds: Bounds { ..above, height: 15 } }
  expect listed([tall, Node { ..logo(), bounds: above }]) == "title logo"
}

test "text passes a render through a gap between its layers" {
  flat = flatten(design_of([title(), image("left", 0, 10), image("right", 30, 40), image("over")]))
  expect lift_text(flat, [[0], [1, 2]]) == [[1, 2], [0]]
  expect lift_text(flat, [[0], [1, 2, 3]]) == [[0], [1, 2, 3]]
}

fn Judge.is_text(self, output: [Int]) -> Bool {
  leaf = @leaves[output[0]]
  output.size == 1 and leaf.node.kind is :text and leaf.is_editable_alone()
}

// A slow model, which deals the outputs from the top. Next is always the highest text that nothing
// left lies over, or else the highest output.
fn deal(rules: Judge, outputs: [List<Int>]) -> List<List<Int>> {
  var left = copy outputs, dealt = List<List<Int>>()
  while not left.is_empty() {
    uppers = left.join([])
    free_text = left.find_last_where(output => {
      rules.is_text(output) and not uppers.any(upper => rules.overlaps.has((upper, output[0])))
    })

    dealt.push(left.remove(free_text else left.size - 1))
  }

  dealt.reversed()
}

test "random designs are listed as the model says, and lose nothing by it" {
  var moved = 0, held_back = 0
  for seed in 0..10_000 {
    source = sketch.random_design(u64(seed), 2 + seed % 11)
    target = Editor { max_layers: 1 + seed % 13, blends: [:multiply, :screen] }
    plain = stages.run(source, target) catch _ { continue }
    lifted = stages.run(source, target, is_text_first: true)
    rules = judge.judge_of(source)
    expect lifted.plan.outputs == deal(rules, plain.plan.outputs)
    expect rules.allows(target, lifted.plan.outputs)

    before = plain.handoff
    after = lifted.handoff
    expect after.renders == before.renders and after.is_best == before.is_best
    expect after.document.layers.sorted_by(layer => layer.id[..])
      == before.document.layers.sorted_by(layer => layer.id[..])
    expect after.editability.sorted_by(outcome => outcome.id[..])
      == before.editability.sorted_by(outcome => outcome.id[..])

    if lifted.plan.outputs != plain.plan.outputs { moved += 1 }
    if not lifted.plan.outputs.map(output => rules.is_text(output)).is_sorted() { held_back += 1 }
  }

  expect moved > 1_000 and held_back > 1_000
}

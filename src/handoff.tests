import ./design { Design, Node }
import ./editor { LayerLimit }
import ./flattening { flatten }
import ./sketch {
  adjustment, blended, clipped, design_of, faded, group, hidden, image, masked, ranked, strip, text,
}
import ./stages

fn handoff_of(layers: [Node], max_layers: LayerLimit = 12, blends: [Blend] = []) -> Handoff {
  stages.run(design_of(layers), Editor { max_layers, blends }).handoff
}

test "a kept layer has its own bounds and content, and its group's opacity" {
  content = json.RawJson.read_json(`{"text":"Hi"}`)
  made = handoff_of([faded(0.5, group("g", [Node { ..text("title", -10, 50), content }]))])
  expect made.renders.is_empty()
  expect made.document.layers == [
    PlainLayer {
      id: "title",
      kind: :text,
      bounds: strip(-10, 50),
      opacity: 0.5,
      blend: :normal,
      content,
    },
  ]
}

test "a render is cropped to what shows, and its layers are reported as lost" {
  made = handoff_of([image("a", -20, 10), hidden(image("b")), ranked(3, text("c", 30, 40))], 1)
  expect made.renders == [Render { id: "render-1", bounds: strip(0, 40), layers: ["a", "c"] }]
  expect made.hidden == ["b"]
  expect made.editability[1] == Outcome {
    id: "c",
    priority: 3,
    output: "render-1",
    state: :fused,
    reason: "there's no room for it in 1 layer",
  }
}

test "a masked layer is rendered even when it's alone" {
  made = handoff_of([masked(image("face")), masked(text("title"))])
  expect made.renders.size == 2
  expect made.editability.map(outcome => outcome.state) == [:mask_applied, :rasterized]
}

test "a blend is only passed on if the editor has it" {
  layers = [blended(:hue, image("sky")), blended(:screen, group("g", [image("a"), image("b")]))]
  expect handoff_of(layers, blends: [:screen]).document.layers.map(layer => layer.blend)
    == [:normal, :screen]
}

test "a render never takes a source layer's id" {
  made = handoff_of([masked(image("face")), text("render-1")])
  expect made.document.layers.map(layer => layer.id) == ["render-1_", "render-1"]
}

test "the largest canvas and bounds don't overflow" {
  most = u32.max_value()
  corner = each(i32.min_value(), i32.max_value())
  huge = Node { ..image("a"), bounds: Bounds { x: corner, y: corner, width: most, height: most } }
  source = Design {
    canvas: Canvas { width: most, height: most },
    layers: [huge, adjustment("curves")],
  }

  expect stages.run(source, Editor { max_layers: Int.max_value() }).handoff.renders[0].bounds
    == Bounds { x: 0, y: 0, width: most, height: most }
}

// Deleting a base takes what's clipped to it along.
fn without_hidden(siblings: [Node]) -> List<Node> {
  var kept = List<Node>(), is_base_visible = true
  for node in siblings {
    if not node.clipped { is_base_visible = node.visible }
    if node.visible and is_base_visible {
      kept.push(Node { ..node, layers: without_hidden(node.layers) })
    }
  }

  kept
}

// Returns the handoff without its list of hidden layers, or the reasons for a refusal.
fn answer_for(source: Design, target: Editor) -> Text {
  made = stages.run(source, target).handoff catch refusal {
    return reasons.for_refusal(refusal, flatten(source), target).join("\n")
  }

  Handoff { ..made, hidden: [] }.to_json()
}

test "hiding anything gives the same answer as deleting it" {
  blends: List<Blend> = each([], [:multiply, :screen])
  for seed in 0..10_000 {
    source =
      sketch.random_design(u64(seed), 2 + seed % 11, sketch.many_adjustments, clipping_share: 0.4)
    target = Editor { max_layers: 1 + seed % 7, blends }
    deleted = Design { ..source, layers: without_hidden(source.layers) }
    expect answer_for(source, target) == answer_for(deleted, target)
  }
}

test "a render isolates a group whose blend would get out once its clipped layer is hidden" {
  words = group("words", [
    blended(:multiply, image("shadow", 0, 40)),
    ranked(9, text("title", 30, 70)),
    image("badge", 60, 100),
  ])
  layers = [image("sky"), words, clipped(image("gold", 80, 100))]
  split = handoff_of(layers, 3).renders
  expect split.map(render => render.layers) == [["sky", "shadow"], ["badge", "gold"]]
  expect split[0].isolate == ["words"] and split[1].isolate is none
  expect handoff_of(layers, each(1, 12)).renders.all(render => render.isolate is none)
}

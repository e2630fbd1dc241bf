// What the artist hands to the creator: the new document, what to render for it, and what was lost.
import json { Json }
import ./area
import ./delivery
import ./design { Blend, Bounds, Canvas, Kind }
import ./editor { Editor }
import ./plan { Plan }
import ./reasons { Reasons }
import ./stack { IsolatedBase, Layer, Stack }

pub data Handoff {
  document: Document,
  renders: List<Render>,
  editability: List<Outcome>,
  hidden: List<Text>,
  is_best: Bool,
}

pub data Document { canvas: Canvas, layers: List<PlainLayer> }

pub data PlainLayer {
  id: Text,
  kind: Kind,
  bounds: Bounds,
  opacity: F64,
  blend: Blend,
  content: json.RawJson?,
}

// The picture for the output layer with this id: the design with only these layers showing, and
// with the normal blend on any groups in `isolate`.
pub data Render { id: Text, bounds: Bounds, layers: List<Text>, isolate: List<Text>? = none }

// What became of a visible source layer, which is now in the layer whose id is `output`.
pub data Outcome { id: Text, priority: Int, output: Text, state: State, reason: Text? }

pub table State | is_editable: Bool {
  editable      | true
  mask_applied  | true
  rasterized    | false
  fused         | false
}

pub Handoff is Json

pub fn prepare(canvas: Canvas, stack: Stack, editor: Editor, plan: Plan) -> Handoff {
  claim delivery.tells(result, stack, editor, plan.outputs)
  claim result.document.canvas == canvas and result.is_best == plan.is_best

  why = Reasons { stack, editor, bonds: plan.bonds }
  var layers = List<PlainLayer>(), renders = List<Render>(), editability = List<Outcome>()
  for place, output in plan.outputs {
    blend = blend_of(output, stack, editor)
    if state_of(output, stack) is :editable {
      layers.push(kept_layer(stack.layers[output[0]], blend))
    } else {
      render = render_of(output, stack, renders)
      layers.push(PlainLayer {
        id: render.id,
        kind: :image,
        bounds: render.bounds,
        opacity: 1.0,
        blend,
        content: none,
      })

      renders.push(render)
    }

    editability.append(outcomes_of(output, layers[place].id, stack, why))
  }

  Handoff {
    document: Document { canvas, layers },
    renders,
    editability,
    hidden: stack.hidden,
    is_best: plan.is_best,
  }
}

pub fn Handoff.to_json(self) -> Text { json.pretty(json.encode(self)) + "\n" }

fn outcomes_of(output: [Int], output_id: Str, stack: Stack, why: Reasons) -> List<Outcome> {
  claim delivery.reports_output(result, output_id, stack, output)

  state = state_of(output, stack)
  var outcomes = List<Outcome>()
  for position in output {
    layer = stack.layers[position]
    reason: Text? = match state {
      :editable => none
      :mask_applied | :rasterized => reasons.for_rendering(layer)
      :fused => why.for_loss(position)
    }

    outcomes.push(Outcome {
      id: layer.id,
      priority: layer.priority,
      output: output_id,
      state,
      reason,
    })
  }

  outcomes
}

fn state_of(output: [Int], stack: Stack) -> State {
  [position] = output else return :fused
  layer = stack.layers[position]
  if not layer.can_stay_editable() {
    :rasterized
  } else if layer.is_masked {
    :mask_applied
  } else {
    :editable
  }
}

fn blend_of(output: [Int], stack: Stack, editor: Editor) -> Blend {
  claim delivery.is_right_blend(result, stack, editor, output)

  for effect in stack.effects {
    if effect.action is :blend(blend) and editor.applies(effect, output) { return blend }
  }

  :normal
}

fn kept_layer(layer: Layer, blend: Blend) -> PlainLayer {
  bounds = layer.bounds else panic("only an adjustment has no bounds")
  PlainLayer {
    id: layer.id,
    kind: layer.kind,
    bounds,
    opacity: layer.opacity,
    blend,
    content: layer.content,
  }
}

fn render_of(output: [Int], stack: Stack, earlier: [Render]) -> Render {
  claim delivery.is_render_of(result, stack, output)
  claim every layer in stack.layers { layer.id != result.id }
  claim every render in earlier { render.id != result.id }

  var id = "render-{earlier.size + 1}"
  while stack.layers.any(layer => layer.id == id) or earlier.any(render => render.id == id) {
    id.add("_")
  }

  hull = area.hull_of(output.map(position => stack.layers[position].area))
  bounds = Bounds {
    x: i32(hull.left),
    y: i32(hull.top),
    width: u32(hull.right - hull.left),
    height: u32(hull.bottom - hull.top),
  }

  leaking =
    stack.isolated_bases.filter(base => would_leak(base, output, stack)).map(base => base.owner)
  Render {
    id,
    bounds,
    layers: output.map(position => stack.layers[position].id),
    isolate: if leaking.is_empty() { none } else { leaking },
  }
}

// A render that hides all that's clipped to a group lets it pass through. That matters if it has
// one of the group's effects, and a layer beneath the group.
fn would_leak(base: IsolatedBase, output: [Int], stack: Stack) -> Bool {
  output.any(layer => layer < base.start)
    and not output.any(layer => base.end <= layer < base.clipped_end)
    and stack.effects.any(effect => {
      effect.action is not :clip
        and effect.floor == base.start
        and output.any(layer => effect.start <= layer < min(effect.end, base.end))
    })
}

// What it means for a handoff to say just what a plan holds, for claims to use. It reads the
// handoff as the creator would, and doesn't use the code that writes one.
import ./design { Blend, Bounds }
import ./editor { Editor }
import ./guarantees { is_editable_alone, is_left_to_editor }
import ./handoff { Handoff, Outcome, PlainLayer, Render }
import ./stack { Layer, Stack }

pub spec fn tells(made: Handoff, stack: Stack, editor: Editor, outputs: [List<Int>]) -> Bool {
  made.hidden == stack.hidden
    and has_outputs(made.document.layers, made.renders, stack, editor, outputs)
    and are_named_apart(made.renders, stack)
    and (every render in made.renders {
      any layer in made.document.layers { layer.id == render.id }
    })
    and reports_each_layer(made.editability, made.document.layers, stack, outputs)
}

pub spec fn has_outputs(
  layers: [PlainLayer],
  renders: [Render],
  stack: Stack,
  editor: Editor,
  outputs: [List<Int>],
) -> Bool {
  layers.size == outputs.size and every place, output in outputs {
    is_output(layers[place], renders, stack, output)
      and is_right_blend(layers[place].blend, stack, editor, output)
  }
}

pub spec fn is_output(layer: PlainLayer, renders: [Render], stack: Stack, output: [Int]) -> Bool {
  (every position in output { 0 <= position < stack.layers.size })
    and if is_untouched(stack, output) {
      is_copy(layer, stack.layers[output[0]])
    } else {
      any render in renders {
        is_picture(layer, render) and is_render_of(render, stack, output)
      }
    }
}

spec fn stays_editable(stack: Stack, output: [Int]) -> Bool {
  output.size == 1 and stack.layers.get(output[0]) is some(layer) and is_editable_alone(layer)
}

spec fn is_untouched(stack: Stack, output: [Int]) -> Bool {
  stays_editable(stack, output) and not stack.layers[output[0]].is_masked
}

spec fn is_copy(layer: PlainLayer, source: Layer) -> Bool {
  layer.id == source.id
    and layer.kind == source.kind
    and source.bounds == some(layer.bounds)
    and identical(layer.opacity, source.opacity)
    and identical(layer.content, source.content)
}

spec fn is_picture(layer: PlainLayer, render: Render) -> Bool {
  layer.id == render.id
    and layer.kind is :image
    and layer.bounds == render.bounds
    and layer.opacity == 1.0
}

// It lists these layers in order, and crops none of them.
pub spec fn is_render_of(render: Render, stack: Stack, output: [Int]) -> Bool {
  render.layers.size == output.size and every at, position in output {
    stack.layers.get(position) is some(source)
      and render.layers[at] == source.id
      and every x: Int, y: Int {
        if source.area.has_pixel(x, y) { render.bounds.area().has_pixel(x, y) }
      }
  }
}

// A blend that was left to the editor is passed on, and no other is.
pub spec fn is_right_blend(blend: Blend, stack: Stack, editor: Editor, output: [Int]) -> Bool {
  (any effect in stack.effects {
    is_left_to_editor(editor, effect, output) and effect.action == :blend(blend)
  })
    or (blend is :normal
      and every effect in stack.effects { not is_left_to_editor(editor, effect, output) })
}

// No render can be taken for another, or for a layer that's kept.
pub spec fn are_named_apart(renders: [Render], stack: Stack) -> Bool {
  every at, render in renders {
    (every layer in stack.layers { layer.id != render.id })
      and every earlier in 0..at { renders[earlier].id != render.id }
  }
}

// There's an outcome for each layer of each output, in the same order.
pub spec fn reports_each_layer(
  outcomes: [Outcome],
  layers: [PlainLayer],
  stack: Stack,
  outputs: [List<Int>],
) -> Bool {
  output = outputs.last() else return outcomes.size == 0
  earlier = outcomes.size - output.size
  earlier >= 0
    and layers.get(outputs.size - 1) is some(layer)
    and reports_output(outcomes[earlier..], layer.id, stack, output)
    and reports_each_layer(
      outcomes[..earlier],
      layers[..outputs.size - 1],
      stack,
      outputs[..outputs.size - 1],
    )
}

pub spec fn reports_output(
  outcomes: [Outcome],
  output_id: Str,
  stack: Stack,
  output: [Int],
) -> Bool {
  outcomes.size == output.size
    and every at, outcome in outcomes { reports(outcome, output_id, stack, output, output[at]) }
}

pub spec fn reports(
  outcome: Outcome,
  output_id: Str,
  stack: Stack,
  output: [Int],
  position: Int,
) -> Bool {
  source = stack.layers.get(position) else return false
  outcome.id == source.id
    and outcome.priority == source.priority
    and outcome.output == output_id
    and (outcome.state is :editable) == is_untouched(stack, output)
    and (outcome.state is :editable | :mask_applied) == stays_editable(stack, output)
    and (outcome.state is :fused) == (output.size != 1)
    and (outcome.reason is none) == (outcome.state is :editable)
}

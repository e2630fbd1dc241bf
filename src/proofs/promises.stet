// Joins what's proved of each stage into the promises.
part of promises

pub proof fn follow(
  source: Design,
  stack: Stack,
  editor: Editor,
  outputs: [List<Int>],
  made: Handoff,
) {
  require source.is_well_formed() and stack.describes(source)
  require guarantees.all_hold(stack, editor, outputs)
    and delivery.tells(made, stack, editor, outputs)
  claim are_kept(source, editor, made)

  ids_differ(source)
  lists_outputs(stack, editor, outputs, made)  // The steps below all start from this.
  mirrors_outputs(stack, outputs, made)
  lists_once(stack, editor, outputs, made)
  lists_in_order(stack, editor, outputs, made)
  keeps_backdrops(source, stack, editor, outputs, made)
  prove no_other_is_listed(stack.layers, stack.hidden, made)
  prove required_layers_stay_editable(stack.layers, made)
}

spec fn have_own_ids(visible: [Layer], hidden: [Text]) -> Bool {
  every position, layer in visible {
    not hidden.has(layer.id) and every other in 0..position { visible[other].id != layer.id }
  }
}

proof fn ids_differ(source: Design) {
  require source.is_well_formed()
  claim have_own_ids(visibility.visible_layers(source), visibility.hidden_ids(source))

  visible = visibility.visible_layers(source)
  prove every layer in visible {
    visible.count(other => other.id == layer.id) + visibility.hidden_ids(source).count_of(layer.id)
      <= 1
  } by {
    visibility.each_is_visible_or_hidden(source, layer.id)
  }
}

spec fn lists(made: Handoff, visible: [Layer], outputs: [List<Int>]) -> Bool {
  made.document.layers.size == outputs.size and every place, output in outputs {
    sources_at(made, place).size == output.size and every at, position in output {
      0 <= position < visible.size and sources_at(made, place)[at] == visible[position].id
    }
  }
}

proof fn lists_outputs(stack: Stack, editor: Editor, outputs: [List<Int>], made: Handoff) {
  require delivery.tells(made, stack, editor, outputs)
  claim lists(made, stack.layers, outputs)
}

// The handoff lists a layer's id just where the plan has its position.
spec fn mirrors(made: Handoff, visible: [Layer], outputs: [List<Int>]) -> Bool {
  every position, layer in visible {
    every place: Int, at: Int {
      is_listed(made, layer.id, place, at)
        == (0 <= place < outputs.size
          and 0 <= at < outputs[place].size
          and outputs[place][at] == position)
    }
  }
}

proof fn mirrors_outputs(stack: Stack, outputs: [List<Int>], made: Handoff) {
  require have_own_ids(stack.layers, stack.hidden) and lists(made, stack.layers, outputs)
  claim mirrors(made, stack.layers, outputs)
}

proof fn outputs_rise(stack: Stack, editor: Editor, outputs: [List<Int>]) {
  require guarantees.all_hold(stack, editor, outputs)
  claim every output in outputs {
    every at in 0..output.size {
      every earlier in 0..at { output[earlier] < output[at] }
    }
  }
}

proof fn lists_once(stack: Stack, editor: Editor, outputs: [List<Int>], made: Handoff) {
  require guarantees.all_hold(stack, editor, outputs) and mirrors(made, stack.layers, outputs)
  claim each_is_listed_once(stack.layers, made)

  outputs_rise(stack, editor, outputs)
}

proof fn lists_in_order(stack: Stack, editor: Editor, outputs: [List<Int>], made: Handoff) {
  require guarantees.all_hold(stack, editor, outputs) and mirrors(made, stack.layers, outputs)
  claim overlaps_keep_their_order(stack.layers, made)

  outputs_rise(stack, editor, outputs)
}

proof fn keeps_backdrops(
  source: Design,
  stack: Stack,
  editor: Editor,
  outputs: [List<Int>],
  made: Handoff,
) {
  require stack.describes(source) and guarantees.all_hold(stack, editor, outputs)
  require lists(made, stack.layers, outputs)
  claim effects_keep_their_backdrops(source, editor, made)

  prove every effect in stack.effects {
    every upper: Int, lower: Int {
      if stack.blends_into(effect, upper, lower) {
        keeps_backdrop(stack, editor, made, effect, upper, lower)
      }
    }
  } by {
    fuses(stack, editor, outputs, made, effect, upper, lower)
  }

  prove every solid in stack.solids { features.is_in_design(:solid(solid), source) }
}

spec fn keeps_backdrop(
  stack: Stack,
  editor: Editor,
  made: Handoff,
  effect: Effect,
  upper: Int,
  lower: Int,
) -> Bool {
  top = stack.layers.get(upper) else return false
  bottom = stack.layers.get(lower) else return false
  are_fused(made, top.id, bottom.id)
    or ((effect.action is :blend(blend) and editor.blends.has(blend))
      and effect.floor == 0
      and is_only_with(made, stack.layers, upper, effect.start, effect.end))
}

proof fn fuses(
  stack: Stack,
  editor: Editor,
  outputs: [List<Int>],
  made: Handoff,
  effect: Effect,
  upper: Int,
  lower: Int,
) {
  require guarantees.all_hold(stack, editor, outputs) and lists(made, stack.layers, outputs)
  require stack.effects.has(effect) and stack.blends_into(effect, upper, lower)
  claim keeps_backdrop(stack, editor, made, effect, upper, lower)

  if outputs.find_where(output => output.has(upper)) is some(place) {
    prove every position in outputs[place] {
      sources_at(made, place).has(stack.layers[position].id)
    }
  }
}

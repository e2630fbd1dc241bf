// The spec's rules, said of the design that's read and the handoff that's written, with nothing of
// the plan in between. main.stet claims them of every handoff that it delivers.
import ./delivery
import ./design { Design }
import ./editor { Editor }
import ./features
import ./guarantees
import ./handoff { Handoff }
import ./stack { Action, Effect, Layer, Stack }
import ./visibility { shows }

part proofs/promises

pub spec fn are_kept(source: Design, editor: Editor, made: Handoff) -> Bool {
  visible = visibility.visible_layers(source)
  made.document.layers.size <= editor.max_layers
    and each_is_listed_once(visible, made)
    and no_other_is_listed(visible, visibility.hidden_ids(source), made)
    and overlaps_keep_their_order(visible, made)
    and effects_keep_their_backdrops(source, editor, made)
    and required_layers_stay_editable(visible, made)
}

// The ids that the document's layer at this place stands for: its render's, or else its own.
spec fn sources_at(made: Handoff, place: Int) -> [Text] {
  layer = made.document.layers.get(place) else return []
  made.renders.first_where(render => render.id == layer.id)?.layers else [layer.id]
}

spec fn is_listed(made: Handoff, id: Text, place: Int, at: Int) -> Bool {
  0 <= at < sources_at(made, place).size and sources_at(made, place)[at] == id
}

spec fn each_is_listed_once(visible: [Layer], made: Handoff) -> Bool {
  every layer in visible {
    (any place: Int, at: Int { is_listed(made, layer.id, place, at) })
      and every place: Int, at: Int, other_place: Int, other_at: Int {
        if is_listed(made, layer.id, place, at)
            and is_listed(made, layer.id, other_place, other_at) {
          place == other_place and at == other_at
        }
      }
  }
}

spec fn no_other_is_listed(visible: [Layer], hidden: [Text], made: Handoff) -> Bool {
  every id: Text, place: Int, at: Int {
    if is_listed(made, id, place, at) {
      not hidden.has(id) and any layer in visible { layer.id == id }
    }
  }
}

spec fn overlaps_keep_their_order(visible: [Layer], made: Handoff) -> Bool {
  every upper: Int, lower: Int, x: Int, y: Int {
    if lower < upper and shows(visible, upper, x, y) and shows(visible, lower, x, y) {
      is_above(made, visible[upper].id, visible[lower].id)
    }
  }
}

spec fn is_above(made: Handoff, upper: Text, lower: Text) -> Bool {
  every place: Int, at: Int, lower_place: Int, lower_at: Int {
    if is_listed(made, upper, place, at) and is_listed(made, lower, lower_place, lower_at) {
      lower_place < place or (lower_place == place and lower_at < at)
    }
  }
}

spec fn effects_keep_their_backdrops(source: Design, editor: Editor, made: Handoff) -> Bool {
  visible = visibility.visible_layers(source)
  every action: Action, floor: Int, start: Int, end: Int, upper: Int, lower: Int, x: Int, y: Int {
    if features.is_in_design(:effect(action, floor, start, end), source)
        and floor <= lower < start <= upper < end
        and ((shows(visible, upper, x, y)
            and shows(visible, lower, x, y)
            and not is_shielded(source, lower, start, x, y))
          or (action is :adjust and visibility.meet_in_clipped_group(visible, upper, lower))) {
      are_fused(made, visible[upper].id, visible[lower].id)
        or ((action is :blend(blend) and editor.blends.has(blend))
          and floor == 0
          and is_only_with(made, visible, upper, start, end))
    }
  }
}

// This layer is in an output whose layers are all in start..end.
spec fn is_only_with(made: Handoff, visible: [Layer], position: Int, start: Int, end: Int) -> Bool {
  visible.get(position) is some(layer) and any place: Int {
    sources_at(made, place).has(layer.id) and every id in sources_at(made, place) {
      any other, member in visible { start <= other < end and member.id == id }
    }
  }
}

// An opaque layer between these two covers the pixel, and any group that fades it holds the upper.
spec fn is_shielded(source: Design, lower: Int, upper: Int, x: Int, y: Int) -> Bool {
  any solid in lower + 1..upper {
    features.is_in_design(:solid(solid), source)
      and shows(visibility.visible_layers(source), solid, x, y)
      and every start: Int, end: Int {
        not (start <= solid < end <= upper and features.is_in_design(:fade(start, end), source))
      }
  }
}

spec fn are_fused(made: Handoff, first: Text, second: Text) -> Bool {
  any place: Int {
    sources_at(made, place).has(first) and sources_at(made, place).has(second)
  }
}

spec fn required_layers_stay_editable(visible: [Layer], made: Handoff) -> Bool {
  every layer in visible {
    not layer.is_required or any place, output in made.document.layers {
      sources_at(made, place) == [layer.id]
        and output.kind == layer.kind
        and guarantees.is_editable_alone(layer)
    }
  }
}

// `source` is the design as it was given to a rescue, and `made` is the handoff of its revision.
pub spec fn wanted_layers_stay_editable(source: Design, named: [Text], made: Handoff) -> Bool {
  every layer in visibility.visible_layers(source) {
    not (layer.is_required or named.has(layer.id)) or any outcome in made.editability {
      outcome.id == layer.id and outcome.state is :editable | :mask_applied
    }
  }
}

// The handoff and a rescue's changes, for a person at a terminal.
import unicode
import ./changes { Change }
import ./handoff { Handoff, Outcome }

pub fn describe(made: Handoff) -> Text {
  kept = made.editability.count(outcome => outcome.state.is_editable)
  sources = made.editability.size.with_noun("visible layer", "visible layers")
  var text = "Fitted {sources} into {made.document.layers.size}, with {kept} still editable.\n"
  if not made.is_best {
    text.add("There were too many ties to try them all. More distinct priorities may keep more.\n")
  }

  text
    + section("Layers, from the top", layer_rows(made))
    + section("Editability lost", loss_rows(made.editability))
}

pub fn list_changes(advised: [Change]) -> Text {
  if advised.is_empty() { return "No changes needed.\n" }
  advised.map(change => "{change.describe()}\n").join("")
}

fn section(title: Str, rows: [List<Text>]) -> Text {
  if rows.is_empty() { "" } else { "\n{title}:\n{unicode.format_table(rows, [])}" }
}

fn layer_rows(made: Handoff) -> List<List<Text>> {
  var rows = List<List<Text>>()
  for layer in reverse made.document.layers {
    var source = match made.renders.first_where(render => render.id == layer.id) {
      some(render) => "render of {render.layers.join(", ")}"
      none => "editable {layer.kind.name}"
    }

    if layer.blend.mixes() { source.add(" ({layer.blend.name})") }
    rows.push([layer.id, source])
  }

  rows
}

// The most important loss comes first.
fn loss_rows(outcomes: [Outcome]) -> List<List<Text>> {
  var rows = List<List<Text>>()
  for outcome in outcomes.sorted_by(other => -other.priority) {
    reason = outcome.reason else continue
    rows.push([
      outcome.id,
      "priority {outcome.priority}",
      "{outcome.state.name.replace("_", " ")}: {reason}",
    ])
  }

  rows
}

// Writes a revised design into the artist's own JSON, so that every field which wasn't changed is
// as they wrote it, and none is added.
import json { RawJson }
import ./design { Design, Node }

type Members = Map<Text, RawJson>

// `source` has to have been read from `exported`, and `revised` to be a revision of it.
pub fn to_json(exported: [u8], source: Design, revised: Design) -> Text {
  {
    var members = json.decode<Members>(exported)
    rewrite_layers(edit members, source.layers, revised.layers)
    json.pretty(json.encode(members)) + "\n"
  } catch _ {
    panic("the design has been read once already")
  }
}

fn rewrite_layers(edit parent: Members, before: [Node], after: [Node]) {
  if before.is_empty() { return }

  written = (parent.get("layers") else panic("its layers were read")).decode<List<Members>>()
  var positions = Map<Text, Int>()
  for at, node in before { positions[node.id] = at }

  parent["layers"] = json.encode_raw(after.map(node => {
    at = positions.get(node.id) else panic("a node stays in its own list")
    rewrite_node(copy written[at], before[at], node)
  }))
}

fn rewrite_node(take members: Members, before: Node, after: Node) -> Members {
  if after.visible != before.visible { members["visible"] = json.encode_raw(after.visible) }
  if after.blend != before.blend { members["blend"] = json.encode_raw(after.blend_mode().name) }
  if after.opacity != before.opacity { members["opacity"] = json.encode_raw(after.opacity) }
  if after.required != before.required { members["required"] = json.encode_raw(after.required) }
  rewrite_layers(edit members, before.layers, after.layers)
  members
}

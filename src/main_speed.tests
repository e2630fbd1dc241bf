// Designs with many blends, which a plain search would take minutes over.
import json
import server/scenarios { CommandResult, run_command }
import ./design { Bounds, Node }
import ./main { with_tool }
import ./sketch { blended, image, ranked, required, text }
import ./thumbnails { placed, thumbnail }

test "a collage of 40 photos and 50 bits of tape is planned at once" with scenarios {
  var layers: List<Node> = [
    placed(image("left"), x: 0, y: 0, width: 100, height: 720),
    ranked(9, placed(text("title"), x: 50, y: 670, width: 1100, height: 50)),
    placed(image("right"), x: 1100, y: 0, width: 100, height: 720),
  ]
  for row in 0..10 {
    for column in 0..4 {
      layers.push(
        placed(
          image("photo{row}-{column}"),
          x: i32(100 + column * 250),
          y: i32(row * 66),
          width: 250,
          height: 66,
        )
      )
    }
  }

  for row in 0..10 {
    for column in 0..5 {
      tape = blended(:multiply, image("tape{row}-{column}"))
      layers.push(
        placed(tape, x: i32(90 + column * 250), y: i32(row * 66 + 10), width: 20, height: 20)
      )
    }
  }

  // The top 11 bits of tape stay editable, and nothing else does.
  ids = layers.map(node => node.id)
  var stdout =
    "Fitted 93 visible layers into 12, with 11 still editable.\n\nLayers, from the top:\n"
  for id in reverse ids[82..] { stdout.add("{id}   editable image (multiply)\n") }
  stdout.add("render-1  render of {ids[..82].join(", ")}\n\nEditability lost:\n")
  for node in layers[..82].sorted_by(other => -other.priority) {
    stdout.add(
      "{node.id.pad_end(8)}  priority {node.priority}  fused: there's no room for it in 12 layers\n"
    )
  }

  with_tool(() => {
    expect run_command("- --blend multiply", input: thumbnail(layers)) == CommandResult { stdout }
  })
}

test "a sheet of 20 cards is refused at once" with scenarios {
  card = [
    placed(image("a"), x: 0, y: 0, width: 100, height: 20),
    placed(image("b"), x: 0, y: 60, width: 100, height: 20),
    placed(required(text("t")), x: 0, y: 10, width: 20, height: 30),
    placed(required(text("u")), x: 80, y: 40, width: 20, height: 30),
    placed(image("c"), x: 0, y: 30, width: 20, height: 20),
    placed(image("d"), x: 80, y: 30, width: 20, height: 20),
    placed(blended(:multiply, image("m")), x: 0, y: 45, width: 20, height: 25),
    placed(blended(:multiply, image("n")), x: 80, y: 10, width: 20, height: 25),
  ]
  var layers = List<Node>()
  for at in 0..20 {
    for node in card {
      box = node.bounds else panic("it was placed")
      bounds = Bounds { ..box, x: box.x + i32(at % 5 * 250), y: box.y + i32(at / 5 * 170) }
      layers.push(Node { ..node, id: "{node.id}{at}", bounds })
    }
  }

  names = layers.filter(node => node.required).map(node => json.quote(node.id)).join(", ")
  with_tool(() => {
    expect run_command("- --blend multiply", input: thumbnail(layers)) == CommandResult {
      exit_code: 1,
      stderr: "layerfit: refused: keeping {names} editable takes 63 layers, and the limit is 12\n",
    }
  })
}

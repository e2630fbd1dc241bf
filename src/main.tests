// These tests run the real main on a simulated machine.
import server/scenarios {
  CommandResult, check_all_or_nothing, check_concurrent, read_file, run_command, write_file,
}
import ./design { Bounds, Node }
import ./sketch {
  adjustment, blended, clipped, faded, group, hidden, image, masked, opaque, ranked, required,
  shape, text,
}
import ./thumbnails {
  arrow, face, logo, on_canvas, photo, placed, plate, price, thumbnail, title, whole, words,
}

const small = """
  \{"canvas": \{"width": 100, "height": 10}, "layers": [
    \{"id": "sky", "kind": "image", "priority": 1, "bounds": \{"x": 0, "y": 0, "width": 100, "height": 10}},
    \{"id": "title", "kind": "text", "required": true, "content": \{"text": "Hi, [you]"},
     "bounds": \{"x": 0, "y": 0, "width": 50, "height": 10}},
    \{"id": "glow", "kind": "image", "blend": "soft_light", "bounds": \{"x": 50, "y": 0, "width": 9, "height": 9}},
    \{"id": "draft", "kind": "adjustment", "visible": false}
  ]}
  """

const small_summary = """
  Fitted 3 visible layers into 2, with 1 still editable.

  Layers, from the top:
  title     editable text
  render-1  render of sky, glow

  Editability lost:
  sky   priority 1  fused: "glow" blends into "sky" by soft_light, which the editor lacks
  glow  priority 0  fused: "glow" blends into "sky" by soft_light, which the editor lacks

  """

const small_handoff: [u8] = embed "../test/small-handoff.json"
const text_first_handoff: [u8] = embed "../test/text-first-handoff.json"
const isolate_handoff: [u8] = embed "../test/isolate-handoff.json"
const graded: Str = embed "../examples/graded.json"
const volcano: [u8] = embed "../examples/volcano.json"

fn with_tool(scene: fn()) {
  scenarios.run(main, autostart: false, files: [("in", small)], scene)
}

test "the summary is printed, and the handoff is saved or printed if it's asked for"
    with scenarios {
  with_tool(() => {
    expect run_command("-", input: small) == CommandResult { stdout: small_summary }
    expect run_command("in --out out") == CommandResult { stdout: small_summary }

    saved = read_file("out") else ""
    expect json.normalize(saved) == json.normalize(small_handoff)
    expect run_command("in --out -") == CommandResult { stdout: saved }
  })
}

test "a blend that the editor has is left to it" with scenarios {
  with_tool(() => {
    expect run_command("in --blend soft_light").stdout
      .contains("glow   editable image (soft_light)")
  })
}

test "a refusal gives the reason, and leaves the last handoff alone" with scenarios {
  with_tool(() => {
    write_file("out", "earlier")
    expect run_command("in -n 1 --out out") == CommandResult {
      exit_code: 1,
      stderr: "layerfit: refused: keeping \"title\" editable takes 2 layers, and the limit is 1\n",
    }

    expect read_file("out") == "earlier"
  })
}

fn rejection(message: Str) -> CommandResult {
  CommandResult { exit_code: 2, stderr: "layerfit: {message}\n" }
}

test "bad input exits with 2, and lost output with 3" with scenarios {
  with_tool(() => {
    expect run_command("x") == rejection(`"x": no such file or folder`)
    expect run_command("in --out ./in") == rejection("--out would overwrite the design")
    expect run_command("-", input: small.replace("glow", "sky"))
      == rejection(`invalid design: "sky" has the same id as another`)
    expect run_command("-", input: `{"canvas":3}`)
      == rejection(`invalid design: "canvas": must be an object`)
    expect run_command("-", input: small.replace("blend", "blnd")) == rejection(
      `invalid design: "layers[2]": line 5: blnd isn't allowed here. Did you mean blend?`
    )
    expect run_command("in -n 0") == rejection("--max-layers must be at least 1 (see --help)")
    expect run_command("in --out missing/out") == CommandResult {
      exit_code: 3,
      stderr: "layerfit: can't write the output: \"missing/out\": no such file or folder\n",
    }
  })
}

test "a design that's piped in isn't overwritten" with scenarios {
  with_tool(() => {
    expect run_command("- --out in", input: small) == rejection("--out would overwrite the design")
    expect read_file("in") == small
  })
}

test "an id can't send commands to the terminal" with scenarios {
  with_tool(() => {
    result = run_command("-", input: small.replace("glow", `\u001b[2J`))
    expect result.exit_code == 0 and not result.stdout.has(27)
  })
}

test "whatever fails, the handoff is the old one or the new one" with scenarios {
  with_tool(() => {
    write_file("out", "earlier")
    check_all_or_nothing("in --out out")
  })
}

test "two runs at once act as if one ran after the other" with scenarios {
  with_tool(() => check_concurrent("in --out out", "in --blend soft_light --out out"))
}

test "a damaged design is fitted, rescued, refused or rejected" (position: u16, new_byte: u8?)
    with scenarios {
  var input = copy volcano
  index = Int(position) % input.size
  if new_byte is some(byte) { input[index] = byte } else { input.truncate(index) }
  with_tool(() => {
    expect run_command("- -n 6", input).exit_code <= 2
    expect run_command("- --rescue banner --revised -", input).exit_code <= 2
  })
}

const graded_changes = "lower \"grade\" beneath \"words\"\nlower \"vignette\" beneath \"words\"\n"

const graded_summary = """
  Fitted 7 visible layers into 4, with 3 still editable.

  Layers, from the top:
  logo      editable image
  title     editable text
  plate     editable shape
  render-1  render of photo, face, grade, vignette

  Editability lost:
  face      priority 9  fused: "grade" adjusts "face"
  photo     priority 3  fused: "grade" adjusts "photo"
  grade     priority 0  fused: "grade" adjusts "face"
  vignette  priority 0  fused: "vignette" blends into "grade" by multiply, which the editor lacks

  """

test "a rescue prints its changes, and then the revised design's summary" with scenarios {
  with_tool(() => {
    expect run_command("- --rescue title", input: graded)
      == CommandResult { stdout: "{graded_changes}\n{graded_summary}" }
  })
}

test "a rescue lists its changes in the order of the design" with scenarios {
  face_under_words = placed(face(), x: 700, y: 90, width: 580, height: 630)
  input = thumbnail([
    photo(),
    group("person", [face_under_words, adjustment("curves")]),
    faded(0.95, group("words", [plate(), title(), clipped(whole("gold"))])),
    group("look", [adjustment("grade"), blended(:overlay, whole("grain"))]),
  ])
  stdout = """
    hide "curves"
    set "words" to full opacity
    hide "gold"
    lower "look" beneath "person"

    Fitted 6 visible layers into 4, with 3 still editable.

    Layers, from the top:
    title     editable text
    plate     editable shape
    face      editable image
    render-1  render of photo, grade, grain

    Editability lost:
    photo  priority 3  fused: "grade" adjusts "photo"
    grade  priority 0  fused: "grade" adjusts "photo"
    grain  priority 0  fused: "grain" blends into "grade" by overlay, which the editor lacks

    """
  with_tool(() => {
    expect run_command("- --rescue title --rescue face", input) == CommandResult { stdout }
  })
}

test "a rescue mends a design that's refused, and keeps a blend that the editor has"
    with scenarios {
  input = thumbnail([
    photo(),
    blended(:multiply, ranked(6, placed(text("stamp"), x: 100, y: 400, width: 300, height: 200))),
    blended(:overlay, required(title())),
    blended(:screen, placed(image("glow"), x: 600, y: 100, width: 400, height: 300)),
  ])
  stdout = """
    set "title" to normal blend
    lower "glow" beneath "title"

    Fitted 4 visible layers into 3, with 2 still editable.

    Layers, from the top:
    title     editable text
    stamp     editable text (multiply)
    render-1  render of photo, glow

    Editability lost:
    photo  priority 3  fused: "glow" blends into "photo" by screen, which the editor lacks
    glow   priority 0  fused: "glow" blends into "photo" by screen, which the editor lacks

    """
  with_tool(() => {
    expect run_command("- --blend multiply", input).exit_code == 1
    expect run_command("- --rescue stamp --blend multiply", input) == CommandResult { stdout }
  })
}

test "a rescue may need no changes, and naming a layer twice is harmless" with scenarios {
  input = thumbnail([
    photo(),
    title(),
    blended(:screen, placed(image("glow"), x: 900, y: 300, width: 200, height: 200)),
  ])
  stdout = """
    No changes needed.

    Fitted 3 visible layers into 2, with 1 still editable.

    Layers, from the top:
    title     editable text
    render-1  render of photo, glow

    Editability lost:
    photo  priority 3  fused: "glow" blends into "photo" by screen, which the editor lacks
    glow   priority 0  fused: "glow" blends into "photo" by screen, which the editor lacks

    """
  with_tool(() => {
    expect run_command("- --rescue title --rescue title", input) == CommandResult { stdout }
  })
}

test "a rescue is refused if no changes meet the limit" with scenarios {
  sticker = ranked(1, placed(image("sticker"), x: 700, y: 100, width: 200, height: 200))
  input = thumbnail([photo(), title(), sticker, adjustment("grade")])
  with_tool(() => {
    expect run_command("- --rescue title --max-layers 2", input) == CommandResult {
      exit_code: 1,
      stderr: "layerfit: refused: keeping \"title\" editable takes 3 layers, and the limit is 2\n",
    }
  })
}

test "a rescue is only for visible layers, and writes no handoff" with scenarios {
  with_tool(() => {
    expect run_command("- --rescue words", input: graded)
      == rejection(`--rescue "words" is a group, so name the layers in it`)
    expect run_command("in --rescue title --rescue draft")
      == rejection(`--rescue "draft" is hidden`)
    expect run_command("in --rescue x") == rejection(`--rescue "x" isn't in the design`)
    expect run_command("in --rescue title --out {each("out", "-")}") == rejection(
      "--out can't go with --rescue, since a handoff has to match the artwork: make the changes first (see --help)"
    )
    expect read_file("out") is none
  })
}

test "an id in a change can't send commands to the terminal" with scenarios {
  with_tool(() => {
    input = small.replace("glow", `\u001b[2J\u009b\u202e`)
    expect run_command("- --rescue sky", input).stdout.lines()[0] == `hide "\u001b[2J\u009b\u202e"`
  })
}

test "the revised design is saved or printed, and a plain run of it is as promised" with scenarios {
  with_tool(() => {
    write_file("design", graded)
    expect run_command("design --rescue title --revised revised")
      == CommandResult { stdout: "{graded_changes}\n{graded_summary}" }
    expect run_command("revised") == CommandResult { stdout: graded_summary }
    expect run_command("design --rescue title --revised -")
      == CommandResult { stdout: read_file("revised") else "" }
    expect read_file("design") == graded
  })
}

test "--revised needs --rescue, and never overwrites the design" with scenarios {
  with_tool(() => {
    expect run_command("in --revised out") == rejection("--revised needs --rescue (see --help)")
    expect run_command("{each("in", "-")} --rescue sky --revised ./in", input: small)
      == rejection("--revised would overwrite the design")
    expect read_file("in") == small and read_file("out") is none
  })
}

test "a rescue that's refused saves nothing, and one that can't be saved prints nothing"
    with scenarios {
  with_tool(() => {
    write_file("out", "earlier")
    expect run_command("in --rescue sky -n 1 --revised out").exit_code == 1
    expect read_file("out") == "earlier"

    lost = run_command("in --rescue sky --revised missing/out")
    expect lost.exit_code == 3 and lost.stdout == ""
  })
}

test "whatever fails, the revised design is the old one or the new one" with scenarios {
  with_tool(() => {
    write_file("out", "earlier")
    check_all_or_nothing("in --rescue sky --revised out")
  })
}

test "two rescues at once act as if one ran after the other" with scenarios {
  with_tool(
    () => check_concurrent("in --rescue sky --revised out", "in --rescue title --revised out")
  )
}

test "text is listed first only with --text-first" with scenarios {
  input = thumbnail([photo(), title(), arrow(), price(), logo()])
  plain = """
    Fitted 5 visible layers into 5, with 5 still editable.

    Layers, from the top:
    logo   editable image
    price  editable text
    arrow  editable shape
    title  editable text
    photo  editable image

    """
  lifted = """
    Fitted 5 visible layers into 5, with 5 still editable.

    Layers, from the top:
    price  editable text
    title  editable text
    logo   editable image
    arrow  editable shape
    photo  editable image

    """
  with_tool(() => {
    expect run_command("-", input) == CommandResult { stdout: plain }
    expect run_command("- --text-first", input) == CommandResult { stdout: lifted }
    expect run_command("--help").stdout.contains("--text-first")
  })
}

test "text comes first from any group" with scenarios {
  offer = group("offer", [
    ranked(1, placed(shape("tag"), x: 30, y: 250, width: 340, height: 120)),
    ranked(8, price()),
  ])
  input = thumbnail([photo(), words(), face(), offer, arrow(), logo()])
  stdout = """
    Fitted 8 visible layers into 6, with 5 still editable.

    Layers, from the top:
    price     editable text
    title     editable text
    logo      editable image
    arrow     editable shape
    face      editable image
    render-1  render of photo, plate, tag

    Editability lost:
    photo  priority 3  fused: there's no room for it in 6 layers
    plate  priority 2  fused: there's no room for it in 6 layers
    tag    priority 1  fused: there's no room for it in 6 layers

    """
  with_tool(() => {
    expect run_command("- --text-first -n 6", input) == CommandResult { stdout }
  })
}

test "text that went into a render doesn't come first" with scenarios {
  gold = clipped(placed(image("gold"), x: 50, y: 260, width: 300, height: 100))
  ghost = masked(ranked(7, placed(text("ghost"), x: 50, y: 600, width: 300, height: 80)))
  input = thumbnail([photo(), title(), price(), gold, ghost, logo()])
  stdout = """
    Fitted 6 visible layers into 5, with 3 still editable.

    Layers, from the top:
    title     editable text
    logo      editable image
    render-2  render of ghost
    render-1  render of price, gold
    photo     editable image

    Editability lost:
    ghost  priority 7  rasterized: the editor has no masks
    price  priority 1  fused: "gold" is clipped onto "price"
    gold   priority 0  fused: "gold" is clipped onto "price"

    """
  with_tool(() => {
    expect run_command("- --text-first", input) == CommandResult { stdout }
  })
}

test "the handoff's document and editability have the text first" with scenarios {
  input = thumbnail([photo(), faded(0.5, group("words", [title()])), logo()])
  stdout = json.pretty(text_first_handoff.utf8_lossy()) + "\n"
  with_tool(() => {
    expect run_command("- --text-first --out -", input) == CommandResult { stdout }
  })
}

test "with no editable text, --text-first changes nothing" with scenarios {
  input = thumbnail([photo(), hidden(title()), face(), logo()])
  stdout = """
    Fitted 3 visible layers into 3, with 3 still editable.

    Layers, from the top:
    logo   editable image
    face   editable image
    photo  editable image

    """
  with_tool(() => {
    expect run_command("- --text-first", input) == CommandResult { stdout }
  })
}

test "--text-first doesn't change a refusal" with scenarios {
  input = thumbnail([photo(), required(title()), logo()])
  with_tool(() => {
    expect run_command("- -n 1 {each("", "--text-first")}", input) == CommandResult {
      exit_code: 1,
      stderr: "layerfit: refused: keeping \"title\" editable takes 2 layers, and the limit is 1\n",
    }
  })
}

test "--text-first changes a rescue's summary, but not its advice or revision" with scenarios {
  input = thumbnail([photo(), face(), words(), logo(), adjustment("grade")])
  stdout = """
    lower "grade" beneath "words"

    Fitted 6 visible layers into 4, with 3 still editable.

    Layers, from the top:
    title     editable text
    logo      editable image
    plate     editable shape
    render-1  render of photo, face, grade

    Editability lost:
    face   priority 9  fused: "grade" adjusts "face"
    photo  priority 3  fused: "grade" adjusts "photo"
    grade  priority 0  fused: "grade" adjusts "face"

    """
  with_tool(() => {
    expect run_command("- --text-first --rescue title", input) == CommandResult { stdout }
    expect run_command("- --text-first --rescue title --revised -", input)
      == run_command("- --rescue title --revised -", input)
  })
}

fn square(node: Node, x: i32 = 10) -> Node { placed(node, x, y: 10, width: 20, height: 20) }
fn background(width: u32) -> Node { opaque(placed(image("bg"), x: 0, y: 0, width, height: 40)) }

fn blur() -> Node {
  placed(adjustment("blur"), x: 0, y: 0, width: 40, height: 40)
}

test "a plate is rendered with the opaque photo whose edge a blur softens" with scenarios {
  inset = group("inset", [square(shape("plate")), opaque(square(image("photo"))), blur()])
  stdout = """
    Fitted 4 visible layers into 2, with 1 still editable.

    Layers, from the top:
    render-1  render of plate, photo, blur
    bg        editable image

    Editability lost:
    plate  priority 0  fused: "blur" adjusts "plate"
    photo  priority 0  fused: "blur" adjusts "photo"
    blur   priority 0  fused: "blur" adjusts "photo"

    """
  input = on_canvas(40, 40, [background(40), blended(:normal, inset)])
  with_tool(() => { expect run_command("-", input) == CommandResult { stdout } })
}

test "a tint blends into the background at a photo's soft edge" with scenarios {
  inset = blended(:normal, group("inset", [opaque(square(image("photo"))), blur()]))
  stdout = """
    Fitted 4 visible layers into 1, with 0 still editable.

    Layers, from the top:
    render-1  render of bg, photo, blur, tint

    Editability lost:
    bg     priority 0  fused: "tint" blends into "bg" by multiply, which the editor lacks
    photo  priority 0  fused: "blur" adjusts "photo"
    blur   priority 0  fused: "blur" adjusts "photo"
    tint   priority 0  fused: "tint" blends into "blur" by multiply, which the editor lacks

    """
  input = on_canvas(40, 40, [background(40), inset, blended(:multiply, square(image("tint")))])
  with_tool(() => { expect run_command("-", input) == CommandResult { stdout } })
}

test "one pixel past a photo's edge softens it, but not if that's off the canvas" with scenarios {
  left = group("left", [
    square(shape("plate1"), 0),
    opaque(square(image("photo1"), 0)),
    placed(adjustment("curves1"), x: -5, y: 10, width: 25, height: 20),
  ])
  right = group("right", [
    square(shape("plate2"), 60),
    opaque(square(image("photo2"), 60)),
    placed(adjustment("curves2"), x: 60, y: 10, width: 21, height: 20),
  ])
  stdout = """
    Fitted 7 visible layers into 4, with 2 still editable.

    Layers, from the top:
    render-2  render of plate2, photo2, curves2
    render-1  render of photo1, curves1
    plate1    editable shape
    bg        editable image

    Editability lost:
    photo1   priority 0  fused: "curves1" adjusts "photo1"
    curves1  priority 0  fused: "curves1" adjusts "photo1"
    plate2   priority 0  fused: "curves2" adjusts "plate2"
    photo2   priority 0  fused: "curves2" adjusts "photo2"
    curves2  priority 0  fused: "curves2" adjusts "photo2"

    """
  input = on_canvas(100, 40, [background(100), blended(:normal, left), blended(:normal, right)])
  with_tool(() => { expect run_command("-", input) == CommandResult { stdout } })
}

test "a light beside a face is rendered with the blur that spreads it onto the face"
    with scenarios {
  rim = clipped(group("rim", [placed(shape("light"), x: 20, y: 0, width: 10, height: 40), blur()]))
  stdout = """
    Fitted 3 visible layers into 1, with 0 still editable.

    Layers, from the top:
    render-1  render of face, light, blur

    Editability lost:
    face   priority 0  fused: "rim" is clipped onto "face"
    light  priority 0  fused: "blur" adjusts "light"
    blur   priority 0  fused: "blur" adjusts "light"

    """
  input = on_canvas(40, 40, [placed(image("face"), x: 0, y: 0, width: 20, height: 40), rim])
  with_tool(() => { expect run_command("-", input) == CommandResult { stdout } })
}

fn shadowed_title(gold: Node) -> Text {
  shadow = blended(:multiply, placed(shape("shadow"), x: 40, y: 40, width: 620, height: 180))
  lettering = group("words", [
    shadow,
    ranked(9, placed(text("title"), x: 50, y: 50, width: 600, height: 160)),
  ])
  thumbnail([opaque(whole("bg")), lettering, clipped(gold)])
}

const shadowed_summary = """
  Fitted 3 visible layers into 2, with 1 still editable.

  Layers, from the top:
  title     editable text
  render-1  render of bg, shadow

  Editability lost:
  bg      priority 0  fused: "shadow" blends into "bg" by multiply, which the editor lacks
  shadow  priority 0  fused: "shadow" blends into "bg" by multiply, which the editor lacks

  """

test "a hidden clipped layer doesn't take a blend away" with scenarios {
  input = shadowed_title(hidden(whole("gold")))
  with_tool(() => {
    expect run_command("-", input) == CommandResult { stdout: shadowed_summary }
    expect run_command("- --blend multiply", input).stdout.contains("editable shape (multiply)")
  })
}

test "a clipped layer that a rescue hides doesn't take a blend away" with scenarios {
  with_tool(() => {
    expect run_command("- --rescue title", input: shadowed_title(whole("gold")))
      == CommandResult { stdout: "hide \"gold\"\n\n{shadowed_summary}" }
  })
}

test "a collage of 40 photos and 50 bits of tape is planned at once" with scenarios {
  var layers: List<Node> = [
    placed(image("left"), x: 0, y: 0, width: 100, height: 720),
    ranked(9, placed(text("title"), x: 50, y: 670, width: 1100, height: 50)),
    placed(image("right"), x: 1100, y: 0, width: 100, height: 720),
  ]
  for row in 0..10 {
    for column in 0..4 {
      layers.push(
        placed(
          image("photo{row}-{column}"),
          x: i32(100 + column * 250),
          y: i32(row * 66),
          width: 250,
          height: 66,
        )
      )
    }
  }

  for row in 0..10 {
    for column in 0..5 {
      tape = blended(:multiply, image("tape{row}-{column}"))
      layers.push(
        placed(tape, x: i32(90 + column * 250), y: i32(row * 66 + 10), width: 20, height: 20)
      )
    }
  }

  // The top 11 bits of tape stay editable, and nothing else does.
  ids = layers.map(node => node.id)
  var stdout =
    "Fitted 93 visible layers into 12, with 11 still editable.\n\nLayers, from the top:\n"
  for id in reverse ids[82..] { stdout.add("{id}   editable image (multiply)\n") }
  stdout.add("render-1  render of {ids[..82].join(", ")}\n\nEditability lost:\n")
  for node in layers[..82].sorted_by(other => -other.priority) {
    stdout.add(
      "{node.id.pad_end(8)}  priority {node.priority}  fused: there's no room for it in 12 layers\n"
    )
  }

  with_tool(() => {
    expect run_command("- --blend multiply", input: thumbnail(layers)) == CommandResult { stdout }
  })
}

test "a sheet of 20 cards is refused at once" with scenarios {
  card = [
    placed(image("a"), x: 0, y: 0, width: 100, height: 20),
    placed(image("b"), x: 0, y: 60, width: 100, height: 20),
    placed(required(text("t")), x: 0, y: 10, width: 20, height: 30),
    placed(required(text("u")), x: 80, y: 40, width: 20, height: 30),
    placed(image("c"), x: 0, y: 30, width: 20, height: 20),
    placed(image("d"), x: 80, y: 30, width: 20, height: 20),
    placed(blended(:multiply, image("m")), x: 0, y: 45, width: 20, height: 25),
    placed(blended(:multiply, image("n")), x: 80, y: 10, width: 20, height: 25),
  ]
  var layers = List<Node>()
  for at in 0..20 {
    for node in card {
      box = node.bounds else panic("it was placed")
      bounds = Bounds { ..box, x: box.x + i32(at % 5 * 250), y: box.y + i32(at / 5 * 170) }
      layers.push(Node { ..node, id: "{node.id}{at}", bounds })
    }
  }

  names = layers.filter(node => node.required).map(node => json.quote(node.id)).join(", ")
  with_tool(() => {
    expect run_command("- --blend multiply", input: thumbnail(layers)) == CommandResult {
      exit_code: 1,
      stderr: "layerfit: refused: keeping {names} editable takes 63 layers, and the limit is 12\n",
    }
  })
}

test "a render names the group that it has to keep isolated" with scenarios {
  lettering = group("words", [
    blended(:multiply, placed(shape("shadow"), x: 40, y: 40, width: 400, height: 200)),
    ranked(9, placed(text("title"), x: 300, y: 60, width: 500, height: 160)),
    placed(shape("badge"), x: 700, y: 40, width: 300, height: 200),
  ])
  input = thumbnail([
    whole("sky"),
    lettering,
    clipped(placed(image("gold"), x: 900, y: 0, width: 380, height: 720)),
  ])
  stdout = json.pretty(isolate_handoff.utf8_lossy()) + "\n"
  with_tool(() => {
    expect run_command("- -n 3 --out -", input) == CommandResult { stdout }
  })
}

test "text stops beneath the arrow that lies over it, and other text passes both" with scenarios {
  input = thumbnail([
    photo(),
    title(),
    placed(arrow(), x: 700, y: 180, width: 200, height: 140),
    price(),
    logo(),
  ])
  stdout = """
    Fitted 5 visible layers into 5, with 5 still editable.

    Layers, from the top:
    price  editable text
    logo   editable image
    arrow  editable shape
    title  editable text
    photo  editable image

    """
  with_tool(() => {
    expect run_command("- --text-first", input) == CommandResult { stdout }
  })
}

test "a title that's caught between fused layers is lost, and the summary says why" with scenarios {
  input = thumbnail([
    ranked(1, whole("sky")),
    ranked(9, title()),
    ranked(5, placed(face(), x: 700, y: 100, width: 500, height: 620)),
    blended(:hue, placed(shape("tint"), x: 900, y: 300, width: 380, height: 420)),
  ])
  stdout = """
    Fitted 4 visible layers into 1, with 0 still editable.

    Layers, from the top:
    render-1  render of sky, title, face, tint

    Editability lost:
    title  priority 9  fused: it's caught between "sky" and "tint", which are fused: "tint" blends into "sky" by hue, which the editor lacks
    face   priority 5  fused: "tint" blends into "face" by hue, which the editor lacks
    sky    priority 1  fused: "tint" blends into "sky" by hue, which the editor lacks
    tint   priority 0  fused: "tint" blends into "face" by hue, which the editor lacks

    """
  with_tool(() => { expect run_command("-", input) == CommandResult { stdout } })
}

test "a masked image counts as editable, and a faded group fuses only what overlaps"
    with scenarios {
  offer = group("offer", [
    ranked(1, placed(shape("tag"), x: 30, y: 250, width: 340, height: 120)),
    ranked(8, price()),
    placed(text("date"), x: 50, y: 600, width: 300, height: 80),
  ])
  input = thumbnail([whole("photo"), required(masked(face())), faded(0.8, offer)])
  stdout = """
    Fitted 5 visible layers into 4, with 3 still editable.

    Layers, from the top:
    date      editable text
    render-2  render of tag, price
    render-1  render of face
    photo     editable image

    Editability lost:
    face   priority 9  mask applied: the editor has no masks
    price  priority 8  fused: "price" overlaps "tag" under the opacity or mask of "offer"
    tag    priority 1  fused: "price" overlaps "tag" under the opacity or mask of "offer"

    """
  with_tool(() => { expect run_command("-", input) == CommandResult { stdout } })
}

test "a rescue hides a shadow that would get out once the clipped gold is hidden" with scenarios {
  lettering = group("words", [
    blended(:multiply, placed(shape("shadow"), x: 40, y: 100, width: 900, height: 200)),
    required(placed(text("date"), x: 700, y: 150, width: 200, height: 100)),
  ])
  input = thumbnail([
    placed(text("title"), x: 50, y: 50, width: 600, height: 160),
    lettering,
    clipped(whole("gold")),
  ])
  stdout = """
    hide "shadow"
    hide "gold"

    Fitted 2 visible layers into 2, with 2 still editable.

    Layers, from the top:
    date   editable text
    title  editable text

    """
  with_tool(() => {
    expect run_command("- --rescue title", input) == CommandResult { stdout }
  })
}

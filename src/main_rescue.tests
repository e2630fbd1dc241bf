// The command with --rescue and --revised.
import server/scenarios {
  CommandResult, check_all_or_nothing, check_concurrent, read_file, run_command, write_file,
}
import ./main { rejection, small, with_tool }
import ./sketch { adjustment, blended, clipped, faded, group, image, ranked, required, shape, text }
import ./thumbnails { face, photo, placed, plate, thumbnail, title, whole }

const graded: Str = embed "../examples/graded.json"

const graded_changes = "lower \"grade\" beneath \"words\"\nlower \"vignette\" beneath \"words\"\n"

const graded_summary = """
  Fitted 7 visible layers into 4, with 3 still editable.

  Layers, from the top:
  logo      editable image
  title     editable text
  plate     editable shape
  render-1  render of photo, face, grade, vignette

  Editability lost:
  face      priority 9  fused: "grade" adjusts "face"
  photo     priority 3  fused: "grade" adjusts "photo"
  grade     priority 0  fused: "grade" adjusts "face"
  vignette  priority 0  fused: "vignette" blends into "grade" by multiply, which the editor lacks

  """

// The advice

test "a rescue prints its changes, and then the revised design's summary" with scenarios {
  with_tool(() => {
    expect run_command("- --rescue title", input: graded)
      == CommandResult { stdout: "{graded_changes}\n{graded_summary}" }
  })
}

test "a rescue lists its changes in the order of the design" with scenarios {
  face_under_words = placed(face(), x: 700, y: 90, width: 580, height: 630)
  input = thumbnail([
    photo(),
    group("person", [face_under_words, adjustment("curves")]),
    faded(0.95, group("words", [plate(), title(), clipped(whole("gold"))])),
    group("look", [adjustment("grade"), blended(:overlay, whole("grain"))]),
  ])
  stdout = """
    hide "curves"
    set "words" to full opacity
    hide "gold"
    lower "look" beneath "person"

    Fitted 6 visible layers into 4, with 3 still editable.

    Layers, from the top:
    title     editable text
    plate     editable shape
    face      editable image
    render-1  render of photo, grade, grain

    Editability lost:
    photo  priority 3  fused: "grade" adjusts "photo"
    grade  priority 0  fused: "grade" adjusts "photo"
    grain  priority 0  fused: "grain" blends into "grade" by overlay, which the editor lacks

    """
  with_tool(() => {
    expect run_command("- --rescue title --rescue face", input) == CommandResult { stdout }
  })
}

test "a rescue mends a design that's refused, and keeps a blend that the editor has"
    with scenarios {
  input = thumbnail([
    photo(),
    blended(:multiply, ranked(6, placed(text("stamp"), x: 100, y: 400, width: 300, height: 200))),
    blended(:overlay, required(title())),
    blended(:screen, placed(image("glow"), x: 600, y: 100, width: 400, height: 300)),
  ])
  stdout = """
    set "title" to normal blend
    lower "glow" beneath "title"

    Fitted 4 visible layers into 3, with 2 still editable.

    Layers, from the top:
    title     editable text
    stamp     editable text (multiply)
    render-1  render of photo, glow

    Editability lost:
    photo  priority 3  fused: "glow" blends into "photo" by screen, which the editor lacks
    glow   priority 0  fused: "glow" blends into "photo" by screen, which the editor lacks

    """
  with_tool(() => {
    expect run_command("- --blend multiply", input).exit_code == 1
    expect run_command("- --rescue stamp --blend multiply", input) == CommandResult { stdout }
  })
}

test "a rescue may need no changes, and naming a layer twice is harmless" with scenarios {
  input = thumbnail([
    photo(),
    title(),
    blended(:screen, placed(image("glow"), x: 900, y: 300, width: 200, height: 200)),
  ])
  stdout = """
    No changes needed.

    Fitted 3 visible layers into 2, with 1 still editable.

    Layers, from the top:
    title     editable text
    render-1  render of photo, glow

    Editability lost:
    photo  priority 3  fused: "glow" blends into "photo" by screen, which the editor lacks
    glow   priority 0  fused: "glow" blends into "photo" by screen, which the editor lacks

    """
  with_tool(() => {
    expect run_command("- --rescue title --rescue title", input) == CommandResult { stdout }
  })
}

test "a rescue hides a shadow that would get out once the clipped gold is hidden" with scenarios {
  lettering = group("words", [
    blended(:multiply, placed(shape("shadow"), x: 40, y: 100, width: 900, height: 200)),
    required(placed(text("date"), x: 700, y: 150, width: 200, height: 100)),
  ])
  input = thumbnail([
    placed(text("title"), x: 50, y: 50, width: 600, height: 160),
    lettering,
    clipped(whole("gold")),
  ])
  stdout = """
    hide "shadow"
    hide "gold"

    Fitted 2 visible layers into 2, with 2 still editable.

    Layers, from the top:
    date   editable text
    title  editable text

    """
  with_tool(() => {
    expect run_command("- --rescue title", input) == CommandResult { stdout }
  })
}

test "an id in a change can't send commands to the terminal" with scenarios {
  with_tool(() => {
    input = small.replace("glow", `\u001b[2J\u009b\u202e`)
    expect run_command("- --rescue sky", input).stdout.lines()[0] == `hide "\u001b[2J\u009b\u202e"`
  })
}

// Refusals and bad input

test "a rescue is refused if no changes meet the limit" with scenarios {
  sticker = ranked(1, placed(image("sticker"), x: 700, y: 100, width: 200, height: 200))
  input = thumbnail([photo(), title(), sticker, adjustment("grade")])
  with_tool(() => {
    expect run_command("- --rescue title --max-layers 2", input) == CommandResult {
      exit_code: 1,
      stderr: "layerfit: refused: keeping \"title\" editable takes 3 layers, and the limit is 2\n",
    }
  })
}

test "a rescue is only for visible layers, and writes no handoff" with scenarios {
  with_tool(() => {
    expect run_command("- --rescue words", input: graded)
      == rejection(`--rescue "words" is a group, so name the layers in it`)
    expect run_command("in --rescue title --rescue draft")
      == rejection(`--rescue "draft" is hidden`)
    expect run_command("in --rescue x") == rejection(`--rescue "x" isn't in the design`)
    expect run_command("in --rescue title --out {each("out", "-")}") == rejection(
      "--out can't go with --rescue, since a handoff has to match the artwork: make the changes first (see --help)"
    )
    expect read_file("out") is none
  })
}

test "--revised needs --rescue, and never overwrites the design" with scenarios {
  with_tool(() => {
    expect run_command("in --revised out") == rejection("--revised needs --rescue (see --help)")
    expect run_command("{each("in", "-")} --rescue sky --revised ./in", input: small)
      == rejection("--revised would overwrite the design")
    expect read_file("in") == small and read_file("out") is none
  })
}

// Saving the revised design

test "the revised design is saved or printed, and a plain run of it is as promised" with scenarios {
  with_tool(() => {
    write_file("design", graded)
    expect run_command("design --rescue title --revised revised")
      == CommandResult { stdout: "{graded_changes}\n{graded_summary}" }
    expect run_command("revised") == CommandResult { stdout: graded_summary }
    expect run_command("design --rescue title --revised -")
      == CommandResult { stdout: read_file("revised") else "" }
    expect read_file("design") == graded
  })
}

test "a rescue that's refused saves nothing, and one that can't be saved prints nothing"
    with scenarios {
  with_tool(() => {
    write_file("out", "earlier")
    expect run_command("in --rescue sky -n 1 --revised out").exit_code == 1
    expect read_file("out") == "earlier"

    lost = run_command("in --rescue sky --revised missing/out")
    expect lost.exit_code == 3 and lost.stdout == ""
  })
}

test "whatever fails, the revised design is the old one or the new one" with scenarios {
  with_tool(() => {
    write_file("out", "earlier")
    check_all_or_nothing("in --rescue sky --revised out")
  })
}

test "two rescues at once act as if one ran after the other" with scenarios {
  with_tool(
    () => check_concurrent("in --rescue sky --revised out", "in --rescue title --revised out")
  )
}

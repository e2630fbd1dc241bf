// The command with --text-first.
import json
import server/scenarios { CommandResult, run_command }
import ./main { with_tool }
import ./sketch {
  adjustment, clipped, faded, group, hidden, image, masked, ranked, required, shape, text,
}
import ./thumbnails { arrow, face, logo, photo, placed, price, thumbnail, title, words }

const text_first_handoff: [u8] = embed "../test/text-first-handoff.json"

// What moves

test "text is listed first only with --text-first" with scenarios {
  input = thumbnail([photo(), title(), arrow(), price(), logo()])
  plain = """
    Fitted 5 visible layers into 5, with 5 still editable.

    Layers, from the top:
    logo   editable image
    price  editable text
    arrow  editable shape
    title  editable text
    photo  editable image

    """
  lifted = """
    Fitted 5 visible layers into 5, with 5 still editable.

    Layers, from the top:
    price  editable text
    title  editable text
    logo   editable image
    arrow  editable shape
    photo  editable image

    """
  with_tool(() => {
    expect run_command("-", input) == CommandResult { stdout: plain }
    expect run_command("- --text-first", input) == CommandResult { stdout: lifted }
    expect run_command("--help").stdout.contains("--text-first")
  })
}

test "text comes first from any group" with scenarios {
  offer = group("offer", [
    ranked(1, placed(shape("tag"), x: 30, y: 250, width: 340, height: 120)),
    ranked(8, price()),
  ])
  input = thumbnail([photo(), words(), face(), offer, arrow(), logo()])
  stdout = """
    Fitted 8 visible layers into 6, with 5 still editable.

    Layers, from the top:
    price     editable text
    title     editable text
    logo      editable image
    arrow     editable shape
    face      editable image
    render-1  render of photo, plate, tag

    Editability lost:
    photo  priority 3  fused: there's no room for it in 6 layers
    plate  priority 2  fused: there's no room for it in 6 layers
    tag    priority 1  fused: there's no room for it in 6 layers

    """
  with_tool(() => {
    expect run_command("- --text-first -n 6", input) == CommandResult { stdout }
  })
}

test "text stops beneath the arrow that lies over it, and other text passes both" with scenarios {
  input = thumbnail([
    photo(),
    title(),
    placed(arrow(), x: 700, y: 180, width: 200, height: 140),
    price(),
    logo(),
  ])
  stdout = """
    Fitted 5 visible layers into 5, with 5 still editable.

    Layers, from the top:
    price  editable text
    logo   editable image
    arrow  editable shape
    title  editable text
    photo  editable image

    """
  with_tool(() => {
    expect run_command("- --text-first", input) == CommandResult { stdout }
  })
}

test "the handoff's document and editability have the text first" with scenarios {
  input = thumbnail([photo(), faded(0.5, group("words", [title()])), logo()])
  stdout = json.pretty(text_first_handoff.utf8_lossy()) + "\n"
  with_tool(() => {
    expect run_command("- --text-first --out -", input) == CommandResult { stdout }
  })
}

// What doesn't

test "text that went into a render doesn't come first" with scenarios {
  gold = clipped(placed(image("gold"), x: 50, y: 260, width: 300, height: 100))
  ghost = masked(ranked(7, placed(text("ghost"), x: 50, y: 600, width: 300, height: 80)))
  input = thumbnail([photo(), title(), price(), gold, ghost, logo()])
  stdout = """
    Fitted 6 visible layers into 5, with 3 still editable.

    Layers, from the top:
    title     editable text
    logo      editable image
    render-2  render of ghost
    render-1  render of price, gold
    photo     editable image

    Editability lost:
    ghost  priority 7  rasterized: the editor has no masks
    price  priority 1  fused: "gold" is clipped onto "price"
    gold   priority 0  fused: "gold" is clipped onto "price"

    """
  with_tool(() => {
    expect run_command("- --text-first", input) == CommandResult { stdout }
  })
}

test "with no editable text, --text-first changes nothing" with scenarios {
  input = thumbnail([photo(), hidden(title()), face(), logo()])
  stdout = """
    Fitted 3 visible layers into 3, with 3 still editable.

    Layers, from the top:
    logo   editable image
    face   editable image
    photo  editable image

    """
  with_tool(() => {
    expect run_command("- --text-first", input) == CommandResult { stdout }
  })
}

test "--text-first doesn't change a refusal" with scenarios {
  input = thumbnail([photo(), required(title()), logo()])
  with_tool(() => {
    expect run_command("- -n 1 {each("", "--text-first")}", input) == CommandResult {
      exit_code: 1,
      stderr: "layerfit: refused: keeping \"title\" editable takes 2 layers, and the limit is 1\n",
    }
  })
}

test "--text-first changes a rescue's summary, but not its advice or revision" with scenarios {
  input = thumbnail([photo(), face(), words(), logo(), adjustment("grade")])
  stdout = """
    lower "grade" beneath "words"

    Fitted 6 visible layers into 4, with 3 still editable.

    Layers, from the top:
    title     editable text
    logo      editable image
    plate     editable shape
    render-1  render of photo, face, grade

    Editability lost:
    face   priority 9  fused: "grade" adjusts "face"
    photo  priority 3  fused: "grade" adjusts "photo"
    grade  priority 0  fused: "grade" adjusts "face"

    """
  with_tool(() => {
    expect run_command("- --text-first --rescue title", input) == CommandResult { stdout }
    expect run_command("- --text-first --rescue title --revised -", input)
      == run_command("- --rescue title --revised -", input)
  })
}

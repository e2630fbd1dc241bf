// What the command makes of blends, masks, blurs and clipping.
import json
import server/scenarios { CommandResult, run_command }
import ./design { Node }
import ./main { with_tool }
import ./sketch {
  adjustment, blended, clipped, faded, group, hidden, image, masked, opaque, ranked, required,
  shape, text,
}
import ./thumbnails { face, on_canvas, placed, price, thumbnail, title, whole }

const isolate_handoff: [u8] = embed "../test/isolate-handoff.json"

fn square(node: Node, x: i32 = 10) -> Node { placed(node, x, y: 10, width: 20, height: 20) }

fn background(width: u32) -> Node { opaque(placed(image("bg"), x: 0, y: 0, width, height: 40)) }

fn wide_blur() -> Node {
  placed(adjustment("blur"), x: 0, y: 0, width: 40, height: 40)
}

fn shadowed_title(gold: Node) -> Text {
  shadow = blended(:multiply, placed(shape("shadow"), x: 40, y: 40, width: 620, height: 180))
  lettering = group("words", [
    shadow,
    ranked(9, placed(text("title"), x: 50, y: 50, width: 600, height: 160)),
  ])
  thumbnail([opaque(whole("bg")), lettering, clipped(gold)])
}

const shadowed_summary = """
  Fitted 3 visible layers into 2, with 1 still editable.

  Layers, from the top:
  title     editable text
  render-1  render of bg, shadow

  Editability lost:
  bg      priority 0  fused: "shadow" blends into "bg" by multiply, which the editor lacks
  shadow  priority 0  fused: "shadow" blends into "bg" by multiply, which the editor lacks

  """

// Blends, masks and opacity

test "a blend that the editor has is left to it" with scenarios {
  with_tool(() => {
    expect run_command("in --blend soft_light").stdout
      .contains("glow   editable image (soft_light)")
  })
}

test "a title that's caught between fused layers is lost, and the summary says why" with scenarios {
  input = thumbnail([
    ranked(1, whole("sky")),
    ranked(9, title()),
    ranked(5, placed(face(), x: 700, y: 100, width: 500, height: 620)),
    blended(:hue, placed(shape("tint"), x: 900, y: 300, width: 380, height: 420)),
  ])
  stdout = """
    Fitted 4 visible layers into 1, with 0 still editable.

    Layers, from the top:
    render-1  render of sky, title, face, tint

    Editability lost:
    title  priority 9  fused: it's caught between "sky" and "tint", which are fused: "tint" blends into "sky" by hue, which the editor lacks
    face   priority 5  fused: "tint" blends into "face" by hue, which the editor lacks
    sky    priority 1  fused: "tint" blends into "sky" by hue, which the editor lacks
    tint   priority 0  fused: "tint" blends into "face" by hue, which the editor lacks

    """
  with_tool(() => { expect run_command("-", input) == CommandResult { stdout } })
}

test "a masked image counts as editable, and a faded group fuses only what overlaps"
    with scenarios {
  offer = group("offer", [
    ranked(1, placed(shape("tag"), x: 30, y: 250, width: 340, height: 120)),
    ranked(8, price()),
    placed(text("date"), x: 50, y: 600, width: 300, height: 80),
  ])
  input = thumbnail([whole("photo"), required(masked(face())), faded(0.8, offer)])
  stdout = """
    Fitted 5 visible layers into 4, with 3 still editable.

    Layers, from the top:
    date      editable text
    render-2  render of tag, price
    render-1  render of face
    photo     editable image

    Editability lost:
    face   priority 9  mask applied: the editor has no masks
    price  priority 8  fused: "price" overlaps "tag" under the opacity or mask of "offer"
    tag    priority 1  fused: "price" overlaps "tag" under the opacity or mask of "offer"

    """
  with_tool(() => { expect run_command("-", input) == CommandResult { stdout } })
}

// Blurs

test "a plate is rendered with the opaque photo whose edge a blur softens" with scenarios {
  inset = group("inset", [square(shape("plate")), opaque(square(image("photo"))), wide_blur()])
  stdout = """
    Fitted 4 visible layers into 2, with 1 still editable.

    Layers, from the top:
    render-1  render of plate, photo, blur
    bg        editable image

    Editability lost:
    plate  priority 0  fused: "blur" adjusts "plate"
    photo  priority 0  fused: "blur" adjusts "photo"
    blur   priority 0  fused: "blur" adjusts "photo"

    """
  input = on_canvas(40, 40, [background(40), blended(:normal, inset)])
  with_tool(() => { expect run_command("-", input) == CommandResult { stdout } })
}

test "a tint blends into the background at a photo's soft edge" with scenarios {
  inset = blended(:normal, group("inset", [opaque(square(image("photo"))), wide_blur()]))
  stdout = """
    Fitted 4 visible layers into 1, with 0 still editable.

    Layers, from the top:
    render-1  render of bg, photo, blur, tint

    Editability lost:
    bg     priority 0  fused: "tint" blends into "bg" by multiply, which the editor lacks
    photo  priority 0  fused: "blur" adjusts "photo"
    blur   priority 0  fused: "blur" adjusts "photo"
    tint   priority 0  fused: "tint" blends into "blur" by multiply, which the editor lacks

    """
  input = on_canvas(40, 40, [background(40), inset, blended(:multiply, square(image("tint")))])
  with_tool(() => { expect run_command("-", input) == CommandResult { stdout } })
}

test "one pixel past a photo's edge softens it, but not if that's off the canvas" with scenarios {
  left = group("left", [
    square(shape("plate1"), 0),
    opaque(square(image("photo1"), 0)),
    placed(adjustment("curves1"), x: -5, y: 10, width: 25, height: 20),
  ])
  right = group("right", [
    square(shape("plate2"), 60),
    opaque(square(image("photo2"), 60)),
    placed(adjustment("curves2"), x: 60, y: 10, width: 21, height: 20),
  ])
  stdout = """
    Fitted 7 visible layers into 4, with 2 still editable.

    Layers, from the top:
    render-2  render of plate2, photo2, curves2
    render-1  render of photo1, curves1
    plate1    editable shape
    bg        editable image

    Editability lost:
    photo1   priority 0  fused: "curves1" adjusts "photo1"
    curves1  priority 0  fused: "curves1" adjusts "photo1"
    plate2   priority 0  fused: "curves2" adjusts "plate2"
    photo2   priority 0  fused: "curves2" adjusts "photo2"
    curves2  priority 0  fused: "curves2" adjusts "photo2"

    """
  input = on_canvas(100, 40, [background(100), blended(:normal, left), blended(:normal, right)])
  with_tool(() => { expect run_command("-", input) == CommandResult { stdout } })
}

test "a light beside a face is rendered with the blur that spreads it onto the face"
    with scenarios {
  rim = clipped(group("rim", [
    placed(shape("light"), x: 20, y: 0, width: 10, height: 40),
    wide_blur(),
  ]))
  stdout = """
    Fitted 3 visible layers into 1, with 0 still editable.

    Layers, from the top:
    render-1  render of face, light, blur

    Editability lost:
    face   priority 0  fused: "rim" is clipped onto "face"
    light  priority 0  fused: "blur" adjusts "light"
    blur   priority 0  fused: "blur" adjusts "light"

    """
  input = on_canvas(40, 40, [placed(image("face"), x: 0, y: 0, width: 20, height: 40), rim])
  with_tool(() => { expect run_command("-", input) == CommandResult { stdout } })
}

// Groups that clipping isolates

test "a render names the group that it has to keep isolated" with scenarios {
  lettering = group("words", [
    blended(:multiply, placed(shape("shadow"), x: 40, y: 40, width: 400, height: 200)),
    ranked(9, placed(text("title"), x: 300, y: 60, width: 500, height: 160)),
    placed(shape("badge"), x: 700, y: 40, width: 300, height: 200),
  ])
  input = thumbnail([
    whole("sky"),
    lettering,
    clipped(placed(image("gold"), x: 900, y: 0, width: 380, height: 720)),
  ])
  stdout = json.pretty(isolate_handoff.utf8_lossy()) + "\n"
  with_tool(() => {
    expect run_command("- -n 3 --out -", input) == CommandResult { stdout }
  })
}

test "a hidden clipped layer doesn't take a blend away" with scenarios {
  input = shadowed_title(hidden(whole("gold")))
  with_tool(() => {
    expect run_command("-", input) == CommandResult { stdout: shadowed_summary }
    expect run_command("- --blend multiply", input).stdout.contains("editable shape (multiply)")
  })
}

test "a clipped layer that a rescue hides doesn't take a blend away" with scenarios {
  with_tool(() => {
    expect run_command("- --rescue title", input: shadowed_title(whole("gold")))
      == CommandResult { stdout: "hide \"gold\"\n\n{shadowed_summary}" }
  })
}

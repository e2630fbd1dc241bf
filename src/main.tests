// These tests run the real main on a simulated machine. This file has what a plain run reads,
// prints and saves, and each other subject has a file of its own, such as main_rescue.tests.
import server/scenarios {
  CommandResult, check_all_or_nothing, check_concurrent, read_file, run_command, write_file,
}

pub const small = """
  \{"canvas": \{"width": 100, "height": 10}, "layers": [
    \{"id": "sky", "kind": "image", "priority": 1, "bounds": \{"x": 0, "y": 0, "width": 100, "height": 10}},
    \{"id": "title", "kind": "text", "required": true, "content": \{"text": "Hi, [you]"},
     "bounds": \{"x": 0, "y": 0, "width": 50, "height": 10}},
    \{"id": "glow", "kind": "image", "blend": "soft_light", "bounds": \{"x": 50, "y": 0, "width": 9, "height": 9}},
    \{"id": "draft", "kind": "adjustment", "visible": false}
  ]}
  """

const small_summary = """
  Fitted 3 visible layers into 2, with 1 still editable.

  Layers, from the top:
  title     editable text
  render-1  render of sky, glow

  Editability lost:
  sky   priority 1  fused: "glow" blends into "sky" by soft_light, which the editor lacks
  glow  priority 0  fused: "glow" blends into "sky" by soft_light, which the editor lacks

  """

const small_handoff: [u8] = embed "../test/small-handoff.json"
const volcano: [u8] = embed "../examples/volcano.json"

pub fn with_tool(scene: fn()) {
  scenarios.run(main, autostart: false, files: [("in", small)], scene)
}

pub fn rejection(message: Str) -> CommandResult {
  CommandResult { exit_code: 2, stderr: "layerfit: {message}\n" }
}

// What it prints

test "the summary is printed, and the handoff is saved or printed if it's asked for"
    with scenarios {
  with_tool(() => {
    expect run_command("-", input: small) == CommandResult { stdout: small_summary }
    expect run_command("in --out out") == CommandResult { stdout: small_summary }

    saved = read_file("out") else ""
    expect json.normalize(saved) == json.normalize(small_handoff)
    expect run_command("in --out -") == CommandResult { stdout: saved }
  })
}

test "a refusal gives the reason, and leaves the last handoff alone" with scenarios {
  with_tool(() => {
    write_file("out", "earlier")
    expect run_command("in -n 1 --out out") == CommandResult {
      exit_code: 1,
      stderr: "layerfit: refused: keeping \"title\" editable takes 2 layers, and the limit is 1\n",
    }

    expect read_file("out") == "earlier"
  })
}

test "an id can't send commands to the terminal" with scenarios {
  with_tool(() => {
    result = run_command("-", input: small.replace("glow", `\u001b[2J`))
    expect result.exit_code == 0 and not result.stdout.has(27)
  })
}

// Bad input

test "bad input exits with 2, and lost output with 3" with scenarios {
  with_tool(() => {
    expect run_command("x") == rejection(`"x": no such file or folder`)
    expect run_command("in --out ./in") == rejection("--out would overwrite the design")
    expect run_command("-", input: small.replace("glow", "sky"))
      == rejection(`invalid design: "sky" has the same id as another`)
    expect run_command("-", input: `{"canvas":3}`)
      == rejection(`invalid design: "canvas": must be an object`)
    expect run_command("-", input: small.replace("blend", "blnd")) == rejection(
      `invalid design: "layers[2]": line 5: blnd isn't allowed here. Did you mean blend?`
    )
    expect run_command("in -n 0") == rejection("--max-layers must be at least 1 (see --help)")
    expect run_command("in --out missing/out") == CommandResult {
      exit_code: 3,
      stderr: "layerfit: can't write the output: \"missing/out\": no such file or folder\n",
    }
  })
}

test "a damaged design is fitted, rescued, refused or rejected" (position: u16, new_byte: u8?)
    with scenarios {
  var input = copy volcano
  index = Int(position) % input.size
  if new_byte is some(byte) { input[index] = byte } else { input.truncate(index) }
  with_tool(() => {
    expect run_command("- -n 6", input).exit_code <= 2
    expect run_command("- --rescue banner --revised -", input).exit_code <= 2
  })
}

// Saving the handoff

test "a design that's piped in isn't overwritten" with scenarios {
  with_tool(() => {
    expect run_command("- --out in", input: small) == rejection("--out would overwrite the design")
    expect read_file("in") == small
  })
}

test "whatever fails, the handoff is the old one or the new one" with scenarios {
  with_tool(() => {
    write_file("out", "earlier")
    check_all_or_nothing("in --out out")
  })
}

test "two runs at once act as if one ran after the other" with scenarios {
  with_tool(() => check_concurrent("in --out out", "in --blend soft_light --out out"))
}

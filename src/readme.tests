// Runs the examples that README.md shows.
import json { RawJson }
import server/scenarios { read_file, run_command, write_file }
import ./main { with_tool }

const readme: Str = embed "../README.md"
const sunset: Str = embed "../examples/sunset.json"
const graded: Str = embed "../examples/graded.json"

// Whether these lines are a whole block of code there.
fn is_shown(block: Str) -> Bool {
  lines = block.lines().map(line => if line.is_empty() { "" } else { "    {line}" })
  readme.contains("\n\n{lines.join("\n")}\n\n")
}

fn transcript(arguments: Str) -> Text {
  result = run_command(arguments)
  "$ tmp/main {arguments}\n{result.stdout}{result.stderr}"
}

test "the first example runs as shown, from the design to its render" with scenarios {
  expect is_shown(sunset)
  with_tool(() => {
    write_file("examples/sunset.json", sunset)
    write_file("tmp/handoff.json", "earlier")
    expect is_shown(transcript("examples/sunset.json --out tmp/handoff.json"))

    saved = json.decode<Map<Text, RawJson>>(read_file("tmp/handoff.json") else "")
    renders = (saved.get("renders") else panic("a handoff has renders")).decode<List<RawJson>>()
    expect renders.size == 1
    one_line = renders[0].json().words().list().join("").replace(":", ": ").replace(",", ", ")
    expect is_shown(one_line)
  })
}

test "the refusal and the rescue run as shown" with scenarios {
  with_tool(() => {
    write_file("examples/sunset.json", sunset)
    write_file("examples/graded.json", graded)
    expect is_shown(transcript("examples/sunset.json --max-layers 1"))
    expect is_shown(transcript("examples/graded.json --rescue title"))
  })
}

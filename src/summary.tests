import ./editor { Editor }
import ./sketch
import ./stages

test "the summary names each layer that lost anything once, with the most important first" {
  var losses = 0
  for seed in 0..500 {
    source = sketch.random_design(u64(seed), 8)
    made = stages.run(source, Editor { max_layers: 1 + seed % 8 }).handoff catch _ { continue }

    (_, section) = describe(made).cut_text("Editability lost:\n")
    rows = (section else "").lines().map(line => line.words().list())
    lost = made.editability.filter(outcome => outcome.state is not :editable)
    expect rows.map(row => Text(row[0])).sorted() == lost.map(outcome => outcome.id).sorted()
    expect rows.map(row => row[2]).reversed().is_sorted()
    losses += lost.size
  }

  expect losses > 1_000
}

// layerfit DESIGN [--max-layers N] [--blend MODE]... [--text-first] [--out FILE]
// layerfit DESIGN [--max-layers N] [--blend MODE]... [--text-first] --rescue ID... [--revised FILE]
import cli
import io
import json
import system
import ./delivery
import ./design { Blend, Design }
import ./editor { Editor, LayerLimit }
import ./flattening { flatten }
import ./guarantees
import ./handoff { Handoff }
import ./plan
import ./promises
import ./reasons
import ./rescue { Advice }
import ./revision
import ./summary

// Fits a layered design into an editor with few layers, and keeps the important ones editable.
data Options {
  design: cli.FileOrDash,       // the exported design, as JSON, or - for standard input
  max_layers: LayerLimit = 12,  // how many layers the editor allows
  blends: List<Blend>,          // a blend that the editor has besides normal
  text_first: Bool,             // list editable text first, unless another layer lies over it
  // save the handoff here as JSON, or with - print it in place of the summary
  out: cli.FileOrDash?,
  rescued: List<Text>,  // say what to change so that this layer stays editable
  // save the design here with the rescue's changes made, or with - print it in place of all else
  revised: cli.FileOrDash?,
}
  where out is none or rescued.is_empty(),
    "--out can't go with --rescue, since a handoff has to match the artwork: make the changes first",
    revised is none or not rescued.is_empty(), "--revised needs --rescue"

Options is cli.Cli {
  design as "DESIGN",
  max_layers as "-n --max-layers N",
  blends as "--blend MODE",
  out as "-o --out FILE",
  rescued as "--rescue ID",
  revised as "--revised FILE"
}

table Trouble | exit_code: u8 {
  refused     | 1
  bad_input   | 2
  output_lost | 3
}

data Failure { trouble: Trouble, lines: List<Text> }

fn bad_input(message: Str) -> Failure { Failure { trouble: :bad_input, lines: [message] } }

fn refused(lines: [Text]) -> Failure {
  Failure { trouble: :refused, lines: lines.map(line => "refused: {line}") }
}

fn output_lost(error: io.Error) -> Failure {
  Failure { trouble: :output_lost, lines: ["can't write the output: {error}"] }
}

// The design, and the bytes that it was read from.
data Export { bytes: List<u8>, source: Design }

fn read_design(options: Options) -> Export {
  bytes = io.reader_or_stdin(options.design.path()).read_all()
  spare_design(bytes, "--out", options.out)
  spare_design(bytes, "--revised", options.revised)
  Export { source: design.parse(bytes), bytes }
}

// This goes by the contents, since a pipe doesn't say which file they came from.
fn spare_design(exported: [u8], option: Str, file: cli.FileOrDash?) {
  path = file?.path() else return
  is_design = has_contents(path, exported) catch e { fail output_lost(e) }
  if is_design { fail bad_input("{option} would overwrite the design") }
}

fn has_contents(path: Path, contents: [u8]) -> Bool {
  found = io.stat(path) else return false
  found.kind is :file and found.size == contents.size and io.read(path) == contents
}

fn deliver(made: Handoff, out: cli.FileOrDash?) {
  if out is some(file) {
    io.save_or_print(file.path(), add => add(made.to_json()))
    if file.path() is none { return }
  }

  io.with_stdout(add => add(summary.describe(made)))
}

fn deliver_advice(advice: Advice, revised: Str, made: Handoff, out: cli.FileOrDash?) {
  if out is some(file) {
    io.save_or_print(file.path(), add => add(revised))
    if file.path() is none { return }
  }

  io.with_stdout(add => add("{summary.list_changes(advice.changes)}\n{summary.describe(made)}"))
}

spec fn Options.asks_for(self, target: Editor) -> Bool {
  target.max_layers == @max_layers and target.blends == @blends
}

fn run(options: Options) {
  export = read_design(options) catch e {
    fail match e {
      Failure(failure) => failure
      io.Error(error) => bad_input("{error}")
      json.Error(error) => bad_input("invalid design: {error}")
      design.InvalidLayer(layer) =>
        bad_input("invalid design: {json.quote(layer.id)} {layer.mistake.message}")
    }
  }

  target = Editor { max_layers: options.max_layers, blends: options.blends }
  if not options.rescued.is_empty() { return run_rescue(export, target, options) }

  made = hand_off(export.source, target, options.text_first)
  deliver(made, options.out) catch e { fail output_lost(e) }
}

fn hand_off(source: Design, target: Editor, is_text_first: Bool) -> Handoff {
  flat = flatten(source)
  fitted = plan.fit(flat, target, is_text_first: is_text_first) catch refusal {
    fail refused(reasons.for_refusal(refusal, flat, target))
  }

  made = handoff.prepare(source.canvas, flat, target, fitted)
  proof {
    if source.is_well_formed() { promises.follow(source, flat, target, fitted.outputs, made) }
  }

  made
}

fn run_rescue(export: Export, target: Editor, options: Options) {
  advice = rescue.advise(export.source, options.rescued, target) catch e {
    fail match e {
      rescue.BadName(name) => bad_input("--rescue {json.quote(name.id)} {name.misnaming.message}")
      rescue.Hopeless(hopeless) => refused(hopeless.reasons)
    }
  }

  // The summary comes from the very bytes that are saved, as a plain run's would.
  revised = revision.to_json(export.bytes, export.source, advice.revised)
  reread = design.parse(revised) catch _ { panic("the revised design can't be read") }
  made = hand_off(reread, target, options.text_first)
  if not rescue.keeps_wanted(export.source, options.rescued, made) {
    panic("the advice loses a wanted layer")
  }

  deliver_advice(advice, revised, made, options.revised) catch e { fail output_lost(e) }
}

fn main() -> u8 {
  // Nothing is saved for a design that's refused.
  claim before deliver(_, _) { plan.fit returned _ }
  claim never uses files except [files.read, deliver, deliver_advice]

  // What's delivered keeps the rules, for the design that was read and the editor that was named.
  claim before deliver(made, _) {
    any cli.read<Options>(_, _, _, _, _) returned options {
      any design.parse(_) returned source {
        any plan.fit(flat, target, _, _) returned fitted {
          options.asks_for(target)
            and promises.are_kept(source, target, made)
            and flat.describes(source)
            and guarantees.all_hold(flat, target, fitted.outputs)
            and delivery.tells(made, flat, target, fitted.outputs)
        }
      }
    }
  }

  // A rescue writes no handoff, and saves only to a file that was checked against the design.
  claim before deliver(_, _) {
    any cli.read<Options>(_, _, _, _, _) returned options { options.rescued.is_empty() }
  }

  claim before deliver_advice(_, _, _, out) {
    any read_design(_) returned export {
      any spare_design(bytes, _, file) returned _ { bytes == export.bytes and identical(file, out) }
    }
  }

  // The revised design's own bytes give a plan that keeps the rules and every wanted layer.
  claim before deliver_advice(_, revised, made, _) {
    any cli.read<Options>(_, _, _, _, _) returned options {
      (any read_design(_) returned export {
        promises.wanted_layers_stay_editable(export.source, options.rescued, made)
      })
        and any design.parse(bytes) returned reread {
          any plan.fit(flat, target, _, _) returned fitted {
            bytes == revised.bytes
              and options.asks_for(target)
              and promises.are_kept(reread, target, made)
              and flat.describes(reread)
              and delivery.tells(made, flat, target, fitted.outputs)
          }
        }
    }
  }

  options = cli.read<Options>("layerfit") catch e { return cli.report(e) }
  run(options) catch failure {
    for line in failure.lines { Log.line("layerfit: {system.unquoted_line(line)}") }
    return failure.trouble.exit_code
  }

  0
}

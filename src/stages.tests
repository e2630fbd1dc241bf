// Takes a design through the stages that main does, and keeps what each of them made.
import ./design { Design }
import ./editor { Editor }
import ./flattening { flatten }
import ./handoff { Handoff }
import ./plan { Plan }
import ./stack { Stack }

pub data Stages { stack: Stack, plan: Plan, handoff: Handoff }

// Fails with a Refusal if the design doesn't fit.
pub fn run(source: Design, target: Editor, is_text_first: Bool = false) -> Stages {
  flat = flatten(source)
  fitted = plan.fit(flat, target, is_text_first: is_text_first)
  made = handoff.prepare(source.canvas, flat, target, fitted)
  Stages { stack: flat, plan: fitted, handoff: made }
}

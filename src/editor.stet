// What the creator's simple editor can do.
import ./design { Blend }
import ./stack { Effect }

pub type LayerLimit = Int where it >= 1

pub data Editor {
  max_layers: LayerLimit,
  blends: List<Blend> = [],  // Every editor has normal too.
}

// The editor has no groups, so a blend there acts on all that's beneath it.
pub fn Editor.can_apply(self, effect: Effect) -> Bool {
  effect.action is :blend(blend) and @blends.has(blend) and effect.floor == 0
}

// Whether an output layer made of these source layers leaves the effect to the editor. With any
// other layer in it, the editor would blend that one too.
pub fn Editor.applies(self, effect: Effect, output: [Int]) -> Bool {
  @can_apply(effect) and output.all(layer => effect.start <= layer < effect.end)
}

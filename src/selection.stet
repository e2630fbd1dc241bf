// Chooses which layers stay editable.
//
// Priorities are ranks, so the most important layer that still fits is always kept. The only real
// choice is among layers of equal priority, and a branch-and-bound search makes it.
import ./fusion { Unit }
import ./packing { Packer }

// A unit of one layer, which is editable if it stands apart.
pub data Candidate { unit: Int, priority: Int }

data Selection {
  apart: List<Int>,
  priorities: List<Int> = [],  // These run from the highest down, so a greater list is better.
}

pub data Choice {
  apart: List<Int>,
  is_best: Bool,  // This is false if the effort ran out before every tie had been tried.
}

data Search { packer: Packer, tie_effort: Int, best: Selection, has_skipped_ties: Bool = false }

// The required units have to fit. `tie_effort` counts the packer's visits, and not time, so that a
// design always gets the same plan. It only limits second tries: the first choice is always
// completed.
pub fn choose(
  units: [Unit],
  required: [Int],
  candidates: [Candidate],
  limit: Int,
  tie_effort: Int,
) -> Choice {
  if units.size <= limit {
    return Choice { apart: required + candidates.map(candidate => candidate.unit), is_best: true }
  }

  start = Selection { apart: required }
  var search = Search { packer: Packer(units, limit), tie_effort, best: start }
  search.explore(start, candidates)
  Choice { apart: search.best.apart, is_best: not search.has_skipped_ties }
}

fn Search.explore(edit self, selection: Selection, candidates: [Candidate]) {
  if selection.priorities > @best.priorities { @best = selection }

  fitting = @rank_fitting(selection, candidates)
  for at, next in fitting {
    if @upper_bound(selection, fitting[at..]) <= @best.priorities { return }
    if at > 0 and @packer.visits >= @tie_effort {
      @has_skipped_ties = true
      return
    }

    grown = Selection {
      apart: (copy selection.apart) + [next.unit],
      priorities: (copy selection.priorities) + [next.priority],
    }

    @explore(grown, fitting[at + 1..])
  }
}

// Returns the candidates that can each be added, with the most promising first. One that doesn't
// fit now can't fit later, since keeping more apart never saves a layer.
fn Search.rank_fitting(
  edit self,
  selection: Selection,
  candidates: [Candidate],
) -> List<Candidate> {
  var fitting = candidates.filter_map(candidate => {
    packed = try @packer.pack((copy selection.apart) + [candidate.unit])
    (candidate, packed.layer_count())
  })

  fitting.sort_by(((candidate, layer_count)) => (-candidate.priority, layer_count, -candidate.unit))
  fitting.map(((candidate, _)) => candidate)
}

// No way of adding these candidates keeps better priorities than the ones that this returns.
fn Search.upper_bound(self, selection: Selection, ranked: [Candidate]) -> List<Int> {
  fused = packing.fewest_fused_layers(
    @packer.units,
    selection.apart,
    ranked.map(candidate => candidate.unit),
  )
  room = @packer.limit - selection.apart.size - fused
  selection.priorities + ranked[..min(room, ranked.size)].map(candidate => candidate.priority)
}

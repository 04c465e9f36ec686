// A quarter's part of search.stet. It tries every register in every stretch of ages.
import ./ages { Age, Ages }
import ./choices { Choice, Stretches, grow_from, narrowest_group }
import ./evidence { Evidence }
import ./groups { Group }
import ./register { Kind }

pub fn each_stretch(evidence: Evidence, kind: Kind, cuts: [Age]) -> Stretches {
  var stretches = List.filled_by(cuts.size, end => List.filled_by(end, start => {
    best_registers(evidence, Kind { ..kind, ages: Ages { from: cuts[start], until: cuts[end] } })
  }))

  // People of unknown age can be counted only where the ages aren't cut at all.
  if kind.ages is none {
    recorded = replace(edit stretches[cuts.size - 1][0], best_registers(evidence, kind))
    stretches[cuts.size - 1][0].keep_better(recorded)
  }

  stretches
}

// Tries starting from each register in turn, since the largest isn't always in the best choice.
fn best_registers(evidence: Evidence, kind: Kind) -> Choice {
  var candidates = List<Group>()
  for register in 0..evidence.registers.size {
    candidates.push(narrowest_group(evidence, register, kind) else continue)
  }

  var best = Choice {}
  for first in candidates { best.keep_better(grow_from(evidence, first, candidates)) }

  best
}

// The year's part of search.stet. A year has four times the registers and the cuts, so it would be
// slow to try every register in every stretch.
import ./ages { Age, Ages, edge_in_years }
import ./choices { Choice, Stretches, grow_from, narrowest_group }
import ./evidence { Evidence }
import ./register { Kind }

// Each register is tried just in its own bands, along with those that a fact keeps it apart from,
// and the choice goes in the narrowest stretch that holds it. Cutting fills in the rest.
pub fn each_stretch(evidence: Evidence, kind: Kind, cuts: [Age]) -> Stretches {
  var stretches = List.filled_by(cuts.size, end => List.filled(end, Choice {}))
  var among_team = copy evidence
  for register in 0..evidence.registers.size {
    team = team_of(evidence, register)
    among_team.overlaps = evidence.overlaps.filter(it => team.has(it.first) and team.has(it.second))
    for part in parts_of(evidence, team, kind) {
      first = narrowest_group(evidence, register, part) else continue
      offer(edit stretches, cuts, Choice { people: first.size_in(evidence), groups: [first] })
      if team.size == 1 { continue }
      candidates = team.filter_map(other => narrowest_group(evidence, other, part))
      offer(edit stretches, cuts, grow_from(among_team, first, candidates))
    }
  }

  stretches
}

// A team grows along chains of facts only while it's smaller than this, to keep the search quick.
const small_team = 6

fn team_of(evidence: Evidence, register: Size) -> List<Size> {
  var team: List<Size> = [register], done = 0
  while done < team.size and team.size < small_team {
    team.append(kept_apart_from(evidence, team[done]).filter(other => not team.has(other)))
    done += 1
  }

  team
}

// The registers that a fact says have fewer people in common with this one than they might.
pub fn kept_apart_from(evidence: Evidence, register: Size) -> List<Size> {
  var others = List<Size>()
  for overlap in evidence.overlaps {
    other = if overlap.first == register { overlap.second } else { overlap.first }
    if not overlap.joins(register, other) or others.has(other) { continue }
    room = min(evidence.registers[register].attendance(), evidence.registers[other].attendance())
    if overlap.most < room { others.push(other) }
  }

  others
}

// The kind as a whole, and each run of these registers' bands, in whichever quarter they're used.
fn parts_of(evidence: Evidence, team: [Size], kind: Kind) -> List<Kind> {
  var years = Set<Int>()
  for register in team {
    for line in evidence.registers[register].lines {
      band = line.ages else continue
      for cut in [band.from, band.until] { years.add(edge_in_years(cut)) }
    }
  }

  var parts: List<Kind> = [kind]
  for from in years {
    for until in years {
      if from >= until { continue }
      run = Kind { ages: Ages { from, until }.in_any_quarter() }
      parts.push(kind.shared_with(run) else continue)
    }
  }

  parts
}

fn offer(edit stretches: Stretches, cuts: [Age], take choice: Choice) {
  var start = cuts.size - 1, end = 0
  for group in choice.groups {
    ages = group.kind.ages else Ages { from: cuts[0], until: cuts[cuts.size - 1] }
    start = min(start, cuts.partition_point(cut => cut < ages.from))
    end = max(end, cuts.partition_point(cut => cut < ages.until))
  }

  stretches[end][start].keep_better(choice)
}

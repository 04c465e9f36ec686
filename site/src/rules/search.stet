// Looks for the groups that give the best lower bound. Nothing here is trusted: a poor choice can
// make the bound weak, but not wrong.
import ./ages { Age, Ages }
import ./choices { Choice, Stretches }
import ./evidence { Evidence }
import ./groups { Group, fewest_added }
import ./quarter_search
import ./register { Kind, Sex }
import ./year_search

// Chooses among people of one kind. A quarter and a year differ only in how they make a first
// choice for each stretch of ages.
pub fn choose_groups(evidence: Evidence, kind: Kind) -> List<Group> {
  if evidence.is_year {
    cut_by_age_and_sex(evidence, kind, year_search.each_stretch)
  } else {
    cut_by_age_and_sex(evidence, kind, quarter_search.each_stretch)
  }
}

// The ages are cut into stretches, and each stretch is counted either as a whole or by sex,
// whichever shows more people.
fn cut_by_age_and_sex(
  evidence: Evidence,
  kind: Kind,
  each_stretch: fn(Evidence, Kind, [Age]) -> Stretches,
) -> List<Group> {
  cuts = cuts_within(evidence, kind.ages else evidence.all_ages())
  var stretches = each_stretch(evidence, kind, cuts)
  if kind.sex is not none { return best_of_all(stretches).groups }

  women = best_cuts(each_stretch(evidence, Kind { ..kind, sex: :female }, cuts))
  men = best_cuts(each_stretch(evidence, Kind { ..kind, sex: :male }, cuts))
  for end in 1..cuts.size {
    for start in 0..end {
      stretches[end][start].keep_better(women[end][start].plus(men[end][start]))
    }
  }

  var best = best_of_all(stretches)
  if kind.ages is none {
    for register in 0..evidence.registers.size {
      best.keep_better(with_all_of(evidence, register, :female, cuts, men))
      best.keep_better(with_all_of(evidence, register, :male, cuts, women))
    }
  }

  best.groups
}

// No cut by age or by sex can count both a register's women of unknown age and its children of
// unknown sex. This takes all of one sex from it, and then for each stretch either the rest of that
// register or the best choice of the other sex.
fn with_all_of(
  evidence: Evidence,
  register: Size,
  sex: Sex,
  cuts: [Age],
  other_sex: Stretches,
) -> Choice {
  lines = evidence.registers[register].lines
  if not lines.any(it => it.sex == sex and it.ages is none) { return Choice {} }
  if not lines.any(it => it.sex == :unknown and it.ages is not none) { return Choice {} }

  whole = Group { register, kind: Kind { sex } }
  var stretches = copy other_sex
  for end in 1..cuts.size {
    for start in 0..end {
      rest = Group { register, kind: Kind { ages: Ages { from: cuts[start], until: cuts[end] } } }
      people = fewest_added(evidence, [whole], rest)
      stretches[end][start].keep_better(Choice { people, groups: [rest] })
    }
  }

  Choice { people: whole.size_in(evidence), groups: [whole] }.plus(best_of_all(stretches))
}

// The ages at which some register starts or ends a band, in order.
fn cuts_within(evidence: Evidence, ages: Ages) -> List<Age> {
  var cuts: List<Age> = [ages.from, ages.until]
  for register in evidence.registers {
    for line in register.lines {
      band = line.ages else continue
      for cut in [band.from, band.until] {
        if ages.from < cut < ages.until and not cuts.has(cut) { cuts.push(cut) }
      }
    }
  }

  cuts.sorted()
}

// Improves each stretch by cutting it in two, wherever the two parts show more people.
fn best_cuts(take uncut: Stretches) -> Stretches {
  var best = uncut
  for end in 2..best.size {
    for start in reverse 0..end {
      for middle in start + 1..end {
        if best[end][start].loses_to(best[middle][start], best[end][middle]) {
          best[end][start] = best[middle][start].plus(best[end][middle])
        }
      }
    }
  }

  best
}

fn best_of_all(take uncut: Stretches) -> Choice {
  last = uncut.size - 1
  best_cuts(uncut)[last][0]
}

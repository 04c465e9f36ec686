// Looks for the groups that give the best lower bound. Nothing here is trusted: a poor choice can
// make the bound weak, but not wrong.
import ./ages { Age, Ages }
import ./evidence { Evidence, Overlap }
import ./groups { Group, fewest_added, most_in_both }
import ./register { Kind, Register, Sex, anyone }

type Choice { people: Int = 0, groups: List<Group> = [] }

fn Choice.plus(self, other: Choice) -> Choice {
  Choice { people: @people + other.people, groups: @groups + other.groups }
}

// Cutting tries far more pairs than it keeps, so this joins them only if they're better.
fn Choice.loses_to(self, a: Choice, b: Choice) -> Bool {
  (a.people + b.people, -a.groups.size - b.groups.size) > (@people, -@groups.size)
}

// A tie goes to the shorter argument, which is the easier one to read.
fn Choice.keep_better(edit self, take other: Choice) {
  if (other.people, -other.groups.size) > (@people, -@groups.size) { self = other }
}

// Chooses among people of one kind. The ages are cut into stretches, and each stretch is counted
// either as a whole or by sex, whichever shows more people.
pub fn choose_groups(evidence: Evidence, kind: Kind) -> List<Group> {
  cuts = cuts_within(evidence, kind.ages else evidence.all_ages())
  var stretches = each_stretch(evidence, kind, cuts)
  if kind.sex is not none { return best_of_all(stretches).groups }

  women = best_cuts(each_stretch(evidence, Kind { ..kind, sex: :female }, cuts))
  men = best_cuts(each_stretch(evidence, Kind { ..kind, sex: :male }, cuts))
  for end in 1..cuts.size {
    for start in 0..end {
      stretches[end][start].keep_better(women[end][start].plus(men[end][start]))
    }
  }

  var best = best_of_all(stretches)
  if kind.ages is none {
    for register in 0..evidence.registers.size {
      best.keep_better(with_all_of(evidence, register, :female, cuts, men))
      best.keep_better(with_all_of(evidence, register, :male, cuts, women))
    }
  }

  best.groups
}

// No cut by age or by sex can count both a register's women of unknown age and its children of
// unknown sex. This takes all of one sex from it, and then for each stretch either the rest of that
// register or the best choice of the other sex.
fn with_all_of(
  evidence: Evidence,
  register: Size,
  sex: Sex,
  cuts: [Age],
  other_sex: Stretches,
) -> Choice {
  lines = evidence.registers[register].lines
  if not lines.any(it => it.sex == sex and it.ages is none) { return Choice {} }
  if not lines.any(it => it.sex == :unknown and it.ages is not none) { return Choice {} }

  whole = Group { register, kind: Kind { sex } }
  var stretches = copy other_sex
  for end in 1..cuts.size {
    for start in 0..end {
      rest = Group { register, kind: Kind { ages: Ages { from: cuts[start], until: cuts[end] } } }
      people = fewest_added(evidence, [whole], rest)
      stretches[end][start].keep_better(Choice { people, groups: [rest] })
    }
  }

  Choice { people: whole.size_in(evidence), groups: [whole] }.plus(best_of_all(stretches))
}

// The ages at which some register starts or ends a band, in order.
fn cuts_within(evidence: Evidence, ages: Ages) -> List<Age> {
  var cuts: List<Age> = [ages.from, ages.until]
  for register in evidence.registers {
    for line in register.lines {
      band = line.ages else continue
      for cut in [band.from, band.until] {
        if ages.from < cut < ages.until and not cuts.has(cut) { cuts.push(cut) }
      }
    }
  }

  cuts.sorted()
}

// The choice for the ages from cuts[start] to cuts[end] is at [end][start].
type Stretches = List<List<Choice>>

fn each_stretch(evidence: Evidence, kind: Kind, cuts: [Age]) -> Stretches {
  if evidence.is_year { return stretches_of_year(evidence, kind, cuts) }
  var stretches = List.filled_by(cuts.size, end => List.filled_by(end, start => {
    best_registers(evidence, Kind { ..kind, ages: Ages { from: cuts[start], until: cuts[end] } })
  }))

  // People of unknown age can be counted only where the ages aren't cut at all.
  if kind.ages is none {
    recorded = replace(edit stretches[cuts.size - 1][0], best_registers(evidence, kind))
    stretches[cuts.size - 1][0].keep_better(recorded)
  }

  stretches
}

// A year has four times the registers and the cuts, so it would be slow to try every register in
// every stretch. Each is tried just in its own bands, along with those that a fact keeps it apart
// from, and the choice goes in the narrowest stretch that holds it. Cutting fills in the rest.
fn stretches_of_year(evidence: Evidence, kind: Kind, cuts: [Age]) -> Stretches {
  var stretches = List.filled_by(cuts.size, end => List.filled(end, Choice {}))
  var among_team = copy evidence
  for register in 0..evidence.registers.size {
    team = team_of(evidence, register)
    among_team.overlaps = evidence.overlaps.filter(it => team.has(it.first) and team.has(it.second))
    for part in parts_of(evidence, team, kind) {
      first = narrowest_group(evidence, register, part) else continue
      offer(edit stretches, cuts, Choice { people: first.size_in(evidence), groups: [first] })
      if team.size == 1 { continue }
      candidates = team.filter_map(other => narrowest_group(evidence, other, part))
      offer(edit stretches, cuts, grow_from(among_team, first, candidates))
    }
  }

  stretches
}

// A team grows along chains of facts only while it's smaller than this, to keep the search quick.
const small_team = 6

fn team_of(evidence: Evidence, register: Size) -> List<Size> {
  var team: List<Size> = [register], done = 0
  while done < team.size and team.size < small_team {
    team.append(kept_apart_from(evidence, team[done]).filter(other => not team.has(other)))
    done += 1
  }

  team
}

// The registers that a fact says have fewer people in common with this one than they might.
fn kept_apart_from(evidence: Evidence, register: Size) -> List<Size> {
  var others = List<Size>()
  for overlap in evidence.overlaps {
    other = if overlap.first == register { overlap.second } else { overlap.first }
    if not overlap.joins(register, other) or others.has(other) { continue }
    room = min(evidence.registers[register].attendance(), evidence.registers[other].attendance())
    if overlap.most < room { others.push(other) }
  }

  others
}

// The kind as a whole, and each run of these registers' bands, in whichever quarter they're used.
fn parts_of(evidence: Evidence, team: [Size], kind: Kind) -> List<Kind> {
  var years = Set<Int>()
  for register in team {
    for line in evidence.registers[register].lines {
      band = line.ages else continue
      for cut in [band.from, band.until] { years.add(cut / 4) }
    }
  }

  var parts: List<Kind> = [kind]
  for from in years {
    for until in years {
      if from >= until { continue }
      run = Kind { ages: Ages { from: 4 * from, until: 4 * until + 3 } }
      parts.push(kind.shared_with(run) else continue)
    }
  }

  parts
}

fn offer(edit stretches: Stretches, cuts: [Age], take choice: Choice) {
  var start = cuts.size - 1, end = 0
  for group in choice.groups {
    ages = group.kind.ages else Ages { from: cuts[0], until: cuts[cuts.size - 1] }
    start = min(start, cuts.partition_point(cut => cut < ages.from))
    end = max(end, cuts.partition_point(cut => cut < ages.until))
  }

  stretches[end][start].keep_better(choice)
}

// Improves each stretch by cutting it in two, wherever the two parts show more people.
fn best_cuts(take uncut: Stretches) -> Stretches {
  var best = uncut
  for end in 2..best.size {
    for start in reverse 0..end {
      for middle in start + 1..end {
        if best[end][start].loses_to(best[middle][start], best[end][middle]) {
          best[end][start] = best[middle][start].plus(best[end][middle])
        }
      }
    }
  }

  best
}

fn best_of_all(take uncut: Stretches) -> Choice {
  last = uncut.size - 1
  best_cuts(uncut)[last][0]
}

// Tries starting from each register in turn, since the largest isn't always in the best choice.
fn best_registers(evidence: Evidence, kind: Kind) -> Choice {
  var candidates = List<Group>()
  for register in 0..evidence.registers.size {
    candidates.push(narrowest_group(evidence, register, kind) else continue)
  }

  var best = Choice {}
  for first in candidates { best.keep_better(grow_from(evidence, first, candidates)) }

  best
}

// A group that hasn't been chosen, and how many new people it must bring.
data Offer { group: Group, added: Int }

// Keeps adding the group that must bring the most new people, until none brings any.
fn grow_from(evidence: Evidence, first: Group, candidates: [Group]) -> Choice {
  var choice = Choice { people: first.size_in(evidence), groups: [first] }

  // With no fact to go on, this would find nothing that cutting by age and sex doesn't.
  if not evidence.overlaps.any(it => it.first == first.register or it.second == first.register) {
    return choice
  }

  var offers = candidates.map(group => Offer { group, added: group.size_in(evidence) })
  var newest = copy first
  loop {
    for edit offer in offers { offer.added -= most_in_both(evidence, newest, offer.group) }

    offers.retain(offer => offer.added > 0 and offer.group != newest)
    best = offers.max_by(offer => offer.added) else return choice
    choice = choice.plus(Choice { people: best.added, groups: [best.group] })
    newest = best.group
  }
}

// A register's people of one kind, described as narrowly as their lines allow, or none if it has
// none.
fn narrowest_group(evidence: Evidence, register: Size, kind: Kind) -> Group? {
  lines = evidence.registers[register].lines.filter(line => line.people > 0 and kind.covers(line))
  sex = (try lines.first()).sex
  bands = lines.map(line => line.ages else evidence.all_ages())
  ages = Ages {
    from: try bands.map(it => it.from).min(),
    until: try bands.map(it => it.until).max(),
  }

  is_one_sex = sex != :unknown and lines.all(line => line.sex == sex)
  Group {
    register,
    kind: Kind {
      sex: if is_one_sex { sex } else { none },
      ages: if ages == evidence.all_ages() { kind.ages } else { ages },
    },
  }
}

// Some choices of groups on the registers of `now`, which may hold more people than the `earlier`
// registers can account for. Each whole register is one, so that any fact about it counts in full.
pub fn groups_that_may_be_new(
  evidence: Evidence,
  earlier: [Size],
  now: [Size],
) -> List<List<Group>> {
  var choices: List<List<Group>> = [groups_that_outnumber(evidence, earlier, now)]
  alike = earlier.filter(it => not kept_apart_from(evidence, it).any(other => now.has(other)))
  if alike.size < earlier.size { choices.push(groups_that_outnumber(evidence, alike, now)) }

  choices + now.map(register => [Group { register, kind: anyone }])
}

// The fewest are new if the earlier registers hold all different people, as though they were one.
// Beside that one, the search picks a group of now just where it shows more people.
fn groups_that_outnumber(evidence: Evidence, earlier: [Size], now: [Size]) -> List<Group> {
  lines = earlier.flat_map(at => evidence.registers[at].lines)
  side_by_side = Evidence {
    ..evidence,
    registers: now.map(at => evidence.registers[at]) + [Register { activity: 0, lines }],
    overlaps: evidence.overlaps.filter_map(it => Overlap {
      ..it,
      first: try now.find(it.first),
      second: try now.find(it.second),
    }),
  }

  choose_groups(side_by_side, anyone)
    .filter_map(group => Group { ..group, register: try now.get(group.register) })
}

// Both bounds for one village, or the reason why its figures can't all be true.
import ./chains { chained_repeats }
import ./crowd { Person, agrees, on_both, pair_agrees, registers_add_up }
import ./evidence { Evidence }
import ./lower { Lower, lower_bound }
import ./upper { Upper, takes_off_repeats, upper_bound }

// Registers are named by their positions. The first three cases would be there with no facts.
pub type Conflict =
  | no_population
  | overfull(register: Size)
  | crowded(least: Int)
  | facts_disagree(first: Size, second: Size, least: Int, most: Int)
  | too_many_repeats(first: Size, second: Size, least: Int, room: Int)
  | broken_chain(first: Size, second: Size, least: Int, most: Int)
  | too_many_people(least: Int, most: Int)

pub type Bounds {
  pub readonly evidence: Evidence,
  pub readonly lower: Lower,
  pub readonly upper: Upper,
}
  claim 0 <= @lower.people <= @upper.people <= @evidence.population
  claim takes_off_repeats(@upper.people, @evidence)
  claim every register in @evidence.registers {
    @lower.people >= register.lines.sum(line => line.people)
  }
  claim every crowd: List<Person> {
    if agrees(crowd, @evidence) { @lower.people <= crowd.size <= @upper.people }
  }

pub fn Bounds.of(evidence: Evidence) -> Bounds fails Conflict {
  claim if succeeds { identical(result.evidence, evidence) }

  // Figures that could be true are never refused.
  claim every crowd: List<Person> {
    if agrees(crowd, evidence) { succeeds }
  }

  prove every crowd: List<Person> {
    if agrees(crowd, evidence) {
      every register in evidence.registers { register.lines.sum(line => line.people) <= crowd.size }
    }
  } by {
    registers_add_up(crowd, evidence)
  }

  for at, register in evidence.registers {
    if register.attendance() > evidence.population { fail Conflict.overfull(at) }
  }

  for overlap in evidence.overlaps { check_pair(evidence, overlap.first, overlap.second) }

  (lower, upper) = (lower_bound(evidence), upper_bound(evidence))
  if lower.people > upper.people {
    without_facts = lower_bound(Evidence { ..evidence, overlaps: [] }).people
    if without_facts > evidence.population { fail Conflict.crowded(without_facts) }
    fail Conflict.too_many_people(lower.people, upper.people)
  }

  for first in 0..evidence.registers.size { check_chains(evidence, first) }

  Bounds { evidence, lower, upper }
}

fn check_pair(evidence: Evidence, first: Size, second: Size) fails Conflict {
  claim every crowd: List<Person> {
    if agrees(crowd, evidence) { succeeds }
  }

  least = evidence.least_shared(first, second)
  room = room_for_repeats(evidence, first, second)
  if least > room { fail Conflict.too_many_repeats(first, second, least, room) }

  most = evidence.most_shared(first, second, room)
  if least > most { fail Conflict.facts_disagree(first, second, least, most) }
}

fn check_chains(evidence: Evidence, first: Size) fails Conflict {
  claim every crowd: List<Person> {
    if agrees(crowd, evidence) { succeeds }
  }

  for second, least in chained_repeats(evidence, first) {
    // What just one fact gives has been checked already.
    if second == first or least <= evidence.least_shared(first, second) { continue }
    most = evidence.most_shared(first, second, room_for_repeats(evidence, first, second))
    if least > most { fail Conflict.broken_chain(first, second, least, most) }
  }
}

// The most people who could be on both registers, going only by their counts of each age and sex.
pub fn room_for_repeats(evidence: Evidence, first: Size, second: Size) -> Int {
  claim every crowd: List<Person> {
    if agrees(crowd, evidence) { on_both(crowd, first, second) <= result }
  }

  pair = Evidence {
    population: evidence.population,
    registers: [evidence.registers[first], evidence.registers[second]],
    is_year: evidence.is_year,
  }

  fewest = lower_bound(pair).people
  prove every crowd: List<Person> {
    if agrees(crowd, evidence) {
      on_both(crowd, first, second) + fewest
        <= pair.registers.sum(it => it.lines.sum(line => line.people))
    }
  } by {
    pair_agrees(crowd, evidence, first, second, pair)
    registers_add_up(crowd, evidence)
  }

  pair.attendance() - fewest
}

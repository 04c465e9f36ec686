import ./ages { Ages, all_ages }
import ./evidence { Overlap }
import ./register { Line, Sex }
import ./samples { Comparison, Few, Villager, line, overlap, survey, village }

test "a register may hold the whole village, but no more" {
  bounds = Bounds.of(village(80, [[line(10)], [line(80)]]))
  expect (bounds.lower.people, bounds.upper.people) == (80, 80)
  expect Bounds.of(village(79, [[line(10)], [line(80)]])) fails Conflict.overfull(1)
}

test "registers that each fit may not fit together" {
  evidence = village(100, [[line(60, :female)], [line(50, :male)]])
  expect Bounds.of(evidence) fails Conflict.crowded(110)
}

test "infants can't be the adults at another activity" {
  registers: List<List<Line>> = [
    [line(30, band: "0-4"), line(5)],
    [line(50, band: "18+")],
    [line(500)],
  ]
  expect Bounds.of(village(999, registers, [overlap(0, 1, least: 5)])).upper.people == 580
  expect Bounds.of(village(999, registers, [
    overlap(0, 1, least: 6),
  ])) fails Conflict.too_many_repeats(0, 1, 6, 5)
}

test "two facts about the same pair have to agree" {
  facts = [overlap(0, 1, least: 20), overlap(1, 0, most: 19)]
  expect Bounds.of(village(999, [[line(50)], [line(50)]], facts)) fails Conflict.facts_disagree(
    0,
    1,
    20,
    19,
  )
}

test "two crowds that share nobody can't both be inside a smaller one" {
  facts = [overlap(0, 1, most: 0), overlap(0, 2, least: 40), overlap(1, 2, least: 40)]
  evidence = village(999, [[line(40)], [line(40)], [line(60)]], facts)
  expect Bounds.of(evidence) fails Conflict.too_many_people(80, 60)
}

test "a large activity doesn't hide that the facts about others contradict each other" {
  // Everyone at each of the first activities came to the next, yet nobody at the first came to the
  // last.
  last = each(2, 3)
  facts = List.filled_by(last, at => overlap(at, at + 1, least: 40 + 10 * at))
    + [overlap(0, last, most: 0)]
  evidence = village(999, [[line(40)], [line(50)], [line(60)], [line(70)], [line(500)]], facts)
  expect Bounds.of(evidence) fails Conflict.broken_chain(0, last, 40, 0)
}

test "an honest survey is never refused" (villagers: List<Villager>, pairs: List<Comparison>) {
  bounds = Bounds.of(survey(villagers, pairs))
  expect bounds.lower.people <= villagers.count(it => it.came()) <= bounds.upper.people
}

test "two registers that can share nobody are added up, though some sexes and ages are missing" {
  registers: List<List<Line>> = [
    [line(10, :female), line(10, band: "0-4")],
    [line(10, :male, "18+")],
  ]
  expect Bounds.of(village(999, registers)).lower.people == 30
  expect Bounds.of(village(999, registers, [
    overlap(0, 1, least: 10),
  ])) fails Conflict.too_many_repeats(0, 1, 10, 0)
}

// The position of one of three bands. The last position is for unknown ages.
type BandAt = Int where 0 <= it < 4

// A box of a register.
data Count { sex: Sex, band: BandAt, people: Few }

fn lines_of(counts: [Count], bands: [Text]) -> List<Line> {
  counts[..min(counts.size, 5)].map(it => line(it.people, it.sex, bands.get(it.band) else ""))
}

fn could_be_one_person(a: Line, b: Line) -> Bool {
  ages: [Ages; 2] = [a.ages else all_ages, b.ages else all_ages]
  (a.sex == b.sex or a.sex == :unknown or b.sex == :unknown)
    and max(ages[0].from, ages[1].from) < min(ages[0].until, ages[1].until)
}

// Pairs off as many people as it can from two registers, one person at a time.
fn most_pairs(first: [Line], second: [Line]) -> Int {
  left = first.flat_map(it => List.filled(it.people, it))
  right = second.flat_map(it => List.filled(it.people, it))
  var partners = Map<Int, Int>()
  for person in 0..left.size {
    var asked = Set<Int>()
    _ = pair_off(person, left, right, edit partners, edit asked)
  }

  partners.size
}

// Finds the person a partner, and takes one from someone else if they can find another.
fn pair_off(
  person: Int,
  left: [Line],
  right: [Line],
  edit partners: Map<Int, Int>,
  edit asked: Set<Int>,
) -> Bool {
  for at, other in right {
    if asked.has(at) or not could_be_one_person(left[person], other) { continue }
    asked.add(at)
    if copy partners.get(at) is some(rival)
        and not pair_off(rival, left, right, edit partners, edit asked) {
      continue
    }

    partners[at] = person
    return true
  }

  false
}

test "two activities get just the range that real people could have, or none if they couldn't" (
  counts: (List<Count>, List<Count>),
  fact: (Few, Few)?,
  spare: Few,
) {
  first = lines_of(counts.0, ["0-4", "5-17", "18+"])
  second = lines_of(counts.1, each(["0-1", "2-14", "60+"], ["0-4", "15-24", "25+"]))
  attendance = (first + second).sum(it => it.people)
  (least, most): (Int, Int) = fact.map(it => (Int(it.0), Int(it.0) + it.1)) else (0, 999)
  fewest = attendance - min(most, most_pairs(first, second))
  population = max(0, fewest + spare - 1)
  overlaps: List<Overlap> = if fact is none { [] } else { [overlap(0, 1, least, most)] }

  found = some(Bounds.of(village(population, [first, second], overlaps))) catch Conflict(_) { none }
  largest = min(attendance - least, population)
  expect found.map(it => (it.lower.people, it.upper.people))
    == if fewest <= largest { some((fewest, largest)) } else { none }
}

// Tries every way in which three registers could overlap.
fn could_all_be_true(sizes: [Few; 3], facts: [Overlap]) -> Bool {
  for choice in 0..256 {
    on_all = choice % 4
    on_just_others = [choice / 4 % 4, choice / 16 % 4, choice / 64]
    fits = [0, 1, 2].all(at => on_all + on_just_others.sum() - on_just_others[at] <= sizes[at])
    if fits
        and facts.all(
          it => it.least <= on_all + on_just_others[3 - it.first - it.second] <= it.most
        ) {
      return true
    }
  }

  false
}

test "facts about three activities are refused just if they can't all be true, whatever else was held" (
  sizes: [Few; 3],
  shared: [Few; 3],
  is_exact: [Bool; 3],
) {
  facts = List.filled_by(3, at => {
    (first, second) = (at, (at + 1) % 3)
    least = min(shared[at], min(sizes[first], sizes[second]))
    overlap(first, second, least, most: if is_exact[at] { least } else { 9 })
  })

  evidence = village(
    999,
    [[line(sizes[0])], [line(sizes[1])], [line(sizes[2])], [line(each(0, 500))]],
    facts,
  )
  expect (Bounds.of(evidence) succeeds) == could_all_be_true(sizes, facts)
}

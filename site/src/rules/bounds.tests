import ./register { Line }
import ./samples { Comparison, Villager, line, overlap, survey, village }

test "a register may hold the whole village, but no more" {
  bounds = Bounds.of(village(80, [[line(10)], [line(80)]]))
  expect (bounds.lower.people, bounds.upper.people) == (80, 80)
  expect Bounds.of(village(79, [[line(10)], [line(80)]])) fails Conflict.overfull(1)
}

test "registers that each fit may not fit together" {
  evidence = village(100, [[line(60, :female)], [line(50, :male)]])
  expect Bounds.of(evidence) fails Conflict.too_many_people(110, 100)
}

test "infants can't be the adults at another activity" {
  registers: List<List<Line>> = [
    [line(30, band: "0-4"), line(5)],
    [line(50, band: "18+")],
    [line(500)],
  ]
  expect Bounds.of(village(999, registers, [overlap(0, 1, least: 5)])).upper.people == 580
  expect Bounds.of(village(999, registers, [
    overlap(0, 1, least: 6),
  ])) fails Conflict.too_many_repeats(0, 1, 6, 5)
}

test "two facts about the same pair have to agree" {
  facts = [overlap(0, 1, least: 20), overlap(1, 0, most: 19)]
  expect Bounds.of(village(999, [[line(50)], [line(50)]], facts)) fails Conflict.facts_disagree(
    0,
    1,
    20,
    19,
  )
}

test "two crowds that share nobody can't both be inside a smaller one" {
  facts = [overlap(0, 1, most: 0), overlap(0, 2, least: 40), overlap(1, 2, least: 40)]
  evidence = village(999, [[line(40)], [line(40)], [line(60)]], facts)
  expect Bounds.of(evidence) fails Conflict.too_many_people(80, 60)
}

test "an honest survey is never refused" (villagers: List<Villager>, pairs: List<Comparison>) {
  bounds = Bounds.of(survey(villagers, pairs))
  expect bounds.lower.people <= villagers.count(it => it.came()) <= bounds.upper.people
}

test "two registers that can share nobody are added up, though some sexes and ages are missing" {
  registers: List<List<Line>> = [
    [line(10, :female), line(10, band: "0-4")],
    [line(10, :male, "18+")],
  ]
  expect Bounds.of(village(999, registers)).lower.people == 30
  expect Bounds.of(village(999, registers, [
    overlap(0, 1, least: 10),
  ])) fails Conflict.too_many_repeats(0, 1, 10, 0)
}

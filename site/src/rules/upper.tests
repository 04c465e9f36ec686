import ./samples { Comparison, Villager, line, overlap, survey, village }

test "with nothing known about repeats, everyone could be different" {
  expect upper_bound(village(500, [[line(100)], [line(30), line(50)]])).people == 180
  expect upper_bound(village(500, [])).people == 0
}

test "no more people can be reached than live there" {
  expect upper_bound(village(150, [[line(100)], [line(80)]])).people == 150
}

test "known repeats are taken off, but the same people aren't taken off twice" {
  // The same 20 people could have been at all three, which leaves 300 - 2 * 20.
  overlaps = [overlap(0, 1, least: 20), overlap(1, 2, least: 20), overlap(2, 0, least: 20)]
  expect upper_bound(village(999, [[line(100)], [line(100)], [line(100)]], overlaps)).people == 260
}

test "the strongest facts are the ones that are used" {
  overlaps = [overlap(0, 1, least: 5), overlap(2, 1, least: 40), overlap(0, 2, least: 30)]
  upper = upper_bound(village(999, [[line(100)], [line(90)], [line(50)]], overlaps))
  expect upper.people == 170
  expect upper.steps.map(step => (step.register, step.repeats)) == [(0, 0), (2, 30), (1, 40)]
}

test "a real crowd is never above the bound" (villagers: List<Villager>, pairs: List<Comparison>) {
  expect villagers.count(it => it.came()) <= upper_bound(survey(villagers, pairs)).people
}

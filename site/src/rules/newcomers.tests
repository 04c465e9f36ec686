import ./evidence { Overlap }
import ./register { Line }
import ./samples { Comparison, Villager, line, overlap, survey, village }

fn turnout(registers: [List<Line>], overlaps: [Overlap] = []) -> Turnout {
  Turnout.of(village(9999, registers, overlaps))
}

test "everyone could be new, apart from the known repeats" {
  registers: List<List<Line>> = [[line(200)], [line(100)], [line(60)]]
  expect turnout(registers).most_new([0], [1, 2]) == 160
  expect turnout(registers).most_new([0], []) == 0
  known = turnout(registers, [overlap(1, 2, least: 50), overlap(2, 0, least: 20)])
  expect known.most_new([0], [1, 2]) == 90
  expect known.most_new([1], [2]) == 10
  expect known.most_new([], [0, 1, 2]) == 290
}

test "the same repeats aren't taken off twice" {
  overlaps = [overlap(2, 0, least: 40), overlap(2, 1, least: 30)]
  expect turnout([[line(100)], [line(100)], [line(60)]], overlaps).most_new([0, 1], [2]) == 20
}

test "a register that's neither earlier nor now can show repeats" {
  overlaps = [overlap(2, 0, least: 100), overlap(2, 1, least: 90)]
  expect turnout([[line(200)], [line(150)], [line(100)]], overlaps).most_new([0], [1]) == 60
}

type When = earlier | now | later

fn registers_of(times: [When], wanted: When) -> List<Size> {
  List.filled_by(times.size, at => Size(at)).filter(at => times[at] == wanted)
}

test "the real newcomers are within the bounds" (
  villagers: List<Villager>,
  pairs: List<Comparison>,
  times: [When; 4],
) {
  (earlier, now) = (registers_of(times, :earlier), registers_of(times, :now))
  real = villagers.count(
    it => now.any(at => it.visits[at] != :absent) and earlier.all(at => it.visits[at] == :absent)
  )
  expect real <= Turnout.of(survey(villagers, pairs)).most_new(earlier, now)
}

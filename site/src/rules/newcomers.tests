import ./evidence { Overlap }
import ./lower { spread, with_every_sex }
import ./register { Line }
import ./samples { Comparison, QuarterAt, RegisterAt, Villager, line, overlap, survey, village }

fn turnout(registers: [List<Line>], overlaps: [Overlap] = []) -> Turnout {
  Turnout.of(village(9999, registers, overlaps))
}

test "everyone could be new, apart from the known repeats" {
  registers: List<List<Line>> = [[line(200)], [line(100)], [line(60)]]
  expect turnout(registers).most_new([0], [1, 2]) == 160
  expect turnout(registers).most_new([0], []) == 0
  known = turnout(registers, [overlap(1, 2, least: 50), overlap(2, 0, least: 20)])
  expect known.most_new([0], [1, 2]) == 90
  expect known.most_new([1], [2]) == 10
  expect known.most_new([], [0, 1, 2]) == 290
}

test "the same repeats aren't taken off twice" {
  overlaps = [overlap(2, 0, least: 40), overlap(2, 1, least: 30)]
  expect turnout([[line(100)], [line(100)], [line(60)]], overlaps).most_new([0, 1], [2]) == 20
}

test "a register that's neither earlier nor now can show repeats" {
  overlaps = [overlap(2, 0, least: 100), overlap(2, 1, least: 90)]
  expect turnout([[line(200)], [line(150)], [line(100)]], overlaps).most_new([0], [1]) == 60
}

test "those whom the earlier registers can't account for are new" {
  women = [line(100, :female, "18-59")]
  expect turnout([women, women, [line(50, :male)]]).fewest_new([0, 1], [2]) == 50
  expect turnout([women, women, [line(250, :female)]]).fewest_new([0, 1], [2]) == 50
  expect turnout([women, women, [line(50)]]).fewest_new([0, 1], [2]) == 0
  expect turnout([women, [line(30, band: "0-4")], [line(9, band: "60+")]]).fewest_new([0], [1, 2])
    == 39
  expect turnout([women]).fewest_new([0], []) == 0
}

test "someone of unknown age accounts for just one person" {
  earlier = [line(60, :female), line(500, :female, "18-59")]
  now = [line(50, :female, "0-4"), line(90, :female, "18-59"), line(50, :female, "60+")]
  expect turnout([earlier, now]).fewest_new([0], [1]) == 40
}

test "a limit on repeats adds to what ages and sexes show" {
  registers: List<List<Line>> = [
    [line(200, :female)],
    [line(300, :male)],
    [line(150, :female), line(10, :male)],
    [line(320, :male)],
  ]
  expect turnout(registers, [overlap(2, 0, most: 0)]).fewest_new([0, 1], [2]) == 150
  expect turnout(registers, [overlap(2, 0, most: 40)]).fewest_new([0, 1], [2, 3]) == 130
}

test "those who were on two earlier registers account for one person each" {
  registers: List<List<Line>> = [[line(100)], [line(100)], [line(150)]]
  expect turnout(registers, [overlap(1, 0, least: 80)]).fewest_new([0, 1], [2]) == 30

  facts = [overlap(0, 1, least: 40), overlap(2, 1, most: 0)]
  expect turnout([[line(40)], [line(100)], [line(150)]], facts).fewest_new([0, 1], [2]) == 150
}

type When = earlier | now | later

fn registers_of(times: [When], wanted: When) -> List<Size> {
  List.filled_by(times.size, at => Size(at)).filter(at => times[at] == wanted)
}

test "the real newcomers are within the bounds" (
  villagers: List<Villager>,
  pairs: List<Comparison>,
  times: [When; 4],
) {
  (earlier, now) = (registers_of(times, :earlier), registers_of(times, :now))
  real = villagers.count(
    it => now.any(at => it.visits[at] != :absent) and earlier.all(at => it.visits[at] == :absent)
  )
  known = Turnout.of(survey(villagers, pairs))
  expect known.fewest_new(earlier, now) <= real <= known.most_new(earlier, now)
}

// Gives each person of now an earlier attendance of their own that could be theirs, moving others
// along to make room, and counts those who are left without one.
fn left_unmatched(earlier: [Line], now: [Line]) -> Int {
  (before, people) = (one_by_one(earlier), one_by_one(now))
  var taken_by = Map<Int, Int>()
  for person in 0..people.size {
    var tried = Set<Int>()
    _ = find_match(person, people, before, edit taken_by, edit tried)
  }

  people.size - taken_by.size
}

fn one_by_one(lines: [Line]) -> List<Line> { lines.flat_map(it => List.filled(it.people, it)) }

fn find_match(
  person: Int,
  people: [Line],
  before: [Line],
  edit taken_by: Map<Int, Int>,
  edit tried: Set<Int>,
) -> Bool {
  for at, was in before {
    if tried.has(at) or was.sex != people[person].sex { continue }
    if was.ages is some(a) and people[person].ages is some(b) and not a.meets(b) { continue }
    tried.add(at)
    holder = copy taken_by.get(at)
    if holder is some(other) and not find_match(other, people, before, edit taken_by, edit tried) {
      continue
    }

    taken_by[at] = person
    return true
  }

  false
}

test "with every sex recorded and no facts, one register's newcomers can be as few as the bound" (
  groups: [List<Villager>; 4],
  now: RegisterAt,
  earlier: (RegisterAt, RegisterAt),
) {
  // Each register is of different villagers, or few would be left over.
  registers = List.filled_by(4, at => survey(with_every_sex(groups[at]), []).registers[at].lines)
  quarters = List.filled_by(4, at => if at == now { QuarterAt(3) } else { QuarterAt(at % 3) })
  evidence = spread(village(9999, registers), quarters)
  before = Set.of([Size(earlier.0), Size(earlier.1)]).keys().filter(it => it != now)
  expect Turnout.of(evidence).fewest_new(before, [now]) == left_unmatched(
    before.flat_map(at => evidence.registers[at].lines),
    evidence.registers[now].lines,
  )
}

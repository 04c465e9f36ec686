import ./ages { Ages }
import ./register { Line, Sex }
import ./samples { Comparison, QuarterAt, Villager, line, overlap, survey, village }

fn fewest(registers: [List<Line>]) -> Int { lower_bound(village(9999, registers)).people }

test "with nothing else known, the largest register could hold everyone" {
  expect fewest([[line(70)], [line(30), line(50)]]) == 80
  expect fewest([]) == 0
  expect fewest([[], [line(0)]]) == 0
}

test "women can't be the men at another activity, nor children the adults" {
  expect fewest([[line(90, :female), line(10, :male)], [line(20, :female), line(60, :male)]]) == 150
  expect fewest([[line(40, band: "0-4")], [line(70, band: "5+")]]) == 110
}

test "bands that share even one year could hold the same people" {
  expect fewest([[line(40, band: "0-5")], [line(70, band: "5+")]]) == 70
}

test "someone of unknown age or sex could be anyone" {
  expect fewest([[line(40, :female, "0-4")], [line(70, :female)], [line(60, band: "18+")]]) == 100
}

test "a band that crosses two others is weighed against both together" {
  clinic = [line(30, :female, "5-17"), line(40, :female, "18-59"), line(9, :female, "60+")]
  expect fewest([clinic, [line(69, :female, "15-24")]]) == 79
  expect fewest([clinic, [line(75, :female, "15-24")]]) == 84
}

test "a limit on repeats raises the bound" {
  registers: List<List<Line>> = [[line(100)], [line(80, band: "18+")], [line(50, band: "0-4")]]
  expect lower_bound(village(999, registers, [overlap(0, 1, most: 30)])).people == 150
  expect lower_bound(village(999, registers, [
    overlap(0, 1, most: 0),
    overlap(2, 0, most: 0),
  ])).people == 230
}

test "a real crowd is never below the bound" (villagers: List<Villager>, pairs: List<Comparison>) {
  expect lower_bound(survey(villagers, pairs)).people <= villagers.count(it => it.came())
}

// Builds the smallest crowd of one sex, by giving each band the people that it still lacks at the
// oldest age that it allows, where later bands are likeliest to be able to use them.
fn smallest_crowd(evidence: Evidence, sex: Sex) -> Int {
  var needs = List<(Ages, Int)>()
  for register in evidence.registers {
    lines = register.lines.filter(it => it.sex == sex)
    needs.push((evidence.all_ages(), lines.sum(it => it.people)))
    for known in lines { needs.push((known.ages else continue, known.people)) }
  }

  var ages = List<Int>()
  for (band, people) in needs.sorted_by(need => (need.0.until, -need.0.from)) {
    while ages.count(age => band.from <= age < band.until) < people { ages.push(band.until - 1) }
  }

  ages.size
}

pub fn with_every_sex(villagers: [Villager]) -> List<Villager> {
  villagers.map(villager => {
    var changed = villager
    for edit visit in changed.visits {
      if visit is :without_sex | :without_either { visit = :counted }
    }

    changed
  })
}

test "with every sex recorded and no facts, some crowd is as small as the bound" (
  villagers: List<Villager>,
) {
  evidence = survey(with_every_sex(villagers), [])
  expect lower_bound(evidence).people
    == smallest_crowd(evidence, :female) + smallest_crowd(evidence, :male)
}

// The registers as a year's evidence, with each in the quarter that's given.
pub fn spread(take evidence: Evidence, quarters: [QuarterAt]) -> Evidence {
  for at, quarter in quarters {
    for edit counted in evidence.registers[at].lines {
      counted.ages = counted.ages.map(band => band.in_quarters(quarter + 1))
    }
  }

  Evidence { ..evidence, is_year: true }
}

test "with no facts, the year's search finds in one quarter what the quarter's does" (
  villagers: List<Villager>,
  quarter: QuarterAt,
) {
  evidence = survey(villagers, [])
  expect lower_bound(spread(evidence, [quarter; 4])).people == lower_bound(evidence).people
}

test "with every sex recorded and no facts, some crowd is as small as the year's bound" (
  villagers: List<Villager>,
  quarters: [QuarterAt; 4],
) {
  evidence = spread(survey(with_every_sex(villagers), []), quarters)
  expect lower_bound(evidence).people
    == smallest_crowd(evidence, :female) + smallest_crowd(evidence, :male)
}

test "over a year, a limit on repeats adds to groups who can't be the same people" {
  adults = [line(100, :female, "18-59")]
  registers: List<List<Line>> = [adults, adults, adults, [line(50, :female, "0-4")]]
  apart = [overlap(0, 1, most: 0), overlap(1, 2, most: 0), overlap(2, 0, most: 30)]
  expect lower_bound(spread(village(999, registers, apart), [0, 1, 2, 3])).people == 320
}

test "over a year, a chain of facts keeps apart groups whose bands each cross the next" {
  registers: List<List<Line>> =
    ["0-17", "15-24", "18-59", "50+"].map(band => [line(100, :female, band)])
  chain = [overlap(0, 1, most: 0), overlap(1, 2, most: 0), overlap(2, 3, most: 0)]
  expect lower_bound(spread(village(999, registers, chain), [0, 0, 0, 0])).people == 400
}

test "over a year, any one limit on repeats counts in full" (
  villagers: List<Villager>,
  pairs: List<Comparison>,
  quarters: [QuarterAt; 4],
) {
  evidence = spread(survey(villagers, pairs), quarters)
  people = lower_bound(evidence).people
  for it in evidence.overlaps.filter(it => it.first != it.second) {
    expect people
      >= evidence.registers[it.first].attendance()
        + evidence.registers[it.second].attendance()
        - it.most
  }

  // The report would stop if the sexes came to more than the whole.
  expect [Sex.female, Sex.male].sum(sex => lower_bound_among(evidence, Kind { sex }).people)
    <= people
}

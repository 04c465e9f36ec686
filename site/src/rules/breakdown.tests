import ./ages { read_bands, write_bands }
import ./example { example }
import ./lower { lower_bound }
import ./reach { reach_of }
import ./samples { Comparison, Villager, survey }

test "counts that cross a band and unknown ages each keep a row of their own" {
  rows = attendance_by_age(all_lines(example), read_bands("0-17, 18+"))
  expect rows.map(row => (row.female, row.male, row.unknown))
    == [(507, 473, 0), (1155, 465, 0), (65, 85, 0), (190, 240, 160)]
}

test "the fitted bands leave no count crossing" {
  expect write_bands(fitted_bands(example)) == "0–4, 5–59, 60+"
  rows = attendance_by_age(all_lines(example), fitted_bands(example))
  expect rows.map(row => row.total()) == [405, 2090, 255, 0, 590]
}

test "the lower bound is split into those who are certain, and the rest" {
  reach = reach_of(example) else panic("it has no problems")
  by_age = people_by(reach, read_bands("0-4, 5-17, 18-59, 60+").map(ages => Kind { ages }))
  expect by_age == Split { known: [405, 575, 785, 165], unknown: 50 }
  expect people_by(reach, [Kind { sex: :female }, Kind { sex: :male }])
    == Split { known: [550 + 320 + 200 + 82, 370 + 220 + 135 + 43], unknown: 60 }
}

test "the certain parts are true, and fit in their total" (
  villagers: List<Villager>,
  pairs: List<Comparison>,
) {
  evidence = survey(villagers, pairs)
  bands = read_bands(each("0-4, 5-17, 18-59, 60+", "0-9, 10-24, 25+", "0+", "5-17, 60+"))
  for ages in bands {
    real = villagers.count(it => it.came() and ages.from <= it.age() < ages.until)
    expect lower_bound_among(evidence, Kind { ages }).people <= real
  }

  total = lower_bound(evidence).people
  expect bands.sum(ages => lower_bound_among(evidence, Kind { ages }).people) <= total
  expect [Sex.female, Sex.male].sum(sex => lower_bound_among(evidence, Kind { sex }).people)
    <= total
}

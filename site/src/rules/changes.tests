import json
import ./ages { read_bands }
import ./districts { Eighth, Inquiry, Resident, honest_form }
import ./example { example }
import ./form { read_form }
import ./reach { reach_of }
import ./samples { Sixth, line }

// Village 1 has counts for activities 2 and 3, and fact 4 is about them.
fn small_form() -> Form {
  var form = Form()
  add_village(edit form, "Éden", 500)
  add_activity(edit form, "Clinic", read_bands("0-4, 5-17, 18+"))
  add_activity(edit form, "Seeds", [])
  for count in [
    line(7, :male, "0-4"), line(20, :male, "5-17"), line(100, :male, "18+"), line(3, :male),
  ] {
    set_count(edit form, 1, 2, count)
  }

  set_count(edit form, 1, 3, line(40))
  add_fact(edit form, Fact { share: :at_least, people: 5, first: 2, second: 3, village: 1 })
  form
}

test "a name can't be blank, or the same as another however it's typed" {
  var form = small_form()
  expect add_village(edit form, " ", 9) fails Refusal.blank_name
  expect add_village(edit form, " éDEN ", 9) fails Refusal.name_taken("éDEN")
  expect rename_activity(edit form, 3, "clinic") fails Refusal.name_taken("clinic")
  expect form == small_form()
}

test "a count replaces the one in its own box" {
  var form = small_form()
  set_count(edit form, 1, 2, line(1, :male, "18+"))
  set_count(edit form, 1, 2, line(2, :female, "18+"))
  expect form.villages[0].register(2).attendance() == 33
}

test "new bands take in the counts that fit, and the rest become unknown" {
  var form = small_form()
  bands = read_bands("0-17, 18-59, 60+")
  expect ages_lost(form, 2, bands) == 100
  set_bands(edit form, 2, bands)
  expect form.villages[0].register(2).lines == [line(27, :male, "0-17"), line(103, :male)]
}

test "an unknown age stays unknown and a sex is kept, even if there's just one band" {
  var form = small_form()
  set_count(edit form, 1, 2, line(9, :female, "5-17"))
  set_bands(edit form, 3, read_bands(each("0-17", "0+")))
  expect form.villages[0].register(3).lines == [line(40)]
  set_bands(edit form, 2, read_bands("0+"))
  expect form.villages[0].register(2).lines
    == [line(127, :male, "0+"), line(3, :male), line(9, :female, "0+")]
}

test "bands that would overfill a box are refused, and change nothing" {
  var form = small_form()
  set_count(edit form, 1, 2, line(10_000_000_000, :male, "0-4"))
  before = copy form
  expect set_bands(edit form, 2, read_bands("0-17")) fails Refusal.too_many_people
  expect form == before
}

fn of_unknown_age(form: Form) -> Int {
  lines = form.villages.flat_map(village => village.registers.flat_map(it => it.lines))
  lines.filter(it => it.ages is none).sum(it => it.people)
}

test "new bands lose just the ages that were warned of, and leave an honest form honest" (
  residents: List<Resident>,
  inquiries: List<Inquiry>,
  activity: Eighth,
) {
  var form = honest_form(residents, inquiries)
  id = form.activities[activity].id
  bands = read_bands(each("", "0-17", "0+", "0-4, 5-24, 25+"))
  expected = of_unknown_age(form) + ages_lost(form, id, bands)
  set_bands(edit form, id, bands)
  expect of_unknown_age(form) == expected
  reach = reach_of(form) else panic("it's still honest")
  expect reach.lower <= residents.count(it => it.came()) <= reach.upper
}

test "facts go with their village or activity" {
  var form = small_form()
  if each(true, false) {
    remove_village(edit form, 1)
  } else {
    remove_activity(edit form, each(2, 3))
  }

  expect form.facts.is_empty()
}

test "the next quarter keeps the places and activities, and nothing that was counted" {
  var form = Form { ..small_form(), quarter: 4, year: 2026, headline: 150 }
  start_next_quarter(edit form)
  expect form.period() == "Q1 2027" and form.headline is none and form.facts.is_empty()
  expect form.villages == [Village { id: 1, name: "Éden", population: 500 }]
  expect form.activities == small_form().activities
  start_next_quarter(edit form)
  expect form.period() == "Q2 2027"
}

test "a file whose parts don't fit together is refused" {
  saved = json.encode(small_form())
  (right, wrong) = each(
    (`"activity":3`, `"activity":9`),
    (`"second":3`, `"second":2`),
    (`"village":1`, `"village":7`),
    (`"last_id":4`, `"last_id":3`),
    (`"people":40`, `"people":-40`),
    (`"ages":{"from":0`, `"ages":{"from":1`),
    ("Seeds", "clinic"),
  )
  expect read_form(saved.replace(right, wrong)) is none
  expect read_form("\{}") is none
}

test "a file is refused if two of the report's bands share an age" {
  saved = json.encode(Form { ..small_form(), report_bands: read_bands("0-29, 30+") })
  expect read_form(saved) is not none
  expect read_form(saved.replace(`"from":30`, `"from":29`)) is none
}

test "a file is refused if a band goes past the oldest age" {
  expect read_form(json.encode(small_form()).replace(`"until":150`, `"until":151`)) is none
}

test "a file is refused if it would count a village, an activity or a box twice" {
  var form = small_form()
  match each("village", "activity", "register", "box") {
    "village" => form.villages.push(Village { ..form.villages[0], name: "Twin" })
    "activity" => form.activities.push(Activity { ..form.activities[0], name: "Twin" })
    "register" => form.villages[0].registers.push(Register { activity: 3, lines: [line(1, :male)] })
    else => form.villages[0].registers[1].lines.push(line(1))
  }

  expect read_form(json.encode(form)) is none
}

// The page opens on it without checking it.
test "the example is whole" { expect example.is_whole() }

type Change =
  | village(Sixth)
  | activity(Sixth)
  | drop_village(Sixth)
  | drop_activity(Sixth)
  | reband(Sixth, Bool)
  | count(Sixth, Sixth, u8)
  | fact(Sixth, Sixth?)
  | drop_fact(Sixth)
  | name_activity(Sixth, Sixth)
  | population(Sixth, Headcount?)
  | next_quarter

fn apply(edit form: Form, change: Change) {
  match change {
    :village(n) => add_village(edit form, "V{n}", 100)
    :activity(n) => add_activity(edit form, "A{n}", read_bands("0-4"))
    :drop_village(id) => remove_village(edit form, id)
    :drop_activity(id) => remove_activity(edit form, id)
    :reband(id, is_wide) =>
      set_bands(edit form, id, read_bands(if is_wide { "0-17" } else { "0-2" }))
    :count(village, activity, n) => set_count(edit form, village, activity, line(n, :male, "0-4"))
    :fact(first, village) =>
      add_fact(edit form, Fact { share: :nobody, first, second: first + 1, village })
    :drop_fact(id) => remove_fact(edit form, id)
    :name_activity(id, n) => rename_activity(edit form, id, "a{n}")
    :population(id, people) => set_population(edit form, id, people)
    :next_quarter => start_next_quarter(edit form)
  }
}

test "after any changes, the form can be saved and read back" (
  changes: List<Change>,
  ids_left: Sixth?,
) {
  var form = small_form()
  if ids_left is some(left) { form.last_id = u32.max_value() - u32(left) }
  for change in changes {
    apply(edit form, change) catch Refusal(_) {}
  }

  expect read_form(json.encode(form)) == form
}

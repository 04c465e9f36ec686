import json
import unicode
import ./totals { Totals }
import ./losses { Cut, loss_from, make_cut }
import ./merging { add_quarters }
import ./reach { reach_of }
import ./samples { Sixth }
import ./districts { Third }
import ./yearbook { read_yearbook }
import ./years { book_of, came_again, clinic, quarter_form, ridge, ridge_book, women }

fn names_in(book: Yearbook) -> List<Text> {
  book.quarters.map(form => form.villages.map(it => it.name).join(", "))
}

test "the next quarter follows the latest, and leaves the others whole" {
  var book = ridge_book()
  renumber(edit book, 0, 3)
  book.quarters[1].villages[0].population = 520
  before = copy book.quarters
  start_next_quarter(edit book, 0)
  expect book.numbers() == [2, 3, 4] and book.quarters[..2] == before
  expect book.latest().villages == [Village { id: ridge, name: "Ridge", population: 520 }]
  expect start_next_quarter(edit book, 0) fails Refusal.quarters_changed
}

test "a new year drops just the quarters that were agreed to" {
  var book = Yearbook { ..ridge_book([women(1), women(1), women(1), women(1)]), headline: 4 }
  expect start_next_year(edit book, "Q4 2027", 0) fails Refusal.quarters_changed
  start_next_year(edit book, "Q1 to Q4 of 2027", 0)
  expect book.period() == "Q1 2028" and book.headline is none

  // A tab that still shows the old Q1 can't write in the new one.
  expect change_quarter(edit book, 0, form => form.headline = 9) fails Refusal.quarter_gone
}

test "two quarters can't have the same number" {
  var book = ridge_book()
  expect renumber(edit book, 1, 1) fails Refusal.quarter_taken(1)
  renumber(edit book, 1, 2)
  expect book == ridge_book()
}

test "a village that's added under another quarter's name is that village" {
  var book = ridge_book()
  add_village(edit book, 0, "Lakeside", 300)
  add_village(edit book, 1, " LAKESIDE ", 320)
  expect add_village(edit book, 1, "lakeside", 1) fails Refusal.name_taken("lakeside")
  expect book.village_names() == ["Ridge", "Lakeside"]
  rename_village(edit book, 1, 3, "Lake End")
  expect names_in(book) == ["Ridge, Lake End", "Ridge, Lake End"]
}

test "a village that a hand-made file has with spaces round its name is added as that village" {
  var book = ridge_book()
  add_village(edit book, 0, "Lake", 300)
  book.quarters[0].villages[1].name = " Lake "
  add_village(edit book, 1, "lake", 300)
  expect book.village_names() == ["Ridge", " Lake "] and book.is_whole()
}

test "a village can't take the name of another, even one in a different quarter" {
  var book = ridge_book()
  add_village(edit book, 0, "Lakeside", 300)
  expect rename_village(edit book, 1, ridge, "lakeside") fails Refusal.name_elsewhere("Lakeside")
  expect rename_village(edit book, 0, ridge, "lakeside") fails Refusal.name_taken("lakeside")
  rename_village(edit book, 1, ridge, "RIDGE")
  expect names_in(book) == ["RIDGE, Lakeside", "RIDGE"]
}

test "a fact across quarters follows its village's name and its quarter's number" {
  var book = ridge_book()
  add_link(edit book, came_again(:everyone))
  rename_village(edit book, 0, ridge, "High Ridge")
  renumber(edit book, 0, 4)
  expect book.links == [Link { ..came_again(:everyone), village: "High Ridge" }] and book.is_whole()
}

// Each is made in one quarter, or to the year while that quarter is open.
type Step =
  | village(Third, Bool)
  | name(Sixth, Third, Bool)
  | population(Sixth, u8)
  | count(Sixth, u8)
  | drop_village(Sixth)
  | drop_clinic
  | number(Quarter)
  | link(Third, Third?)
  | next_quarter
  | file(Quarter, Third?)

fn spelled(at: Third, is_loud: Bool) -> Text {
  name = ["Ridge", "Lakeside", "Éden"][at]
  if is_loud { " {unicode.upper(name)}" } else { name }
}

fn take_step(edit book: Yearbook, id: Int, step: Step) {
  match step {
    :village(at, is_loud) => add_village(edit book, id, spelled(at, is_loud), 300)
    :name(village, at, is_loud) => rename_village(edit book, id, village, spelled(at, is_loud))
    :population(village, n) =>
      change_quarter(edit book, id, form => changes.set_population(edit form, village, n))
    :count(village, n) =>
      change_quarter(edit book, id, form => changes.set_count(edit form, village, clinic, women(n)))
    :drop_village(village) => cut_from(edit book, id, :remove_village(village))
    :drop_clinic => cut_from(edit book, id, :remove_activity(clinic))
    :number(number) => renumber(edit book, id, number)
    :link(other, at) => if other != id {
      link = came_again(:nobody, first: id + 1, second: other + 1)
      add_link(edit book, Link { ..link, village: at.map(it => spelled(it, false)) })
    }
    :next_quarter => start_next_quarter(edit book, 0)
    :file(number, answer) => {
      var file = ridge_book([women(9)])
      file.quarters[0].quarter = number
      answers = Map.of(file.village_names(), it => (it, answer.map(at => spelled(at, false))))
      add_quarters(edit book, file, answers, 0)
    }
  }
}

fn cut_from(edit book: Yearbook, id: Int, cut: Cut) {
  make_cut(edit book, id, cut, loss_from(book, id, cut))
}

fn figures_of(form: Form) -> (Totals?, Int?) { (reach_of(form)?.totals(), form.headline) }

test "after any steps the year can be read back, and none changes another quarter's figures" (
  steps: List<(Third, Step)>,
) {
  var book = Yearbook { ..ridge_book(), links: [came_again(:at_least, 5)] }
  for (id, step) in steps {
    before = copy book
    take_step(edit book, id, step) catch Refusal(_) { expect book == before }
    expect read_yearbook(json.encode(book)) == book
    for was in before.quarters.filter(it => it.id != id) {
      expect book.quarter(was.id).map(figures_of) == figures_of(was)
    }
  }
}

// One way to type one of three villages. The last differs from the first by more than a run's size.
data Spelling { village: Third, gap: Third, is_loud: Bool }

fn Spelling.typed(self) -> Text {
  name = plain(self).replace(" ", [" ", "  ", "\u{a0} \u{202f}"][@gap])
  if @is_loud { unicode.upper(name) } else { name }
}

fn plain(spelling: Spelling) -> Text { ["Old Ferry", "Far Hill Top", "OldFerry"][spelling.village] }

// The ways in which a name comes to a quarter.
type Naming = add(Third, Spelling) | rename(Third, Sixth, Spelling) | file(Quarter, Spelling)

// Returns false if it's refused.
fn give_name(edit book: Yearbook, naming: Naming, write: fn(Spelling) -> Text) -> Bool {
  match naming {
    :add(id, name) => add_village(edit book, id, write(name), 300)
    :rename(id, village, name) => rename_village(edit book, id, village, write(name))
    :file(number, name) => {
      file = book_of([quarter_form(number, [write(name)])])
      add_quarters(edit book, file, Map.of([write(name)], it => (it, none)), 0)
    }
  } catch Refusal(_) {
    return false
  }

  true
}

// For each quarter's villages, their places in the year's list.
fn who_is_who(book: Yearbook) -> List<List<Int>> {
  names = book.village_names()
  book.quarters.map(form => form.villages.filter_map(it => names.find(it.name)))
}

test "however names are spaced, the same villages result as if they were typed alike" (
  namings: List<Naming>,
) {
  var book = ridge_book(), alike = ridge_book()
  for naming in namings {
    expect give_name(edit book, naming, it => it.typed()) == give_name(edit alike, naming, plain)
    expect who_is_who(book) == who_is_who(alike) and book.is_whole()
  }
}

// An older build saved Q1 with both spellings, and Q2 with neither.
fn with_twins() -> Yearbook {
  var book = ridge_book()
  add_village(edit book, 0, "A", 300)
  add_village(edit book, 0, "B", 400)
  rename_villages(edit book, Map.of([("A", "Old Ferry"), ("B", "Old  Ferry")], it => it))
  book
}

test "villages that were saved with both spellings stay two, and each can still be changed" {
  var book = with_twins()
  expect read_yearbook(json.encode(book)) == book
  add_village(edit book, 0, "Lakeside", 300)
  rename_village(edit book, 0, ridge, "High Ridge")
  add_village(edit book, 1, "old  ferry", 400)
  rename_village(edit book, 0, 4, "OLD  FERRY")
  expect names_in(book) == ["High Ridge, Old Ferry, OLD  FERRY, Lakeside", "High Ridge, OLD  FERRY"]

  expect rename_village(edit book, 0, 4, "Old Ferry") fails Refusal.name_taken("Old Ferry")
  expect rename_village(edit book, 1, 3, "Old Ferry") fails Refusal.name_elsewhere("Old Ferry")
  rename_village(edit book, 0, 3, "New Ferry")
  expect names_in(book) == ["High Ridge, New Ferry, OLD  FERRY, Lakeside", "High Ridge, OLD  FERRY"]
}

test "of two spellings, a refusal names the first, and a third spacing is added as the first" {
  var book = with_twins()
  expect rename_village(edit book, 1, ridge, "Old  Ferry") fails Refusal.name_elsewhere("Old Ferry")
  add_village(edit book, 1, "old   ferry", 400)
  expect names_in(book)[1] == "Ridge, Old Ferry"
}

test "a file with both spellings keeps two villages, and matches those that are spaced alike" {
  var book = book_of([quarter_form(3, ["Old  Ferry"])])
  expect merging.unmatched(book, with_twins()) == ["Ridge", "Old Ferry"]
  add_quarters(edit book, with_twins(), Map.of(["Ridge", "Old Ferry"], it => (it, none)), 0)
  expect names_in(book) == ["Ridge, Old Ferry, Old  Ferry", "Ridge", "Old  Ferry"]

  add_quarters(edit book, book_of([quarter_form(4, ["OLD  FERRY"])]), Map(), 0)
  expect names_in(book)[3] == "Old  Ferry" and book.is_whole()
}

test "an activity's spaces still count" {
  form = quarter_form(1, ["Ridge"], [("Seed fair", women(1)), ("Seed  fair", women(2))])
  expect book_of([form]).is_whole()
}

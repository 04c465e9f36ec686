import ./years { came_again, ridge, ridge_form, women }

fn names_in(book: Yearbook) -> List<Text> {
  book.quarters.map(form => form.villages.map(it => it.name).join(", "))
}

test "the next quarter follows the latest, and leaves the others whole" {
  var book = ridge_form()
  renumber(edit book, 0, 3)
  book.quarters[1].villages[0].population = 520
  before = copy book.quarters
  start_next_quarter(edit book)
  expect book.numbers() == [2, 3, 4] and book.quarters[..2] == before
  expect book.latest().villages == [Village { id: ridge, name: "Ridge", population: 520 }]
  expect start_next_quarter(edit book) fails Refusal.quarters_changed
}

test "a new year drops just the quarters that were agreed to" {
  var book = Yearbook { ..ridge_form([women(1), women(1), women(1), women(1)]), headline: 4 }
  expect start_next_year(edit book, "Q4 2027") fails Refusal.quarters_changed
  start_next_year(edit book, "Q1 to Q4 of 2027")
  expect book.period() == "Q1 2028" and book.headline is none

  // A tab that still shows the old Q1 can't write in the new one.
  expect change_quarter(edit book, 0, form => form.headline = 9) fails Refusal.quarter_gone
}

test "two quarters can't have the same number" {
  var book = ridge_form()
  expect renumber(edit book, 1, 1) fails Refusal.quarter_taken(1)
  renumber(edit book, 1, 2)
  expect book == ridge_form()
}

test "a village that's added under another quarter's name is that village" {
  var book = ridge_form()
  add_village(edit book, 0, "Lakeside", 300)
  add_village(edit book, 1, " LAKESIDE ", 320)
  expect add_village(edit book, 1, "lakeside", 1) fails Refusal.name_taken("lakeside")
  expect book.village_names() == ["Ridge", "Lakeside"]
  rename_village(edit book, 1, 3, "Lake End")
  expect names_in(book) == ["Ridge, Lake End", "Ridge, Lake End"]
}

test "a village can't take the name of another, even one in a different quarter" {
  var book = ridge_form()
  add_village(edit book, 0, "Lakeside", 300)
  expect rename_village(edit book, 1, ridge, "lakeside") fails Refusal.name_taken("lakeside")
  rename_village(edit book, 1, ridge, "RIDGE")
  expect names_in(book) == ["RIDGE, Lakeside", "RIDGE"]
}

test "a fact across quarters follows its village's name and its quarter's number" {
  var book = ridge_form()
  add_link(edit book, came_again(:everyone))
  rename_village(edit book, 0, ridge, "High Ridge")
  renumber(edit book, 0, 4)
  expect book.links == [Link { ..came_again(:everyone), village: "High Ridge" }] and book.is_whole()
}

// A run of spaces in a village's name is one space.
import json
import test_tabs { css, open_tab }
import ../rules/years { book_of, quarter_form, women }
import ./driving {
  add_file, add_village, count_women, enter, go_to, open_book, open_file_of, range_in, saved_book,
  table_rows, year,
}

with test_tabs

// Q1 and Q2 spell the village differently. It has 300 people, and 200 women came to its clinic.
const spellings = [(1, "Old Ferry"), (2, "Old  Ferry")].map(
  ((number, name)) => quarter_form(number, [name], [("Clinic", women(200))], population: 300)
)

test "a second space doesn't make a second village" {
  tab = open_book(book_of(spellings[..1]))
  add_file(tab, json.encode(book_of(spellings[1..])))
  expect not tab.is_visible(css("dialog")) and range_in(tab, year) == "200 to 300"
  expect table_rows(tab, "People by village")
    == ["Old Ferry | 300 | 400 | 200 | 300", "Total | 300 | 400 | 200 | 300"]

  go_to(tab, each("Q1", "Q2"))
  add_village(tab, each("Old  Ferry", "Old\u{a0}Ferry"))
  expect tab.screen().contains("is already on the form.") and tab.count(css(".villages li")) == 1
  add_village(tab, "OldFerry")
  expect tab.count(css(".villages li")) == 2
}

test "however it's spaced, another quarter's village can be added, but its name can't be taken" {
  tab = open_book(book_of([quarter_form(1, ["Ridge", "Old Ferry"]), quarter_form(2, ["Ridge"])]))
  enter(tab, "Name of Ridge", "old  ferry")
  expect tab.is_visible("Another quarter has a different village called “Old Ferry”.")
  expect tab.value("Name of Ridge") == "Ridge"
  add_village(tab, "old  ferry")
  expect saved_book(tab).latest().villages.map(it => it.name) == ["Ridge", "Old Ferry"]
  expect tab.value("Name of Old Ferry") == "Old Ferry"
}

test "a form that was saved with both spellings keeps two villages, and can be changed" {
  book = book_of(spellings)
  is_file = each(false, true)
  tab = if is_file { open_tab("/") } else { open_book(book) }
  if is_file { open_file_of(tab, json.encode(book).bytes) }
  expect range_in(tab, year) == "400"
  go_to(tab, "Q2")
  count_women(tab, "Clinic in Old Ferry", "150")
  tab.reload()
  expect range_in(tab, year) == "350"
}

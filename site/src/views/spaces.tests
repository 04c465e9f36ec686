// A run of spaces in a village's name is one space.
import json
import test_tabs { css, open_tab }
import ../rules/form { Form }
import ../rules/yearbook { Yearbook }
import ../rules/years { entered }
import ./driving {
  add_file, add_village, count_women, go_to, open_book, open_file_of, range_in, table_rows, year,
}

with test_tabs

// The village has 300 people, and 200 women came to its clinic.
fn ferry(quarter: Int, name: Str) -> Form {
  var form: Form = entered(quarter, [name], [("Clinic", 200)]).latest()
  form.villages[0].population = 300
  form
}

test "a second space doesn't make a second village" {
  tab = open_book(Yearbook.of(ferry(1, "Old Ferry")))
  add_file(tab, json.encode(Yearbook.of(ferry(2, "Old  Ferry"))))
  expect not tab.is_visible(css("dialog")) and range_in(tab, year) == "200 to 300"
  expect table_rows(tab, "People by village")
    == ["Old Ferry | 300 | 400 | 200 | 300", "Total | 300 | 400 | 200 | 300"]

  go_to(tab, each("Q1", "Q2"))
  add_village(tab, each("Old  Ferry", "Old\u{a0}Ferry"))
  expect tab.screen().contains("is already on the form.") and tab.count(css(".villages li")) == 1
  add_village(tab, "OldFerry")
  expect tab.count(css(".villages li")) == 2
}

test "a form that was saved with both spellings keeps two villages, and can be changed" {
  book = Yearbook { quarters: [ferry(1, "Old Ferry"), Form { ..ferry(2, "Old  Ferry"), id: 1 }] }
  is_file = each(false, true)
  tab = if is_file { open_tab("/") } else { open_book(book) }
  if is_file { open_file_of(tab, json.encode(book).bytes) }
  expect range_in(tab, year) == "400"
  go_to(tab, "Q2")
  count_women(tab, "Clinic in Old Ferry", "150")
  tab.reload()
  expect range_in(tab, year) == "350"
}

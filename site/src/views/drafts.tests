// What's half filled in stays with the quarter and the form that it was typed for.
import json
import test_tabs { BrowserTab, css, role }
import ../rules/register { Line }
import ../rules/yearbook { Yearbook }
import ../rules/years { book_of, quarter_form, women }
import ./driving { add_file, fill_in_fact, go_to, open_book, range, replace_with, year }

with test_tabs

fn fact_values(tab: BrowserTab) -> List<Text> {
  ["In", "People", "Who came to", "Also came to"].map(box => tab.value(box))
}

const clinic_and_cash = [("Clinic", women(200)), ("Cash", women(100))]
const seeds_and_clinic = [("Seeds", women(200)), ("Clinic", women(100))]

fn in_q1_and_q2(activities: [(Str, Line)]) -> Yearbook {
  book_of([1, 2].map(number => quarter_form(number, ["Ridge"], activities)))
}

test "a half-filled fact stays with its quarter" {
  tab = open_book(book_of([quarter_form(1, ["Ridge", "Lake"], clinic_and_cash)]))
  add_file(tab, json.encode(book_of([quarter_form(2, ["Lake", "Ridge"], seeds_and_clinic)])))
  fill_in_fact(tab, "Exactly", "Clinic", "Cash", village: "Ridge", people: "80")
  as_left = fact_values(tab)

  go_to(tab, "Q2")
  expect fact_values(tab) == ["", "", "", ""]
  tab.click("Add fact")
  expect not tab.is_visible(css(".facts")) and range(tab) == "200 to 300"

  go_to(tab, "Q1")
  expect fact_values(tab) == as_left
  tab.click("Add fact")
  expect range(tab) == "220"
}

test "a half-filled fact goes with its form, within a quarter or across quarters" {
  (period, first, second, expected) = each(
    (year, "Clinic in Q2", "Clinic in Q1", "200 to 500"),
    ("Q2", "Clinic", "Cash", "200 to 300"),
  )
  tab = open_book(in_q1_and_q2(clinic_and_cash))
  go_to(tab, period)
  fill_in_fact(tab, "Exactly", first, second, village: "Ridge", people: "80")
  replace_with(tab, in_q1_and_q2(seeds_and_clinic))
  go_to(tab, period)
  expect fact_values(tab) == ["", "", "", ""]
  tab.click("Add fact")
  expect not tab.is_visible(css(".facts")) and range(tab) == expected
}

test "each quarter has its own drafts, which the browser asks about while it's on the form" {
  (part, box) = each(
    ("Villages", "New village"),
    ("Villages", "Population"),
    ("Attendance", "New activity"),
    ("Attendance", "Its age bands"),
    ("Repeats", "People"),
  )
  tab = open_book(in_q1_and_q2(clinic_and_cash))
  tab.click(role(:tab, part))
  blank = tab.value(box)
  tab.type(box, "12")
  go_to(tab, "Q1")
  expect tab.value(box) == blank
  tab.type(box, "34")
  go_to(tab, "Q2")
  expect tab.value(box) == "12"
  tab.type(box, blank)

  replace_with(tab, in_q1_and_q2(clinic_and_cash))
  go_to(tab, "Q1")
  expect tab.value(box) == blank
  is_undone = each(false, true)
  if is_undone {
    tab.click("Undo")
    go_to(tab, "Q1")
    expect tab.value(box) == "34"
    go_to(tab, "Q2")
  }

  tab.reload()
  expect tab.browser_messages().has("Leave site?") == is_undone
}

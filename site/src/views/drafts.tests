// What's half filled in stays with the quarter and the form that it was typed for.
import json
import test_tabs { BrowserTab, css, open_tab, role, wait }
import ../rules/form { Form }
import ../rules/yearbook { Yearbook }
import ../rules/years { entered }
import ./driving {
  add_file, count_women, enter, fill_in_fact, go_to, open_book, range, replace_with, year,
}

with test_tabs

fn fact_values(tab: BrowserTab) -> List<Text> {
  ["In", "People", "Who came to", "Also came to"].map(box => tab.value(box))
}

test "a half-filled fact stays with its quarter" {
  tab = open_book(entered(1, ["Ridge", "Lake"], [("Clinic", 200), ("Cash", 100)]))
  add_file(tab, json.encode(entered(2, ["Lake", "Ridge"], [("Seeds", 200), ("Clinic", 100)])))
  fill_in_fact(tab, "Exactly", "Clinic", "Cash", village: "Ridge", people: "80")
  as_left = fact_values(tab)

  go_to(tab, "Q2")
  expect fact_values(tab) == ["", "", "", ""]
  tab.click("Add fact")
  expect not tab.is_visible(css(".facts")) and range(tab) == "200 to 300"

  go_to(tab, "Q1")
  expect fact_values(tab) == as_left
  tab.click("Add fact")
  expect range(tab) == "220"
}

// In Ridge, 200 women came to the first activity and 100 to the second, in both Q1 and Q2.
fn half_year(first: Str, second: Str) -> Yearbook {
  form = entered(1, ["Ridge"], [(first, 200), (second, 100)]).latest()
  Yearbook { quarters: [copy form, Form { ..form, id: 1, quarter: 2 }] }
}

test "a half-filled fact goes with its form, within a quarter or across quarters" {
  (period, first, second, expected) = each(
    (year, "Clinic in Q2", "Clinic in Q1", "200 to 500"),
    ("Q2", "Clinic", "Cash", "200 to 300"),
  )
  tab = open_book(half_year("Clinic", "Cash"))
  go_to(tab, period)
  fill_in_fact(tab, "Exactly", first, second, village: "Ridge", people: "80")
  replace_with(tab, half_year("Seeds", "Clinic"))
  go_to(tab, period)
  expect fact_values(tab) == ["", "", "", ""]
  tab.click("Add fact")
  expect not tab.is_visible(css(".facts")) and range(tab) == expected
}

test "each quarter has its own drafts, which the browser asks about while it's on the form" {
  (part, box) = each(
    ("Villages", "New village"),
    ("Villages", "Population"),
    ("Attendance", "New activity"),
    ("Attendance", "Its age bands"),
    ("Repeats", "People"),
  )
  tab = open_book(half_year("Clinic", "Cash"))
  tab.click(role(:tab, part))
  blank = tab.value(box)
  tab.type(box, "12")
  go_to(tab, "Q1")
  expect tab.value(box) == blank
  tab.type(box, "34")
  go_to(tab, "Q2")
  expect tab.value(box) == "12"
  tab.type(box, blank)

  replace_with(tab, half_year("Clinic", "Cash"))
  go_to(tab, "Q1")
  expect tab.value(box) == blank
  is_undone = each(false, true)
  if is_undone {
    tab.click("Undo")
    go_to(tab, "Q1")
    expect tab.value(box) == "34"
    go_to(tab, "Q2")
  }

  tab.reload()
  expect tab.browser_messages().has("Leave site?") == is_undone
}

const not_saved = "Your counts weren't saved."

fn type_men_in_ridge() -> BrowserTab {
  tab = open_book(entered(1, ["Ridge"], [("Clinic", 200)]))
  tab.click(role(:tab, "Attendance"))
  tab.click("Clinic in Ridge")
  tab.type("Male, 18–59", "77")
  tab
}

test "a register's counts aren't saved in a file that another tab has opened" {
  (tab, other) = (type_men_in_ridge(), open_tab("/"))
  replace_with(other, entered(3, ["Hill"], [("Seeds", 10)]))

  // The officer may not look at the first tab for a while.
  wait(10m)
  if tab.is_visible("Save counts") { tab.click("Save counts") }
  expect range(tab) == "10" and range(other) == "10"
  expect tab.screen().contains(not_saved)
}

test "a register's counts are saved though its village was renamed, and another count changed" {
  (tab, other) = (type_men_in_ridge(), open_tab("/"))
  enter(other, "Name of Ridge", "Upper Ridge")
  count_women(other, "Clinic in Upper Ridge", "210")
  tab.click("Save counts")
  expect range(tab) == "287" and range(other) == "287" and not tab.screen().contains(not_saved)
}

test "a register that goes says nothing if no count was waiting to be saved" {
  tab = type_men_in_ridge()
  match each("saved", "canceled", "put back") {
    "saved" => tab.click("Save counts")
    "canceled" => tab.click("Cancel")
    else => tab.type("Male, 18–59", "")
  }

  if not tab.is_visible("Save counts") and each(false, true) { tab.click("Clinic in Ridge") }
  replace_with(open_tab("/"), entered(3, ["Hill"], [("Seeds", 10)]))
  expect not tab.is_visible("Save counts") and not tab.screen().contains(not_saved)
}

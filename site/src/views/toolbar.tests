import json
import test_tabs { css, open_tab }
import ../rules/samples { fifty_came_to_both }
import ../rules/years { book_of, quarter_form }
import ./driving { add_village, enter, open_book, open_file_of, pick, range, remove }

with test_tabs

test "Undo brings back a village with its counts and facts, and Redo removes it again" {
  tab = open_tab("/")
  expect tab.is_disabled("Undo")
  remove(tab, "Kalemba")
  tab.click("Undo")
  expect range(tab) == "1,980 to 2,495"
  tab.click("Redo")
  expect range(tab) == "1,000 to 1,385"
}

test "Undo keeps just the last 100 changes" {
  set_time_limit(120s)
  tab = open_book(book_of([quarter_form(1, ["Ridge"])]))
  for population in 501..=601 { enter(tab, "Population of Ridge", "{population}") }

  for _ in 0..100 { tab.click("Undo") }

  expect tab.is_disabled("Undo") and tab.value("Population of Ridge") == "501"
}

test "a form that has been changed isn't replaced without asking" {
  tab = open_tab("/")
  enter(tab, "Population of Mwanda", "600")
  pick(tab, each("Start a blank form", "Start the next quarter", "Show the example"))
  tab.click("Cancel")
  expect range(tab) == "1,980 to 2,395"
}

test "the example is replaced without asking, even once it's been shown again or put back" {
  tab = open_tab("/")
  pick(tab, "Show the example")
  if each(false, true) {
    add_village(tab, "Far Hill")
    tab.click("Undo")
  }

  pick(tab, "Start a blank form")
  expect not tab.is_visible("Replace") and range(tab) == ""
}

test "the next quarter has the same villages, and no counts" {
  tab = open_tab("/")
  pick(tab, "Start the next quarter")
  tab.click("Replace")
  expect (tab.value("Quarter"), tab.value("Year")) == ("1", "2027")
  expect tab.value("Population of Mwanda") == "700" and range(tab) == ""
}

test "a saved file opens in another browser" {
  tab = open_tab("/")
  remove(tab, "Kalemba")
  pick(tab, "Save to a file")
  file = tab.downloads()[0]
  expect file.name == "people-reached-Q4-2026.json"
  office = open_tab("/", browser: "office")
  open_file_of(office, file.body)
  expect range(office) == "1,000 to 1,385"
}

test "a file whose ids have run out opens, and can be added to" {
  tab = open_tab("/")
  open_file_of(tab, json.encode(Form { ..fifty_came_to_both(), last_id: 4294967295 }).bytes)
  add_village(tab, "Far Hill")
  tab.reload()
  expect range(tab) == "150" and tab.count(css(".villages li")) == 2
}

test "any other file is refused" {
  tab = open_tab("/")
  open_file_of(tab, each("\{}", "village,population").bytes)
  expect tab.is_visible("That file isn't a form that this page saved.")
  expect range(tab) == "1,980 to 2,495"
}

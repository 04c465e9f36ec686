import json
import test_tabs { BrowserTab, css, open_tab, role }
import ../rules/years { ridge_book, women }
import ./driving {
  count_women, enter, go_to, open_book, open_file_of, pick, question, range, range_in,
  saved_sole_quarter, stored_as,
}

with test_tabs

fn open_period(tab: BrowserTab) -> List<Text> {
  tab.texts(css(".quarters [aria-pressed=true], .quarters p"))
}

test "the next quarter is opened with no question, and the one before is kept" {
  tab = open_book(ridge_book([women(200)]))
  expect not tab.is_visible(css(".quarters"))
  pick(tab, "Start the next quarter")
  expect question(tab) == "" and open_period(tab) == ["Q2", "Q2 2027"] and range(tab) == ""
  count_women(tab, "Clinic in Ridge", "150")
  expect range(tab) == "150" and range_in(tab, "Q1") == "200"
  expect open_period(tab) == ["Q1", "Q1 2027"]

  pick(tab, "Start the next quarter")
  expect open_period(tab) == ["Q3", "Q3 2027"]
  tab.click("Undo")
  expect open_period(tab) == ["Q2", "Q2 2027"] and range(tab) == "150"
}

test "every quarter is in a saved file, and has its own report" {
  tab = open_book(ridge_book())
  pick(tab, "Save to a file")
  expect tab.downloads()[0].name == "people-reached-Q1-Q2-2027.json"
  office = open_tab("/", browser: "office")
  open_file_of(office, tab.downloads()[0].body)
  office.click(role(:tab, "Report"))
  expect office.has_text(css(".finding"), "In Q2 2027, the project reached exactly 150 people")
  go_to(office, "Q1")
  expect office.has_text(css(".finding"), "In Q1 2027, the project reached exactly 200 people")
}

test "a quarter keeps its own figures and officer, and shares the project and the year" {
  tab = open_book(ridge_book())
  boxes = ["Population of Ridge", "Your headline", "Field officer", "Project", "District", "Year"]
  for box in boxes { enter(tab, box, "2030") }

  go_to(tab, "Q1")
  expect boxes.map(box => tab.value(box)) == ["500", "", "", "2030", "2030", "2030"]
}

test "a quarter stays open when it's renumbered, but can't take another's number" {
  tab = open_book(ridge_book())
  tab.type("Quarter", "Q1")
  expect tab.is_visible("The form already has Q1.") and tab.value("Quarter") == "2"
  go_to(tab, "Q1")
  tab.type("Quarter", "Q3")
  expect open_period(tab) == ["Q3", "Q3 2027"] and range(tab) == "200"
  expect tab.texts(css(".quarters button"))[..2] == ["Q2", "Q3"]
}

test "after Q4, a new year asks first and names the quarters that would go" {
  book = ridge_book([women(200), women(200), women(200), women(200)])
  tab = open_book(book)
  go_to(tab, "Q2")
  pick(tab, "Start the next quarter")
  expect question(tab).starts_with("Start Q1 2028, with the same villages and activities?")
  expect question(tab).contains("Q1 to Q4 of 2027 would go")
  tab.click("Cancel")
  expect tab.stored(:unsent, stored_as) == json.encode(book)
  pick(tab, "Start the next quarter")
  tab.click("Replace")
  expect saved_sole_quarter(tab)?.period() == "Q1 2028" and range(tab) == ""
  tab.click("Undo")
  expect range_in(tab, "Q2") == "200"
}

test "an entry that's left for another quarter's button is saved in its own" {
  tab = open_book(ridge_book())
  tab.type("Population of Ridge", "520")
  go_to(tab, "Q1")
  expect tab.value("Population of Ridge") == "500"
  tab.click("Undo")
  expect tab.is_visible("That changed Q2.")
  tab.click("Redo")
  go_to(tab, "Q2")
  expect tab.value("Population of Ridge") == "520"
}

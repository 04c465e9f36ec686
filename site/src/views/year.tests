// The year to date's range and headline, as an officer would enter and correct its quarters.
import test_tabs { BrowserTab, css, open_tab, role }
import ../rules/years { ridge_book }
import ./driving {
  add_activity, add_village, count_women, enter, go_to, open_book, open_file_of, open_year, pick,
  problems, range_in, year,
}

with test_tabs

fn ranges(tab: BrowserTab) -> List<Text> { ["Q1", "Q2", year].map(it => range_in(tab, it)) }

fn enter_ridge_book() -> BrowserTab {
  tab = open_tab("/")
  tab.click("Start your own form")
  tab.type("Quarter", "Q1")
  enter(tab, "Year", "2027")
  add_village(tab, "Ridge", "500")
  add_activity(tab, "Clinic")
  count_women(tab, "Clinic in Ridge", "200")
  pick(tab, "Start the next quarter")
  count_women(tab, "Clinic in Ridge", "150")
  tab
}

test "two quarters give the year a range, which outlasts a reload and a file" {
  tab = enter_ridge_book()
  expect ranges(tab) == ["200", "150", "200 to 350"]
  expect tab.texts(css(".quarters [aria-pressed=true], .quarters p")) == [year, "Q1 and Q2 of 2027"]
  tab.reload()
  expect ranges(tab) == ["200", "150", "200 to 350"]
  pick(tab, "Save to a file")
  office = open_tab("/", browser: "office")
  open_file_of(office, tab.downloads()[0].body)
  expect ranges(office) == ["200", "150", "200 to 350"]
}

test "the year has its own headline, which is challenged just outside its range" {
  tab = open_year(ridge_book())
  for (headline, is_challenged) in [("199", true), ("200", false), ("350", false), ("351", true)] {
    enter(tab, "Your headline", headline)
    expect tab.is_visible(css(".summary .verdict.challenged")) == is_challenged
  }

  go_to(tab, "Q2")
  expect tab.value("Your headline") == ""
  tab.click("Say “at least 150”")
  go_to(tab, year)
  expect tab.value("Your headline") == "351"
  go_to(tab, "Q2")
  tab.double_click("Undo")
  expect tab.is_visible("That changed the year to date.")
}

test "a village that's renamed is still one village" {
  tab = open_book(ridge_book())
  enter(tab, "Name of Ridge", "High Ridge")
  expect range_in(tab, year) == "200 to 350"
  expect tab.texts(css(".scale .figure"))[..2] == ["350", "500"]
  go_to(tab, "Q1")
  expect tab.value("Name of High Ridge") == "High Ridge"
}

test "correcting a quarter changes the year, and no other quarter" {
  tab = open_book(ridge_book())
  go_to(tab, "Q1")
  count_women(tab, "Clinic in Ridge", "400")
  expect ranges(tab) == ["400", "150", "400 to 500"]
  go_to(tab, "Q2")
  tab.click(role(:tab, "Villages"))
  enter(tab, "Population of Ridge", "520")
  expect range_in(tab, year) == "400 to 520"
  pick(tab, "Start the next quarter")
  enter(tab, "Population of Ridge", "900")
  expect range_in(tab, year) == "400 to 520"
  go_to(tab, "Q1")
  expect tab.value("Population of Ridge") == "500"
  enter(tab, "Population of Ridge", "")
  expect ranges(tab) == ["", "150", ""]
  expect problems(tab) == ["Ridge, Q1: Enter its population, since people attended there."]
}

// What becomes of a half-made entry when another tab changes the form. meanwhile.tests tries every
// kind of entry against every kind of change, and these look at what the officer then sees.
import test_tabs { BrowserTab, css, open_tab, role, wait }
import ../rules/years { book_of, quarter_form, ridge_book, women }
import ../views/driving {
  asks_at_reload, count_women, enter, fill_in_fact, go_to, open_book, open_part, open_year, pick,
  range, range_in, remove, replace_with, saved_sole_quarter, store_form,
}

with test_tabs

test "an entry outlasts another tab's change, and is asked about unless its box has gone" {
  (tab, other) = (open_tab("/"), open_tab("/"))
  tab.type("Population of Mwanda", "777")
  is_kept = each(false, true)
  if is_kept { enter(other, "Population of Mwanda", "600") } else { remove(other, "Mwanda") }
  expect tab.screen().contains("777") == is_kept and asks_at_reload(tab) == is_kept
}

test "a register that's open in one tab is saved on top of another tab's work" {
  tab = open_part("Attendance")
  tab.click("Cash grants in Old Ferry")
  tab.type("Male, 18–59", "25")
  other = open_tab("/")
  remove(other, "Kalemba")
  tab.click("Save counts")
  expect range(tab) == "1,010 to 1,395" and range(other) == "1,010 to 1,395"
}

test "saving a register doesn't put back the counts that another tab has changed in it" {
  (tab, other) = (open_part("Attendance"), open_part("Attendance"))
  tab.click("Cash grants in Old Ferry")
  tab.type("Male, 18–59", "25")
  other.click("Cash grants in Old Ferry")
  other.type("Female, 18–59", "90")
  other.click("Save counts")
  tab.click("Save counts")
  other.click("Cash grants in Old Ferry")
  expect (other.value("Female, 18–59"), other.value("Male, 18–59")) == ("90", "25")
}

test "counts go in the quarter that they were typed in, whatever another tab does meanwhile" {
  tab = open_book(ridge_book())
  other = open_tab("/")
  tab.click(role(:tab, "Attendance"))
  tab.click("Clinic in Ridge")
  expect tab.is_visible("Clinic in Ridge, Q2")
  tab.type("Female, 18–59", "160")
  pick(other, "Start the next quarter")
  go_to(other, "Q2")
  other.type("Quarter", "Q4")
  tab.click("Save counts")
  expect ["Q1", "Q3", "Q4"].map(it => range_in(other, it)) == ["200", "", "160"]
}

test "counts for a quarter that has gone aren't saved in another" {
  tab = open_book(ridge_book())
  tab.click(role(:tab, "Attendance"))
  tab.click("Clinic in Ridge")
  tab.type("Female, 18–59", "160")
  (first, is_heard) = (ridge_book([women(200)]).latest(), each(false, true))
  store_form(tab, first, is_heard)
  if not is_heard { tab.click("Save counts") }
  expect saved_sole_quarter(tab) == first and not tab.is_visible("Save counts")
  expect tab.screen().contains("Your counts weren't saved.")
}

const not_saved = "Your counts weren't saved."

fn type_men_in_ridge() -> BrowserTab {
  tab = open_book(book_of([quarter_form(1, ["Ridge"], [("Clinic", women(200))])]))
  tab.click(role(:tab, "Attendance"))
  tab.click("Clinic in Ridge")
  tab.type("Male, 18–59", "77")
  tab
}

test "a register's counts aren't saved in a file that another tab has opened" {
  (tab, other) = (type_men_in_ridge(), open_tab("/"))
  replace_with(other, book_of([quarter_form(3, ["Hill"], [("Seeds", women(10))])]))

  // The officer may not look at the first tab for a while.
  wait(10m)
  if tab.is_visible("Save counts") { tab.click("Save counts") }
  expect range(tab) == "10" and range(other) == "10"
  expect tab.screen().contains(not_saved)
}

test "a register's counts are saved though its village was renamed, and another count changed" {
  (tab, other) = (type_men_in_ridge(), open_tab("/"))
  enter(other, "Name of Ridge", "Upper Ridge")
  count_women(other, "Clinic in Upper Ridge", "210")
  tab.click("Save counts")
  expect range(tab) == "287" and range(other) == "287" and not tab.screen().contains(not_saved)
}

test "a register that goes says nothing if no count was waiting to be saved" {
  tab = type_men_in_ridge()
  match each("saved", "canceled", "put back") {
    "saved" => tab.click("Save counts")
    "canceled" => tab.click("Cancel")
    else => tab.type("Male, 18–59", "")
  }

  if not tab.is_visible("Save counts") and each(false, true) { tab.click("Clinic in Ridge") }
  replace_with(open_tab("/"), book_of([quarter_form(3, ["Hill"], [("Seeds", women(10))])]))
  expect not tab.is_visible("Save counts") and not tab.screen().contains(not_saved)
}

test "a fact whose village has gone meanwhile isn't dropped in silence" {
  tab = open_part("Repeats")
  tab.click("Answer for Tessero")
  tab.type("People", "100")
  remove(open_tab("/"), "Tessero")
  tab.click("Add fact")
  expect tab.is_visible("Choose the village where that number was counted.")
  expect tab.value("People") == "100"
}

test "a half-filled fact follows its village's name, and never widens to every village" {
  tab = open_year(ridge_book())
  fill_in_fact(tab, "Everyone", "Clinic in Q2", "Clinic in Q1", village: "Ridge")
  other = open_tab("/")
  enter(other, "Name of Ridge", "High Ridge")
  expect tab.value("In") == "High Ridge"

  for quarter in ["Q1", "Q2"] {
    go_to(other, quarter)
    remove(other, "High Ridge")
  }

  tab.click("Add fact")
  expect tab.is_visible("Choose a village that's in both quarters.")
  tab.type("In", "Every village")
  tab.click("Add fact")
  expect tab.texts(css(".facts p"))
    == ["In every village, everyone at Clinic in Q2 also came to Clinic in Q1."]
}

import test_tabs { BrowserTab, css, open_tab }
import ../rules/changes { set_count }
import ../rules/year_changes { add_village, rename_village, renumber }
import ../rules/years { clinic, ridge, ridge_book, women }
import ./driving {
  add_file, enter, open_book, range_in, replace_with, saved_sole_quarter, table_rows, year,
}

with test_tabs

// This is what the build before years saved for Q1 2027.
const older_file = `{"project":"","district":"","officer":"","quarter":1,"year":2027,"villages":[`
  + `{"id":1,"name":"Ridge","population":500,"registers":[{"activity":3,"lines":[`
  + `{"sex":"female","ages":{"from":18,"until":60},"people":200}]}]},`
  + `{"id":2,"name":"Lakesyde","population":300,"registers":[{"activity":3,"lines":[`
  + `{"sex":"female","ages":{"from":18,"until":60},"people":100}]}]}],`
  + `"activities":[{"id":3,"name":"Clinic","bands":[{"from":0,"until":5},{"from":5,"until":18},`
  + `{"from":18,"until":60},{"from":60,"until":150}]}],"facts":[],"is_example":false,"last_id":3}`

// Q2 alone, with 150 women in "ridge" and 60 in Lakeside.
fn second_quarter() -> Yearbook {
  var book = ridge_book([women(150)])
  renumber(edit book, 0, 2)
  rename_village(edit book, 0, ridge, "ridge")
  add_village(edit book, 0, "Lakeside", 300)
  set_count(edit book.quarters[0], 3, clinic, women(60))
  book
}

fn refusal(tab: BrowserTab) -> Text { tab.texts(css("dialog [role=alert]")).join("") }

test "adding a file asks about the village that matches none, and Cancel changes nothing" {
  tab = open_book(second_quarter())
  add_file(tab, older_file)
  expect tab.count(css("dialog select")) == 1 and tab.value("Lakesyde") == ""
  tab.click("Add quarters")
  expect refusal(tab) == "Say which village “Lakesyde” is, or that it's another."
  tab.type("Lakesyde", "Lakeside")
  tab.click("Cancel")
  expect saved_sole_quarter(tab) == second_quarter().latest() and tab.is_disabled("Undo")
}

test "a village that matches none is one of the form's, or another, and the file goes in once" {
  (answer, range, villages) =
    each(("Lakeside", "300 to 510", 2), ("Another village", "360 to 510", 3))
  tab = open_book(second_quarter())
  add_file(tab, older_file)
  tab.type("Lakesyde", answer)
  tab.click("Add quarters")
  expect ["Q1", "Q2", year].map(it => range_in(tab, it)) == ["300", "210", range]
  expect table_rows(tab, "People by village").size == villages + 1

  add_file(tab, older_file)
  expect refusal(tab) == "The form already has Q1."
  tab.click("Cancel")
  tab.click("Undo")
  expect saved_sole_quarter(tab) == second_quarter().latest()
}

test "a file for another year is refused, and so is one that isn't a form" {
  (text, reason) = each(
    (
      older_file.replace(`"quarter":1,"year":2027`, `"quarter":3,"year":2026`),
      "That file is for 2026, but this form is for 2027.",
    ),
    (older_file.replace(`"year":2027,`, ""), "That file has no year, but this form is for 2027."),
    ("village,population", "That file isn't a form that this page saved."),
  )
  tab = open_book(second_quarter())
  add_file(tab, text)
  expect refusal(tab) == reason and saved_sole_quarter(tab) == second_quarter().latest()
}

test "a file whose villages all match is added at once" {
  tab = open_book(second_quarter())
  add_file(tab, older_file.replace("Lakesyde", "LAKESIDE"))
  expect not tab.is_visible(css("dialog")) and range_in(tab, year) == "300 to 510"
}

test "two of a file's villages can't both be the same one" {
  tab = open_book(second_quarter())
  add_file(tab, older_file.replace("Ridge", "Rigde"))
  for name in ["Rigde", "Lakesyde"] { tab.type(name, "Lakeside") }

  tab.click("Add quarters")
  expect refusal(tab)
    == "“Rigde” and “Lakesyde” are both in the file, so they can't be the same village."
  tab.type("Rigde", "ridge")
  tab.click("Add quarters")
  expect range_in(tab, year) == "300 to 510"
}

test "what another tab does while the page is asking is taken into account" {
  tab = open_book(second_quarter())
  other = open_tab("/")
  add_file(tab, older_file)
  tab.type("Lakesyde", "Lakeside")
  is_renamed = each(false, true)
  if is_renamed {
    enter(other, "Name of Lakeside", "Lake End")
  } else {
    other.type("Quarter", "Q1")
  }

  tab.click("Add quarters")
  expect refusal(tab)
    .starts_with(if is_renamed { "Say which village" } else { "The form already has Q1" })
  expect saved_sole_quarter(tab) is not none
}

test "the answers about a file's villages go with the form that they were given for" {
  tab = open_book(second_quarter())
  add_file(tab, older_file)
  tab.type("Lakesyde", "Lakeside")
  replace_with(open_tab("/"), second_quarter())
  expect tab.value("Lakesyde") == ""
}

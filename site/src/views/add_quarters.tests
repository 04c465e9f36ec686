import test_tabs { css }
import ../rules/years { older_file, second_quarter }
import ./driving { add_file, open_book, range_in, refusal, saved_sole_quarter, table_rows, year }

with test_tabs

test "adding a file asks about the village that matches none, and Cancel changes nothing" {
  tab = open_book(second_quarter())
  add_file(tab, older_file)
  expect tab.count(css("dialog select")) == 1 and tab.value("Lakesyde") == ""
  tab.click("Add quarters")
  expect refusal(tab) == "Say which village “Lakesyde” is, or that it's another."
  tab.type("Lakesyde", "Lakeside")
  tab.click("Cancel")
  expect saved_sole_quarter(tab) == second_quarter().latest() and tab.is_disabled("Undo")
}

test "a village that matches none is one of the form's, or another, and the file goes in once" {
  (answer, range, villages) =
    each(("Lakeside", "300 to 510", 2), ("Another village", "360 to 510", 3))
  tab = open_book(second_quarter())
  add_file(tab, older_file)
  tab.type("Lakesyde", answer)
  tab.click("Add quarters")
  expect ["Q1", "Q2", year].map(it => range_in(tab, it)) == ["300", "210", range]
  expect table_rows(tab, "People by village").size == villages + 1

  add_file(tab, older_file)
  expect refusal(tab) == "The form already has Q1."
  tab.click("Cancel")
  tab.click("Undo")
  expect saved_sole_quarter(tab) == second_quarter().latest()
}

test "a file for another year is refused, and so is one that isn't a form" {
  (text, reason) = each(
    (
      older_file.replace(`"quarter":1,"year":2027`, `"quarter":3,"year":2026`),
      "That file is for 2026, but this form is for 2027.",
    ),
    (older_file.replace(`"year":2027,`, ""), "That file has no year, but this form is for 2027."),
    ("village,population", "That file isn't a form that this page saved."),
  )
  tab = open_book(second_quarter())
  add_file(tab, text)
  expect refusal(tab) == reason and saved_sole_quarter(tab) == second_quarter().latest()
}

test "a file whose villages all match is added at once" {
  tab = open_book(second_quarter())
  add_file(tab, older_file.replace("Lakesyde", "LAKESIDE"))
  expect not tab.is_visible(css("dialog")) and range_in(tab, year) == "300 to 510"
}

test "two of a file's villages can't both be the same one" {
  tab = open_book(second_quarter())
  add_file(tab, older_file.replace("Ridge", "Rigde"))
  for name in ["Rigde", "Lakesyde"] { tab.type(name, "Lakeside") }

  tab.click("Add quarters")
  expect refusal(tab)
    == "“Rigde” and “Lakesyde” are both in the file, so they can't be the same village."
  tab.type("Rigde", "ridge")
  tab.click("Add quarters")
  expect range_in(tab, year) == "300 to 510"
}

// What another tab does while the page is waiting for an answer.
import test_tabs { css, open_tab, role }
import ../rules/changes
import ../rules/example { example }
import ../rules/form { Fact }
import ../rules/samples { line }
import ../rules/years { older_file, ridge_book, second_quarter, women }
import ../views/driving {
  add_file, add_village, enter, open_book, pick, question, refusal, replace_with,
  saved_sole_quarter, store_form,
}

with test_tabs

test "a yes doesn't cover what another tab enters while the page is asking" {
  // In the example, Kalemba's id is 1, and those of two activities are 5 and 6.
  var theirs = example
  (control, is_fact) = each(
    ("Kalemba", false),
    ("Kalemba", true),
    ("Cash grants", false),
    ("Cash grants", true),
    ("18+", false),
  )
  if is_fact {
    fact = Fact { share: :at_most, people: 400, first: 5, second: 6, village: 1 }
    changes.add_fact(edit theirs, fact)
  } else {
    changes.set_count(edit theirs, 1, 6, line(1, :unknown, "60+"))
  }

  tab = open_tab("/")
  if control != "Kalemba" { tab.click(role(:tab, "Attendance")) }
  if control == "18+" {
    enter(tab, "Age bands of Cash grants", control)
  } else {
    tab.click("Remove {control}")
  }

  store_form(tab, theirs, is_heard: each(false, true))
  tab.click(if control == "18+" { "Change the bands" } else { "Remove" })
  expect saved_sole_quarter(tab) == theirs and question(tab) == ""
  expect tab.is_visible("Another tab has entered more that would be lost, so nothing was changed.")
}

test "the next quarter has a village that was added while the page was asking" {
  (tab, other) = (open_tab("/"), open_tab("/"))
  tab.click("Hide")
  pick(tab, "Start the next quarter")
  add_village(other, "Far Hill")
  tab.click("Replace")
  expect tab.value("Quarter") == "1" and tab.count(css(".villages li")) == 5
}

test "a new year that another tab started meanwhile isn't wiped" {
  tab = open_book(ridge_book([women(200), women(200), women(200), women(200)]))
  pick(tab, "Start the next quarter")
  theirs = ridge_book([women(7)]).latest()
  store_form(tab, theirs, is_heard: each(false, true))
  tab.click("Replace")
  expect saved_sole_quarter(tab) == theirs
  expect tab.is_visible("Another tab has changed the form's quarters, so nothing was changed.")
}

test "what another tab does while the page is asking is taken into account" {
  tab = open_book(second_quarter())
  other = open_tab("/")
  add_file(tab, older_file)
  tab.type("Lakesyde", "Lakeside")
  is_renamed = each(false, true)
  if is_renamed {
    enter(other, "Name of Lakeside", "Lake End")
  } else {
    other.type("Quarter", "Q1")
  }

  tab.click("Add quarters")
  expect refusal(tab)
    .starts_with(if is_renamed { "Say which village" } else { "The form already has Q1" })
  expect saved_sole_quarter(tab) is not none
}

test "the answers about a file's villages go with the form that they were given for" {
  tab = open_book(second_quarter())
  add_file(tab, older_file)
  tab.type("Lakesyde", "Lakeside")
  replace_with(open_tab("/"), second_quarter())
  expect tab.value("Lakesyde") == ""
}

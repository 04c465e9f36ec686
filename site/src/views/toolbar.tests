import json
import test_tabs { css, open_tab }
import ../rules/samples { fifty_came_to_both }
import ./driving { add_village, enter, open_file_of, pick, range, remove, stored_as }

with test_tabs

test "Undo brings back a village with its counts and facts, and Redo removes it again" {
  tab = open_tab("/")
  expect tab.is_disabled("Undo")
  remove(tab, "Kalemba")
  tab.click("Undo")
  expect range(tab) == "1,980 to 2,495"
  tab.click("Redo")
  expect range(tab) == "1,000 to 1,385"
}

test "Undo can't erase what another tab has done" {
  (tab, other) = (open_tab("/"), open_tab("/"))
  remove(tab, "Kalemba")
  remove(other, "Mwanda")
  expect range(tab) == "460 to 685" and tab.is_disabled("Undo")
}

test "a tab that slept through another's save doesn't erase it" {
  (tab, other) = (open_tab("/"), open_tab("/", browser: "elsewhere"))
  enter(tab, "Project", "Upland")
  remove(other, "Kalemba")
  tab.store(:unsent, stored_as, other.stored(:unsent, stored_as), is_heard: false)
  if each(true, false) { enter(tab, "Field officer", "Ines") } else { tab.click("Undo") }
  expect range(tab) == "1,000 to 1,385"
  tab.reload()
  expect range(tab) == "1,000 to 1,385"
}

test "a tab that slept on the example asks before it replaces the form that's been saved since" {
  (tab, other) = (open_tab("/"), open_tab("/", browser: "elsewhere"))
  remove(other, "Kalemba")
  tab.store(:unsent, stored_as, other.stored(:unsent, stored_as), is_heard: false)
  pick(tab, each("Start a blank form", "Start the next quarter", "Show the example"))
  tab.click("Cancel")
  expect range(tab) == "1,000 to 1,385"
}

test "a tab that catches up in order to ask can't then undo the save that it had missed" {
  (tab, other) = (open_tab("/"), open_tab("/", browser: "elsewhere"))
  enter(tab, "Project", "Upland")
  enter(other, "Population of Mwanda", "600")
  tab.store(:unsent, stored_as, other.stored(:unsent, stored_as), is_heard: false)
  pick(tab, "Start a blank form")
  tab.click("Cancel")
  expect range(tab) == "1,980 to 2,395" and tab.is_disabled("Undo")
}

test "the next quarter has a village that was added while the page was asking" {
  (tab, other) = (open_tab("/"), open_tab("/"))
  tab.click("Hide")
  pick(tab, "Start the next quarter")
  add_village(other, "Far Hill")
  tab.click("Replace")
  expect tab.value("Quarter") == "1" and tab.count(css(".villages li")) == 5
}

test "a form that has been changed isn't replaced without asking" {
  tab = open_tab("/")
  enter(tab, "Population of Mwanda", "600")
  pick(tab, each("Start a blank form", "Start the next quarter", "Show the example"))
  tab.click("Cancel")
  expect range(tab) == "1,980 to 2,395"
}

test "the example is replaced without asking, even once it's been shown again or put back" {
  tab = open_tab("/")
  pick(tab, "Show the example")
  if each(false, true) {
    add_village(tab, "Far Hill")
    tab.click("Undo")
  }

  pick(tab, "Start a blank form")
  expect not tab.is_visible("Replace") and range(tab) == ""
}

test "a tab that slept through a new form says so when it's changed, and then shows that form" {
  (tab, other) = (open_tab("/"), open_tab("/", browser: "elsewhere"))
  other.click("Start your own form")
  tab.store(:unsent, stored_as, other.stored(:unsent, stored_as), is_heard: false)
  enter(tab, "Project", "Upland")
  expect tab.is_visible("Another tab has replaced the form, so nothing was changed.")
  expect range(tab) == "" and tab.value("Project") == ""
}

test "the next quarter has the same villages, and no counts" {
  tab = open_tab("/")
  pick(tab, "Start the next quarter")
  tab.click("Replace")
  expect (tab.value("Quarter"), tab.value("Year")) == ("1", "2027")
  expect tab.value("Population of Mwanda") == "700" and range(tab) == ""
}

test "a saved file opens in another browser" {
  tab = open_tab("/")
  remove(tab, "Kalemba")
  pick(tab, "Save to a file")
  file = tab.downloads()[0]
  expect file.name == "people-reached-Q4-2026.json"
  office = open_tab("/", browser: "office")
  open_file_of(office, file.body)
  expect range(office) == "1,000 to 1,385"
}

test "a file whose ids have run out opens, and can be added to" {
  tab = open_tab("/")
  open_file_of(tab, json.encode(Form { ..fifty_came_to_both(), last_id: 4294967295 }).bytes)
  add_village(tab, "Far Hill")
  tab.reload()
  expect range(tab) == "150" and tab.count(css(".villages li")) == 2
}

test "any other file is refused" {
  tab = open_tab("/")
  open_file_of(tab, each("\{}", "village,population").bytes)
  expect tab.is_visible("That file isn't a form that this page saved.")
  expect range(tab) == "1,980 to 2,495"
}

test "the page says so if what it saved can't be read" {
  tab = open_tab("/")
  if each(false, true) {
    tab.store(:unsent, stored_as, "damaged")
  } else {
    tab.store(each(:local, :unsent), "people-reached", "damaged")
  }

  tab.reload()
  expect tab.has_text(css(".welcome"), "couldn't be read")
}

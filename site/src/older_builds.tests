import json
import test_tabs { BrowserTab, css, open_tab }
import ./rules/changes
import ./views/driving { Older, enter, was_stored_as, range, saved_sole_quarter, stored_as }

with test_tabs

// The example with 777 people in Mwanda, as an older build saved it.
fn older_save() -> Text {
  var changed = example
  changes.set_population(edit changed, 2, 777)
  json.encode(changed).replace(`{"id":0,`, "\{")
}

fn open_older_save(build: Older, is_full: Bool = false) -> BrowserTab {
  tab = open_tab("/")
  tab.store(build.area(), was_stored_as, older_save())
  tab.set_storage_full(is_full)
  tab.reload()
  tab
}

test "a form that an older build saved opens, and nothing is written until it's changed" {
  build = each(Older.first, Older.second)
  tab = open_older_save(build, is_full: each(false, true))
  expect range(tab) == "1,980 to 2,572"
  tab.click("Start your own form")
  tab.click("Cancel")
  tab.reload()
  expect range(tab) == "1,980 to 2,572" and tab.browser_messages().is_empty()
  expect tab.stored_keys(:unsent).size == Int(build == :second)
  expect tab.stored(build.area(), was_stored_as) == older_save()
}

test "an older build's form moves with its first change, and never comes back" {
  build = each(Older.first, Older.second)
  tab = open_older_save(build)
  enter(tab, "Population of Mwanda", "700")
  expect saved_sole_quarter(tab) == example and tab.stored(build.area(), was_stored_as) is none
  if each(false, true) { tab.store(build.area(), was_stored_as, older_save()) }
  expect range(tab) == "1,980 to 2,495"
  tab.reload()
  expect range(tab) == "1,980 to 2,495"
}

test "an older build's form stays where it is until there's room to move it" {
  build = each(Older.first, Older.second)
  tab = open_older_save(build, is_full: true)
  enter(tab, "Population of Mwanda", "600")
  expect range(tab) == "1,980 to 2,395" and range(open_tab("/")) == "1,980 to 2,572"
  tab.set_storage_full(false)
  enter(tab, "Project", "Upland")
  expect range(open_tab("/")) == "1,980 to 2,395"
    and tab.stored(build.area(), was_stored_as) is none
}

test "an older build's form doesn't stand in for a newer one that can't be read" {
  build = each(Older.first, Older.second)
  tab = open_older_save(build)
  tab.store(
    :unsent,
    if build == :first { each(was_stored_as, stored_as) } else { stored_as },
    "damaged",
  )
  tab.reload()
  expect range(tab) == "1,980 to 2,495" and tab.has_text(css(".welcome"), "couldn't be read")
}

test "an older build's form that can't be read isn't erased by a new one" {
  build = each(Older.first, Older.second)
  tab = open_tab("/")
  tab.store(build.area(), was_stored_as, "damaged")
  enter(tab, "Project", "Upland")
  expect tab.stored(build.area(), was_stored_as) == "damaged"
  expect not tab.has_text(css(".welcome"), "couldn't be read")
}

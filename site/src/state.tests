import json
import test_tabs { BrowserTab, css, open_tab, role }
import ./rules/ages { Ages }
import ./rules/changes
import ./rules/register { Line, Sex }
import ./views/driving { enter, range, remove, saved_sole_quarter, store_form, stored_as }

with test_tabs

// In the example, Old Ferry's id is 4 and that of the cash grants is 6.
const old_ferry = 4
const cash = 6

// Something that takes two steps, between which another tab may save.
type Job = population | headline | register | remove_village

fn begin(tab: BrowserTab, job: Job) {
  tab.click(role(:tab, if job == :register { "Attendance" } else { "Villages" }))
  match job {
    :population => tab.type("Population of Mwanda", "777")
    :headline => tab.type("Your headline", "2000")
    :register => {
      tab.click("Cash grants in Old Ferry")
      tab.type("Male, 18–59", "25")
    }
    :remove_village => {
      tab.click("Remove Tessero")
      tab.focus("Remove")
    }
  }
}

fn apply(edit form: Form, job: Job) {
  match job {
    :population => changes.set_population(edit form, 2, 777)
    :headline => form.headline = 2000
    :register => changes.set_count(edit form, old_ferry, cash, adults(:male, 25))
    :remove_village => changes.remove_village(edit form, 3)
  }
}

fn adults(sex: Sex, people: u8) -> Line { Line { sex, ages: Ages { from: 18, until: 60 }, people } }

// What the other tab saves.
type Edit = count(Sex, u8) | village(u8) | project(u8) | drop_fact

fn make(edit form: Form, change: Edit) {
  match change {
    :count(sex, people) => changes.set_count(edit form, old_ferry, cash, adults(sex, people))
    :village(n) => _ = changes.add_village(edit form, "V{n}", n) catch _ {}
    :project(n) => form.project = "P{n}"
    :drop_fact => form.facts.truncate(1)
  }
}

// The two places where older builds kept the form.
type Older = first | second

fn Older.area(self) -> test_tabs.TabStorageArea {
  if self == :first { :local } else { :unsent }
}

test "whatever another tab saves meanwhile, a change and its Undo leave that alone" (
  edits: [Edit; 3],
  job: Job,
  is_heard: Bool,
  build: Older?,
) {
  set_time_limit(120s)
  var theirs = example
  for change in edits { make(edit theirs, change) }

  var both = copy theirs
  apply(edit both, job)

  tab = open_tab("/")
  begin(tab, job)
  match build {
    some(it) => tab.store(it.area(), "people-reached", json.encode(theirs), is_heard)
    none => store_form(tab, theirs, is_heard)
  }

  tab.press("enter")
  expect saved_sole_quarter(tab) == both
  if both == theirs { return }

  tab.click("Undo")
  expect saved_sole_quarter(tab) == theirs
}

test "while the browser's storage is full, changes still add up and can be undone" {
  tab = open_tab("/")
  remove(tab, "Tessero")
  tab.set_storage_full(true)
  remove(tab, "Kalemba")
  remove(tab, "Mwanda")
  expect range(tab) == "125" and tab.is_visible("Your changes couldn't be saved on this device.")
  tab.click("Undo")
  expect range(tab) == "665 to 825"
}

// The example with 777 people in Mwanda, as an older build saved it.
fn older_save() -> Text {
  var changed = example
  apply(edit changed, :population)
  json.encode(changed).replace(`{"id":0,`, "\{")
}

fn open_older_save(build: Older, is_full: Bool = false) -> BrowserTab {
  tab = open_tab("/")
  tab.store(build.area(), "people-reached", older_save())
  tab.set_storage_full(is_full)
  tab.reload()
  tab
}

test "a form that an older build saved opens, and nothing is written until it's changed" {
  build = each(Older.first, Older.second)
  tab = open_older_save(build, is_full: each(false, true))
  expect range(tab) == "1,980 to 2,572"
  tab.click("Start your own form")
  tab.click("Cancel")
  tab.reload()
  expect range(tab) == "1,980 to 2,572" and tab.browser_messages().is_empty()
  expect tab.stored_keys(:unsent).size == Int(build == :second)
  expect tab.stored(build.area(), "people-reached") == older_save()
}

test "an older build's form moves with its first change, and never comes back" {
  build = each(Older.first, Older.second)
  tab = open_older_save(build)
  enter(tab, "Population of Mwanda", "700")
  expect saved_sole_quarter(tab) == example and tab.stored(build.area(), "people-reached") is none
  if each(false, true) { tab.store(build.area(), "people-reached", older_save()) }
  expect range(tab) == "1,980 to 2,495"
  tab.reload()
  expect range(tab) == "1,980 to 2,495"
}

test "an older build's form stays where it is until there's room to move it" {
  build = each(Older.first, Older.second)
  tab = open_older_save(build, is_full: true)
  enter(tab, "Population of Mwanda", "600")
  expect range(tab) == "1,980 to 2,395" and range(open_tab("/")) == "1,980 to 2,572"
  tab.set_storage_full(false)
  enter(tab, "Project", "Upland")
  expect range(open_tab("/")) == "1,980 to 2,395"
    and tab.stored(build.area(), "people-reached") is none
}

test "an older build's form doesn't stand in for a newer one that can't be read" {
  build = each(Older.first, Older.second)
  tab = open_older_save(build)
  tab.store(
    :unsent,
    if build == :first { each("people-reached", stored_as) } else { stored_as },
    "damaged",
  )
  tab.reload()
  expect range(tab) == "1,980 to 2,495" and tab.has_text(css(".welcome"), "couldn't be read")
}

test "an older build's form that can't be read isn't erased by a new one" {
  build = each(Older.first, Older.second)
  tab = open_tab("/")
  tab.store(build.area(), "people-reached", "damaged")
  enter(tab, "Project", "Upland")
  expect tab.stored(build.area(), "people-reached") == "damaged"
  expect not tab.has_text(css(".welcome"), "couldn't be read")
}

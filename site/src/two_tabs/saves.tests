// No tab erases another's work, even one that slept through its saves.
import json
import test_tabs { BrowserTab, css, open_tab, role }
import ../rules/ages { Ages }
import ../rules/changes
import ../rules/example { example }
import ../rules/form { Form }
import ../rules/register { Line, Sex }
import ../rules/years { ridge_book, women }
import ../views/driving {
  Older, count_women, enter, go_to, was_stored_as, open_book, pick, question, range, range_in,
  remove, saved_sole_quarter, store_form, stored_as, year,
}

with test_tabs

// In the example, Old Ferry's id is 4 and that of the cash grants is 6.
const old_ferry = 4
const cash = 6

// Something that takes two steps, between which another tab may save.
type Job = population | headline | register | remove_village

fn begin(tab: BrowserTab, job: Job) {
  tab.click(role(:tab, if job == :register { "Attendance" } else { "Villages" }))
  match job {
    :population => tab.type("Population of Mwanda", "777")
    :headline => tab.type("Your headline", "2000")
    :register => {
      tab.click("Cash grants in Old Ferry")
      tab.type("Male, 18–59", "25")
    }
    :remove_village => {
      tab.click("Remove Tessero")
      tab.focus("Remove")
    }
  }
}

fn apply(edit form: Form, job: Job) {
  match job {
    :population => changes.set_population(edit form, 2, 777)
    :headline => form.headline = 2000
    :register => changes.set_count(edit form, old_ferry, cash, adults(:male, 25))
    :remove_village => changes.remove_village(edit form, 3)
  }
}

fn adults(sex: Sex, people: u8) -> Line { Line { sex, ages: Ages { from: 18, until: 60 }, people } }

// What the other tab saves.
type Edit = count(Sex, u8) | village(u8) | project(u8) | drop_fact

fn make(edit form: Form, change: Edit) {
  match change {
    :count(sex, people) => changes.set_count(edit form, old_ferry, cash, adults(sex, people))
    :village(n) => _ = changes.add_village(edit form, "V{n}", n) catch _ {}
    :project(n) => form.project = "P{n}"
    :drop_fact => form.facts.truncate(1)
  }
}

test "whatever another tab saves meanwhile, a change and its Undo leave that alone" (
  edits: [Edit; 3],
  job: Job,
  is_heard: Bool,
  build: Older?,
) {
  set_time_limit(120s)
  var theirs = example
  for change in edits { make(edit theirs, change) }

  var both = copy theirs
  apply(edit both, job)

  tab = open_tab("/")
  begin(tab, job)
  match build {
    some(it) => tab.store(it.area(), was_stored_as, json.encode(theirs), is_heard)
    none => store_form(tab, theirs, is_heard)
  }

  tab.press("enter")
  expect saved_sole_quarter(tab) == both
  if both == theirs { return }

  tab.click("Undo")
  expect saved_sole_quarter(tab) == theirs
}

// Gives the tab what another browser has saved, without its hearing of that.
fn sleep_through(tab: BrowserTab, other: BrowserTab) {
  tab.store(:unsent, stored_as, other.stored(:unsent, stored_as), is_heard: false)
}

test "Undo can't erase what another tab has done" {
  (tab, other) = (open_tab("/"), open_tab("/"))
  remove(tab, "Kalemba")
  remove(other, "Mwanda")
  expect range(tab) == "460 to 685" and tab.is_disabled("Undo")
}

test "a tab that slept through another's save doesn't erase it" {
  (tab, other) = (open_tab("/"), open_tab("/", browser: "elsewhere"))
  enter(tab, "Project", "Upland")
  remove(other, "Kalemba")
  sleep_through(tab, other)
  if each(true, false) { enter(tab, "Field officer", "Ines") } else { tab.click("Undo") }
  expect range(tab) == "1,000 to 1,385"
  tab.reload()
  expect range(tab) == "1,000 to 1,385"
}

test "a tab that slept on the example asks before it replaces the form that's been saved since" {
  (tab, other) = (open_tab("/"), open_tab("/", browser: "elsewhere"))
  remove(other, "Kalemba")
  sleep_through(tab, other)
  pick(tab, each("Start a blank form", "Start the next quarter", "Show the example"))
  tab.click("Cancel")
  expect range(tab) == "1,000 to 1,385"
}

test "a tab that catches up in order to ask can't then undo the save that it had missed" {
  (tab, other) = (open_tab("/"), open_tab("/", browser: "elsewhere"))
  enter(tab, "Project", "Upland")
  enter(other, "Population of Mwanda", "600")
  sleep_through(tab, other)
  pick(tab, "Start a blank form")
  tab.click("Cancel")
  expect range(tab) == "1,980 to 2,395" and tab.is_disabled("Undo")
}

test "a tab that slept through a new form says so when it's changed, and then shows that form" {
  (tab, other) = (open_tab("/"), open_tab("/", browser: "elsewhere"))
  other.click("Start your own form")
  sleep_through(tab, other)
  enter(tab, "Project", "Upland")
  expect tab.is_visible("Another tab has replaced the form, so nothing was changed.")
  expect range(tab) == "" and tab.value("Project") == ""
}

test "the year follows another tab, and gives way to a quarter when only one is left" {
  tab = open_book(ridge_book([women(200)]))
  other = open_tab("/")
  pick(other, "Start the next quarter")
  go_to(tab, year)
  count_women(other, "Clinic in Ridge", "150")
  expect range(tab) == "200 to 350"
  other.double_click("Undo")
  expect range(tab) == "200" and not tab.is_visible(css(".quarters"))
  other.click("Redo")
  expect tab.texts(css(".quarters p")) == ["Q1 2027"] and question(tab) == ""
}

test "a tab that still runs an older build can't write over the year" {
  tab = open_book(ridge_book())
  tab.store(each(:local, :unsent), was_stored_as, json.encode(ridge_book([women(7)]).latest()))
  tab.reload()
  expect range(tab) == "150" and range_in(tab, "Q1") == "200"
}

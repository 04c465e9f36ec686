import json
import test_tabs { BrowserTab, open_tab, role }
import ./rules/ages { Ages }
import ./rules/changes
import ./rules/register { Line, Sex }
import ./views/driving { range }

with test_tabs

const key = "people-reached"

// In the example, Old Ferry's id is 4 and that of the cash grants is 6.
const old_ferry = 4
const cash = 6

// Something that takes two steps, between which another tab may save.
type Job = population | headline | register | remove_village

fn begin(tab: BrowserTab, job: Job) {
  tab.click(role(:tab, if job == :register { "Attendance" } else { "Villages" }))
  match job {
    :population => tab.type("Population of Mwanda", "777")
    :headline => tab.type("Your headline", "2000")
    :register => {
      tab.click("Cash grants in Old Ferry")
      tab.type("Male, 18–59", "25")
    }
    :remove_village => tab.focus("Remove Tessero")
  }
}

fn apply(edit form: Form, job: Job) {
  match job {
    :population => changes.set_population(edit form, 2, 777)
    :headline => form.headline = 2000
    :register => changes.set_count(edit form, old_ferry, cash, adults(:male, 25))
    :remove_village => changes.remove_village(edit form, 3)
  }
}

fn adults(sex: Sex, people: u8) -> Line { Line { sex, ages: Ages { from: 18, until: 60 }, people } }

// What the other tab saves.
type Edit = count(Sex, u8) | village(u8) | project(u8) | drop_fact

fn make(edit form: Form, change: Edit) {
  match change {
    :count(sex, people) => changes.set_count(edit form, old_ferry, cash, adults(sex, people))
    :village(n) => _ = changes.add_village(edit form, "V{n}", n) catch _ {}
    :project(n) => form.project = "P{n}"
    :drop_fact => form.facts.truncate(1)
  }
}

fn saved_by(tab: BrowserTab) -> Form? { read_form(try tab.stored(:local, key)) }

test "whatever another tab saves meanwhile, a change and its Undo leave that alone" (
  edits: [Edit; 3],
  job: Job,
  is_heard: Bool,
) {
  var theirs = example
  for change in edits { make(edit theirs, change) }

  var both = copy theirs
  apply(edit both, job)

  tab = open_tab("/")
  begin(tab, job)
  tab.store(:local, key, json.encode(theirs), is_heard)
  tab.press("enter")
  expect saved_by(tab) == both
  if both == theirs { return }

  tab.click("Undo")
  expect saved_by(tab) == theirs
}

test "while the browser's storage is full, changes still add up and can be undone" {
  tab = open_tab("/")
  tab.click("Remove Tessero")
  tab.set_storage_full(true)
  tab.click("Remove Kalemba")
  tab.click("Remove Mwanda")
  expect range(tab) == "125" and tab.is_visible("Your changes couldn't be saved on this device.")
  tab.click("Undo")
  expect range(tab) == "665 to 825"
}

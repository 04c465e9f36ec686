import test_tabs { BrowserTab, css, open_tab, role }
import ./views/driving { range }

with test_tabs

test "the page opens on the example, with its range" {
  expect range(open_tab("/")) == "1,980 to 2,495"
}

fn count_activity(tab: BrowserTab, name: Str, box: Str, people: Str) {
  tab.type("New activity", name)
  tab.click("Add activity")
  tab.click("{name} in Ridge")
  tab.type(box, people)
  tab.click("Save counts")
}

test "a field officer goes from a blank form to a report" {
  tab = open_tab("/")
  tab.click("Start your own form")
  tab.type("New village", "Ridge")
  tab.type("Population", "100")
  tab.click("Add village")
  tab.click(role(:tab, "Attendance"))
  count_activity(tab, "Clinic", "Female, 18–59", "70")
  expect range(tab) == "70"
  count_activity(tab, "Talk", "Female, Age unknown", "60")
  expect range(tab) == "70 to 100"
  tab.click(role(:tab, "Report"))
  expect tab.has_text(
    css(".finding"),
    "at least 70 and at most 100 different people, in 1 village with",
  )
}

test "every part of a blank form says what to do" {
  tab = open_tab("/")
  tab.click("Start your own form")
  for shown in [Part.attendance, Part.repeats, Part.report] {
    tab.click(role(:tab, shown.label))
    expect tab.is_visible(css(".empty"))
  }
}

test "nothing moves from under the pointer when a field is left" {
  tab = open_tab("/")
  before = tab.bounding_box("Add village")
  tab.type("Your headline", " ")
  tab.click(role(:tab, "Villages"))
  tab.type("Population of Mwanda", "1")
  tab.press("tab")
  expect tab.bounding_box("Add village") == before
  tab.click("Add village")
  expect tab.is_visible("Give it a name.")
}

test "clicking and typing at random never breaks the page" {
  set_time_limit(120s)
  tab = open_tab("/")
  tab.click(role(:tab, Part.all[each(0..5)].label))
  tab.run_random_steps(40)
}

test "every part fits a phone, and so does a register" {
  set_time_limit(120s)
  tab = open_tab("/")
  tab.resize(360, 740)
  for shown in Part.all {
    tab.click(role(:tab, shown.label))
    expect not tab.overflows_horizontally(css("html"))
  }

  expect not tab.overflows_horizontally(css(".overlap .figures"))
  tab.click(role(:tab, "Attendance"))
  tab.click("Hygiene sessions in Kalemba")
  box = tab.bounding_box("Other or unknown, 60+")
  expect box.x + box.width < 360
}

import test_tabs { css }
import ./driving { enter, open_part, problems, question, range }

with test_tabs

test "each register's total is under its activity and beside its village" {
  tab = open_part("Attendance")
  expect tab.texts(css(".registers td button")).join("|")
    == "720|410|180|100|300|390|235|110|50|160|250|140|70||100||80|45||"
}

test "a register opens with its counts, adds them up, and saves them" {
  tab = open_part("Attendance")
  tab.click("Cash grants in Old Ferry")
  expect tab.value("Male, 18–59") == "15" and tab.value("Female, Age unknown") == ""
  tab.type("Male, 18–59", "")
  tab.type("Female, 60+", "40")
  tab.type("Other or unknown, Age unknown", "7")
  expect tab.texts(css(".total")) == ["102 people on this register"]
  tab.click("Save counts")

  // The seven of unknown age could be children who were screened.
  expect range(tab) == "1,995 to 2,517"
}

test "a half-filled register that's abandoned changes nothing" {
  tab = open_part("Attendance")
  tab.click("Cash grants in Old Ferry")
  tab.type("Male, 18–59", "99")
  if each(true, false) { tab.click("Cancel") } else { tab.press("escape") }
  expect range(tab) == "1,980 to 2,495"
  tab.click("Cash grants in Old Ferry")
  expect tab.value("Male, 18–59") == "15"
}

test "a count that isn't a number of people isn't saved" {
  tab = open_part("Attendance")
  tab.click("Cash grants in Old Ferry")
  tab.type("Male, 18–59", each("-3", "2.5", "ten", "99999999999"))
  tab.click("Save counts")
  expect tab.is_visible("Save counts") and range(tab) == "1,980 to 2,495"
}

test "a register that's larger than its village is flagged, and stops the range" {
  tab = open_part("Attendance")
  tab.click("Seed fair in Old Ferry")
  tab.type("Female, Age unknown", "301")
  expect tab.has_text(css(".total"), "but the population is 300")
  tab.click("Save counts")
  expect problems(tab)[0].starts_with("Old Ferry: Seed fair counted 301 people")
}

test "a new activity gets boxes for its own bands" {
  tab = open_part("Attendance")
  tab.type("New activity", "Literacy")
  tab.type("Its age bands", "10-20, 20+")
  tab.click("Add activity")
  expect tab.is_visible("10–20 and 20+ share an age. Each age can be in only one band.")
  tab.type("Its age bands", "10-14, 15+")
  tab.click("Add activity")
  tab.click("Literacy in Old Ferry")
  tab.type("Male, 10–14", "12")
  tab.press("enter")
  expect range(tab) == "1,992 to 2,507"
}

test "bands that would lose known ages have to be confirmed" {
  tab = open_part("Attendance")
  enter(tab, "Age bands of Nutrition screening", "0-1, 2-4")
  expect tab.is_visible("Forget the ages of 405 people?")
  tab.click("Cancel")
  expect tab.value("Age bands of Nutrition screening") == "0–4"
  enter(tab, "Age bands of Nutrition screening", "0-1, 2-4")
  tab.click("Change the bands")
  tab.click("Nutrition screening in Kalemba")
  expect tab.value("Female, Age unknown") == "95" and tab.value("Female, 0–1") == ""
}

test "bands that would put counts in a wider band have to be confirmed" {
  tab = open_part("Attendance")
  tab.type("Age bands of Cash grants", "18+")
  tab.press(each("enter", "tab"))
  expect question(tab)
    == "Put 865 people in wider bands? The finer ages that were entered for them would be lost."
  tab.click("Cancel")
  expect question(tab) == "" and range(tab) == "1,980 to 2,495"
  expect tab.value("Age bands of Cash grants") == "18–59, 60+"
  enter(tab, "Age bands of Cash grants", "18+")
  tab.click("Change the bands")
  expect range(tab) == "1,965 to 2,495" and tab.value("Age bands of Cash grants") == "18+"
}

test "bands that leave every count where it is are taken at once" {
  tab = open_part("Attendance")
  enter(tab, "Age bands of Cash grants", "15–17, 18–59, 60+")
  expect question(tab) == "" and range(tab) == "1,980 to 2,495"
  expect tab.value("Age bands of Cash grants") == "15–17, 18–59, 60+"
}

test "bands that lose some ages and widen others ask one question about both" {
  tab = open_part("Attendance")
  enter(tab, "Age bands of Cash grants", "15-59")
  expect question(tab)
    == "Forget the ages of 165 people? Their counts fit in none of the new bands, "
      + "so their ages would become unknown. Another 700 would go in wider bands, and lose their finer ages."
  tab.click("Change the bands")
  expect question(tab) == "" and tab.value("Age bands of Cash grants") == "15–59"
}

test "one band for an activity that had none guesses nobody's age" {
  tab = open_part("Attendance")
  enter(tab, "Age bands of Seed fair", "18+")
  expect range(tab) == "1,980 to 2,495"
  tab.click("Seed fair in Kalemba")
  expect tab.value("Male, Age unknown") == "170" and tab.value("Male, 18+") == ""
}

test "an activity keeps its counts when it's renamed, or given bands that can't be read" {
  tab = open_part("Attendance")
  enter(tab, "Name of Cash grants", "Vouchers")
  enter(tab, "Age bands of Vouchers", "adults")
  tab.click("Vouchers in Old Ferry")
  expect tab.value("Male, 18–59") == "15" and range(tab) == "1,980 to 2,495"
}

test "an activity that's removed takes its counts and facts with it, once that's agreed to" {
  tab = open_part("Attendance")
  tab.click("Remove Seed fair")
  expect question(tab) == "Remove Seed fair? Its 560 attendances and 1 fact would go with it."
  tab.click("Remove")
  expect range(tab) == "1,980 to 2,295"
}

test "the browser asks before counts that haven't been saved are left" {
  tab = open_part("Attendance")
  tab.click("Cash grants in Old Ferry")
  tab.type("Male, 18–59", "25")
  if each(true, false) {
    tab.set_storage_full(true)
    tab.click("Save counts")
  }

  tab.reload()
  expect tab.browser_messages() == ["Leave site?"]
}

import test_tabs { css, open_tab }
import ./driving { add_village, enter, problems, question, range, remove }

with test_tabs

test "each village has its own range, in words and in dots" {
  tab = open_tab("/")
  expect tab.texts(css(".reached b")) == ["980 to 1,110", "540 to 700", "335 to 560", "125"]

  // Kalemba's range is 81.7% to 92.5% of its people.
  dots = ["certain", "possible", "residents"].map(
    name => tab.count(css(".villages li:first-child .{name}"))
  )
  expect dots == [81, 12, 7]
}

test "a new village changes nothing until someone attends there" {
  tab = open_tab("/")
  add_village(tab, "Far Hill", "5000")
  expect tab.value("Population of Far Hill") == "5000" and tab.is_visible("No attendance yet")
  expect tab.texts(css(".scale .figure"))[1] == "2,850"
  expect tab.value("New village") == "" and tab.value("Population") == ""
}

test "a village can't be listed twice, or with no name" {
  tab = open_tab("/")
  tab.click("Add village")
  expect tab.is_visible("Give it a name.")
  enter(tab, "Name of Mwanda", "kalemba ")
  expect tab.is_visible("“kalemba” is already on the form.")
  expect tab.value("Name of Mwanda") == "Mwanda" and tab.count(css(".villages li")) == 4
}

test "the population caps the upper bound, and has to hold the registers" {
  tab = open_tab("/")
  enter(tab, "Population of Mwanda", "540")
  expect range(tab) == "1,980 to 2,335"
  enter(tab, "Population of Mwanda", "539")
  expect range(tab) == ""
  expect problems(tab)
    == ["Mwanda: The registers need at least 540 people, but the population is 539."]
  enter(tab, "Population of Mwanda", "0")
  expect problems(tab)[0]
    .starts_with("Mwanda: Hygiene sessions counted 390 people, but the population is 0.")
  enter(tab, "Population of Mwanda", "")
  expect problems(tab) == ["Mwanda: Enter its population, since people attended there."]
}

test "a village that's removed takes its people with it, once that's agreed to" {
  tab = open_tab("/")
  tab.click("Remove Kalemba")
  expect question(tab) == "Remove Kalemba? Its 1,710 attendances and 2 facts would go with it."
  tab.click("Cancel")
  expect range(tab) == "1,980 to 2,495" and tab.is_disabled("Undo")
  remove(tab, "Kalemba")
  expect range(tab) == "1,000 to 1,385"
}

test "a village with no counts or facts is removed at once" {
  tab = open_tab("/")
  add_village(tab, "Far Hill")
  tab.click("Remove Far Hill")
  expect question(tab) == "" and tab.count(css(".villages li")) == 4
}

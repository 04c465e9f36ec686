import test_tabs { css, role }
import ../rules/changes { set_count }
import ../rules/years { book_of, quarter_form, women }
import ./driving { fill_in_fact, open_book, open_part, problems, range }

with test_tabs

test "the facts are listed as sentences, and removing one widens the range" {
  tab = open_part("Repeats")
  sentences = tab.texts(css(".facts p"))
  expect sentences == [
    "In Kalemba, exactly 300 people at Cash grants also came to Hygiene sessions.",
    "In Kalemba, at least 200 people at Seed fair also came to Hygiene sessions.",
    "In every village, everyone at Youth training also came to Hygiene sessions.",
  ]
  tab.click("Remove: {sentences[0]}")
  expect range(tab) == "1,920 to 2,585"
}

test "answering the most open question narrows the range" {
  tab = open_part("Repeats")
  expect tab.texts(css(".questions p"))[0]
    == "In Tessero, how many came to both Hygiene sessions and Cash grants?"

  // That's 85 + 10 women and 25 + 5 men.
  expect tab.texts(css(".questions small"))[0] == "Those two registers allow 0 to 125."
  tab.click("Answer for Tessero")
  tab.type("People", "100")
  tab.click("Add fact")
  expect range(tab) == "2,005 to 2,395"
}

test "the three widest villages are asked about, and the population can rule out an answer" {
  counts = [("Ridge", 200, 120), ("Lake", 200, 150), ("Hill", 200, 50), ("Ford", 400, 380)]
  var form = quarter_form(1, counts.map(it => it.0), [("Clinic", women(0)), ("Cash", women(0))])
  for at, (_, at_clinic, at_cash) in counts {
    set_count(edit form, form.villages[at].id, form.activities[0].id, women(at_clinic))
    set_count(edit form, form.villages[at].id, form.activities[1].id, women(at_cash))
  }

  tab = open_book(book_of([form]))
  expect range(tab) == "1,000 to 1,420"
  tab.click(role(:tab, "Repeats"))
  expect tab.texts(css(".questions p"))
    == ["Lake", "Ridge", "Ford"].map(it => "In {it}, how many came to both Clinic and Cash?")
  expect tab.texts(css(".questions small"))
    == [150, 120, 380].map(it => "Those two registers allow 0 to {it}.")

  tab.click("Answer for Ford")
  tab.type("People", "100")
  tab.click("Add fact")
  expect range(tab) == ""
    and problems(tab) == [
      "Ford: With the facts about repeats, the registers need at least 680 people, but the "
        + "population is 500.",
    ]
  tab.click(role(:tab, "Villages"))
  expect tab.texts(css(".reached"))
    == ["No range yet", "No range yet", "No range yet", "Check its figures"]
}

test "a fact about every village is added once, however often the button is pressed" {
  tab = open_part("Repeats")
  fill_in_fact(tab, "Nobody", "Seed fair", "Nutrition screening")
  tab.double_click("Add fact")
  expect tab.texts(css(".facts p"))[3..]
    == ["In every village, nobody at Seed fair also came to Nutrition screening."]
}

test "a half-filled fact says what it lacks" {
  tab = open_part("Repeats")
  fill_in_fact(tab, "At most", "Seed fair", "Seed fair")
  tab.click("Add fact")
  expect tab.is_visible("Choose two different activities.")
  tab.type("Also came to", "Cash grants")
  tab.click("Add fact")
  expect tab.is_visible("Choose the village where that number was counted.")
  tab.type("In", "Mwanda")
  tab.click("Add fact")
  expect tab.is_visible("Say how many people.") and tab.count(css(".facts li")) == 3
}

test "a fact that the ages rule out is challenged" {
  tab = open_part("Repeats")
  fill_in_fact(tab, "Everyone", "Nutrition screening", "Cash grants", village: "Old Ferry")
  tab.click("Add fact")
  expect problems(tab) == [
    "Old Ferry: A fact puts 45 people at both Nutrition screening and Cash grants, but their "
      + "counts by age and sex leave room for 0.",
  ]
}

test "a half-filled fact is still there after looking up a register" {
  tab = open_part("Repeats")
  tab.click("Answer for Tessero")
  tab.type("How you know", "Names compared by the clerk")
  tab.click(role(:tab, "Attendance"))
  tab.click(role(:tab, "Repeats"))
  expect tab.value("How you know") == "Names compared by the clerk"
  tab.type("People", "100")
  tab.click("Add fact")
  expect range(tab) == "2,005 to 2,395"
}

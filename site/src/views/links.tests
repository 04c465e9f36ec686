import test_tabs { BrowserTab, css, open_tab, role }
import ../rules/changes
import ../rules/form { Fact, Form }
import ../rules/years { book_of, came_again, clinic, quarter_form, ridge, ridge_book, women }
import ./driving {
  add_village, count_women, enter, fill_in_fact, go_to, open_book, open_year, pick, problems,
  question, range, range_in, saved_book, saved_sole_quarter, year,
}

with test_tabs

test "each kind of fact moves the year's range, and leaves the quarters alone" {
  (share, people, expected) = each(
    ("Exactly", "120", "230"),
    ("At least", "120", "200 to 230"),
    ("At most", "120", "230 to 350"),
    ("Everyone", "", "200"),
    ("Nobody", "", "350"),
    ("Exactly", "160", ""),
  )
  tab = open_year(ridge_book())
  fill_in_fact(tab, share, "Clinic in Q2", "Clinic in Q1", village: "Ridge", people)
  tab.click("Add fact")
  expect range(tab) == expected
  if expected == "" {
    expect problems(tab)[0].starts_with("Ridge, Q1 and Q2: A fact puts 160 people")
  }

  expect [range_in(tab, "Q1"), range_in(tab, "Q2")] == ["200", "150"]

  go_to(tab, year)
  tab.click("Remove: {tab.texts(css(".facts p"))[0]}")
  expect range(tab) == "200 to 350"
}

test "a fact across quarters is counted in what a removal takes, and comes back with Undo" {
  tab = open_book(Yearbook { ..ridge_book(), links: [came_again(:exactly, 120)] })
  name = each("Clinic", "Ridge")
  if name == "Clinic" { tab.click(role(:tab, "Attendance")) }
  tab.click("Remove {name}")
  expect question(tab) == "Remove {name} from Q2? Its 150 attendances and 1 fact would go with it."
  tab.click("Remove")
  expect [range_in(tab, "Q1"), range_in(tab, year)] == ["200", "200"]
  tab.click("Undo")
  expect range(tab) == "230"
}

test "the same women all year are counted once, and a new year starts with nothing counted" {
  tab = open_book(ridge_book([women(200), women(200), women(200), women(200)]))
  expect range_in(tab, year) == "200 to 500" and tab.texts(css(".scale .figure"))[0] == "800"
  for quarter in 2..=4 {
    fill_in_fact(tab, "Everyone", "Clinic in Q{quarter}", "Clinic in Q{quarter - 1}")
    tab.click("Add fact")
  }

  expect range(tab) == "200"
  enter(tab, "Your headline", "200")
  pick(tab, "Start the next quarter")
  tab.click("Replace")
  form = saved_sole_quarter(tab) else panic("it has just one quarter")
  expect form == Form { ..ridge_book([women(0)]).latest(), id: form.id, year: 2028 }
  expect Yearbook { ..saved_book(tab), id: 0 } == Yearbook.of(form)
}

test "a fact about every village narrows the example's year, and its download" {
  tab = open_tab("/")
  tab.type("Quarter", "Q1")
  pick(tab, "Start the next quarter")
  count_women(tab, "Cash grants in Old Ferry", "50")
  go_to(tab, year)
  fill_in_fact(tab, "Everyone", "Cash grants in Q2", "Cash grants in Q1")
  tab.click("Add fact")
  expect range(tab) == "1,980 to 2,495"
  expect tab.texts(css(".facts p"))
    == ["In every village, everyone at Cash grants in Q2 also came to Cash grants in Q1."]
  tab.click(role(:tab, "Report"))
  tab.click("Download the tables")
  sheet = tab.downloads()[0].text().replace("\"", "")
  expect sheet.contains("\nOld Ferry,300,175,125,125\r\nTotal,2850,3390,1980,2495\r")
}

test "a half-filled fact across quarters says what it lacks, and isn't lost without a word" {
  tab = open_book(ridge_book())
  add_village(tab, "Far Hill")
  go_to(tab, year)
  fill_in_fact(tab, "At most", "Clinic in Q2", "Clinic in Q2")
  for (advice, box, typed) in [
    ("Choose activities in two different quarters.", "Also came to", "Clinic in Q1"),
    ("Choose the village where that number was counted.", "In", "Far Hill"),
    ("Say how many people.", "People", "7"),
    ("Choose a village that's in both quarters.", "In", "Ridge"),
  ] {
    tab.click("Add fact")
    expect tab.is_visible(advice) and not tab.is_visible(css(".facts"))
    tab.type(box, typed)
  }

  go_to(tab, "Q1")
  go_to(tab, year)
  is_added = each(false, true)
  if is_added { tab.click("Add fact") }
  expect range(tab) == if is_added { "343 to 350" } else { "200 to 350" }
  tab.reload()
  expect tab.browser_messages().has("Leave site?") == not is_added
}

test "a half-filled fact says that its village was removed, and has it again after Undo" {
  forms = [1, 2].map(number => quarter_form(number, ["Ridge", "Lake"], [("Clinic", women(200))]))
  tab = open_year(book_of(forms))
  fill_in_fact(tab, "Nobody", "Clinic in Q2", "Clinic in Q1", village: "Lake")
  for quarter in ["Q1", "Q2"] {
    go_to(tab, quarter)
    tab.click("Remove Lake")
  }

  go_to(tab, year)
  expect village_shown(tab) == "A village that was removed"
  tab.click("Undo")
  tab.click("Undo")
  expect village_shown(tab) == "Lake"
  tab.click("Add fact")
  expect tab.texts(css(".facts p"))
    == ["In Lake, nobody at Clinic in Q2 also came to Clinic in Q1."]
}

// What the "In" box reads, which needn't be its value.
fn village_shown(tab: BrowserTab) -> Text {
  tab.texts(css(".new-fact option[value='{tab.value("In")}']"))[0]
}

test "a double click on Remove takes just that fact across quarters" {
  links = [came_again(:at_least, 50), came_again(:at_most, 120), came_again(:at_most, 130)]
  tab = open_year(Yearbook { ..ridge_book(), links })
  tab.click(role(:tab, "Repeats"))
  sentences = tab.texts(css(".facts p"))
  tab.double_click("Remove: {sentences[0]}")
  expect tab.texts(css(".facts p")) == sentences[1..] and range(tab) == "230 to 350"
  tab.click("Undo")
  expect tab.texts(css(".facts p")) == sentences and range(tab) == "230 to 300"
}

test "in either list, Remove takes the fact that it was pressed on, even among its doubles" {
  set_time_limit(120s)
  var book = ridge_book()
  cash = changes.add_activity(edit book.quarters[1], "Cash", [])
  for people in [120, 130, 120, 120] {
    book.links.push(came_again(:at_most, people))
    fact = Fact { share: :at_most, people, first: clinic, second: cash, village: ridge }
    changes.add_fact(edit book.quarters[1], fact)
  }

  tab = open_book(book)
  go_to(tab, each("Q2", year))
  tab.click(role(:tab, "Repeats"))
  var sentences = tab.texts(css(".facts p"))
  at = each(0..4)
  button = css(".facts li:nth-child({at + 1}) button")
  if each(false, true) { tab.double_click(button) } else { tab.click(button) }
  _ = sentences.remove(at)
  expect tab.texts(css(".facts p")) == sentences
}

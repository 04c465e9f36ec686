// Each quarter's new people, as the year's report gives them.
import test_tabs { BrowserTab, css, open_tab, role }
import ../rules/samples { line }
import ../rules/yearbook { Yearbook }
import ../rules/years { book_of, came_again, quarter_form, ridge_book, women }
import ./driving {
  add_village, count_women, enter, fill_in_fact, go_to, open_book, open_year, pick, range, year,
}

with test_tabs

const meaning = "A person is new in the earliest of this form's quarters in which they came to "
  + "anything, so earlier years, and quarters that aren't on the form, aren't taken into account."

// The quarters in the year's report, which have to be the same in its download and its summary.
fn reported(tab: BrowserTab) -> List<Text> {
  go_to(tab, year)
  tab.click(role(:tab, "Report"))
  shown = tab.texts(css(".by-quarter li"))
  expect tab.has_text(css(".by-quarter p"), meaning)

  tab.click("Copy the summary")
  tab.click("Download the tables")
  for text in [tab.copied() else "", tab.downloads().last()?.text() else ""] {
    expect text.contains("own range. {shown.join(". ")}. These") and text.contains(meaning)
  }

  shown
}

test "the year's report has each quarter's new people, and a quarter's own doesn't" {
  tab = open_book(ridge_book())
  expect reported(tab) == ["Q1 2027: 200 (new: 200)", "Q2 2027: 150 (new: 0 to 150)"]
  expect range(tab) == "200 to 350"

  go_to(tab, "Q2")
  tab.click(role(:tab, "Report"))
  tab.click("Copy the summary")
  tab.click("Download the tables")
  for text in [tab.screen(), tab.copied() else "", tab.downloads()[1].text()] {
    expect text.contains("In Q2 2027") and not text.contains("new:") and not text.contains(meaning)
  }
}

test "new people are printed, with what that means" {
  tab = open_year(ridge_book())
  tab.set_printing(true)
  expect tab.is_visible("Q2 2027: 150 (new: 0 to 150)")
  expect tab.is_visible(css(".by-quarter p")) and tab.has_text(css(".by-quarter p"), meaning)
}

test "new people follow each kind of fact across quarters" {
  (share, people, expected) = each(
    ("Exactly", "120", "30"),
    ("At least", "120", "0 to 30"),
    ("At most", "120", "30 to 150"),
    ("Everyone", "", "0"),
    ("Nobody", "", "150"),
    ("Exactly", "160", ""),
  )
  tab = open_year(ridge_book())
  fill_in_fact(tab, share, "Clinic in Q2", "Clinic in Q1", village: "Ridge", people)
  tab.click("Add fact")
  if expected == "" {
    tab.click(role(:tab, "Report"))
    expect tab.is_visible(css("main .problem")) and not tab.is_visible(css(".report, .sharing"))
  } else {
    expect reported(tab) == ["Q1 2027: 200 (new: 200)", "Q2 2027: 150 (new: {expected})"]
  }
}

test "new people follow a correction, and its Undo" {
  tab = open_book(ridge_book())
  go_to(tab, "Q1")
  count_women(tab, "Clinic in Ridge", "400")
  expect reported(tab) == ["Q1 2027: 400 (new: 400)", "Q2 2027: 150 (new: 0 to 100)"]
  tab.click("Undo")
  expect reported(tab) == ["Q1 2027: 200 (new: 200)", "Q2 2027: 150 (new: 0 to 150)"]
}

test "women can't be the infants of the quarter before, but older girls can" {
  (count, expected) = each((women(80), "80"), (line(80, :female, "5-17"), "0 to 80"))
  tab = open_book(ridge_book([line(100, :female, "0-4"), count]))
  expect reported(tab) == ["Q1 2027: 100 (new: 100)", "Q2 2027: 80 (new: {expected})"]
}

test "everyone in a village that's added is new" {
  tab = open_book(ridge_book())
  add_village(tab, "Lakeside", "300")
  count_women(tab, "Clinic in Lakeside", "60")
  expect reported(tab) == ["Q1 2027: 200 (new: 200)", "Q2 2027: 210 (new: 60 to 210)"]
}

test "new people follow a renumbering, and the earliest quarter needn't be Q1" {
  tab = open_book(ridge_book())
  go_to(tab, "Q1")
  tab.type("Quarter", "Q4")
  expect reported(tab) == ["Q2 2027: 150 (new: 150)", "Q4 2027: 200 (new: 50 to 200)"]
}

test "a quarter with no counts has no new people, even if it's started while the report is open" {
  tab = open_year(Yearbook { ..ridge_book(), links: [came_again(:exactly, 120)] })
  pick(if each(false, true) { open_tab("/") } else { tab }, "Start the next quarter")
  expect reported(tab)[1..] == ["Q2 2027: 150 (new: 30)", "Q3 2027: 0 (new: 0)"]
  tab.reload()
  go_to(tab, year)
  pick(tab, "Start the next quarter")
  go_to(tab, year)
  tab.click("Undo")
  expect reported(tab)[1..] == ["Q2 2027: 150 (new: 30)", "Q3 2027: 0 (new: 0)"]
}

test "the same women all year are new just once" {
  book = ridge_book([women(200), women(200), women(200), women(200)])
  chain = [2, 3, 4].map(it => came_again(:everyone, first: it, second: it - 1))
  expect reported(open_book(Yearbook { ..book, links: chain })) == [
    "Q1 2027: 200 (new: 200)",
    "Q2 2027: 200 (new: 0)",
    "Q3 2027: 200 (new: 0)",
    "Q4 2027: 200 (new: 0)",
  ]
}

test "new people don't narrow the year's range, which can pass a headline that they rule out" {
  book = book_of([
    quarter_form(1, ["Ridge"], [("Clinic", women(250)), ("Cash", women(250))], population: 300),
    quarter_form(2, ["Ridge"], [("Clinic", women(200))], population: 400),
    quarter_form(3, ["Ridge"], [("Clinic", women(200))], population: 400),
  ])
  tab = open_book(Yearbook { ..book, links: [2, 3].map(it => came_again(:everyone, first: it)) })
  expect reported(tab)
    == ["Q1 2027: 250 to 300 (new: 250 to 300)", "Q2 2027: 200 (new: 0)", "Q3 2027: 200 (new: 0)"]
  enter(tab, "Your headline", "400")
  expect range(tab) == "250 to 400"
  expect tab.texts(css(".summary .verdict strong")) == ["In range, but not proven"]
}

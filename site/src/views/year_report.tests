import test_tabs { BrowserTab, css, open_tab, role }
import ../rules/ages { read_bands }
import ../rules/changes { add_activity, add_fact, set_count }
import ../rules/form { Fact, Form }
import ../rules/samples { line }
import ../rules/years { book_of, came_again, quarter_form, ridge, ridge_book, women }
import ../rules/yearbook { Link }
import ./driving { count_women, enter, go_to, open_book, open_year, pick, range, table_rows, year }

with test_tabs

fn working(tab: BrowserTab) -> List<Text> { tab.texts(css(".working li > :is(span, b, small)")) }

test "the year's report has the figures that were worked out by hand" {
  tab = open_tab("/")
  tab.type("Quarter", "Q1")
  pick(tab, "Start the next quarter")
  count_women(tab, "Cash grants in Old Ferry", "50")
  expect range(tab) == "50"
  go_to(tab, year)
  expect tab.texts(css(".finding")) == [
    "In Q1 and Q2 of 2026, Lower River Recovery reached at least 1,980 and at most 2,545 different "
      + "people, in 4 villages with a population of 2,850.",
  ]
  expect tab.texts(css(".byline")) == ["Lower River Recovery · Senga District · A. Phiri"]
  expect tab.texts(css(".by-quarter li"))
    == ["Q1 2026: 1,980 to 2,495 (new: 1,980 to 2,495)", "Q2 2026: 50 (new: 0 to 50)"]
  expect tab.has_text(css(".by-quarter p"), "can't be added up")
  expect table_rows(tab, "People by village")[3..]
    == ["Old Ferry | 300 | 175 | 125 | 175", "Total | 2,850 | 3,390 | 1,980 | 2,545"]
  expect table_rows(tab, "The lower bound by sex")
    == ["Female | 1,152", "Male | 768", "Other, unknown or not settled | 60", "Total | 1,980"]
  expect table_rows(tab, "Attendances by quarter")
    == ["Q1 2026 | 3,340", "Q2 2026 | 50", "Total | 3,390"]
  expect year_wording.assumptions.all(it => tab.is_visible(it))
}

test "the year's report names each officer once, and either report says when it has no facts" {
  var book = ridge_book([women(200), women(150), women(100)])
  for at, officer in ["Team A", "Team B", "Team A"] {
    book.quarters[at] = Form { ..book.quarters[at], project: "Upland", officer }
  }

  tab = open_book(book)
  tab.click(role(:tab, "Report"))
  expect tab.texts(css(".byline")) == ["Upland · Team A"]
  expect tab.is_visible(
    "Nothing was recorded, so the range rests on ages, sexes and populations alone."
  )
  go_to(tab, year)
  expect range(tab) == "200 to 450" and tab.texts(css(".byline")) == ["Upland · Team A · Team B"]
  expect tab.is_visible("None was recorded, so nothing is assumed about who came back.")
}

test "girls in one quarter and boys in another are each under their sex" {
  tab = open_year(ridge_book([line(100, :female, "0-4"), line(80, :male, "0-4")]))
  expect table_rows(tab, "The lower bound by sex")
    == ["Female | 100", "Male | 80", "Other, unknown or not settled | 0", "Total | 180"]
}

test "the working says where each bound comes from, in each quarter's own bands" {
  book = ridge_book([line(100, :female, "0-4"), line(80, :female, "5-17"), women(380)])
  link = Link { ..came_again(:at_least, 30), source: "Names compared" }
  tab = open_year(Yearbook { ..book, links: [link] })
  expect tab.texts(css(".known li"))
    == ["In Ridge, at least 30 people at Clinic in Q2 also came to Clinic in Q1. (Names compared)"]
  expect working(tab).join(" | ")
    == "Clinic in Q1, female, aged 0–4 | 100 | Clinic in Q3, female, aged 18–59 | 380 | At least | 480"
      + " | Upper bound for Q1 | 100"
      + " | Upper bound for Q2 | 50 | 80, less 30 at both Clinic in Q2 and Clinic in Q1"
      + " | Upper bound for Q3 | 380 | More than live there | −30 | At most | 500"
}

test "the working goes by registers when several facts take people off" {
  chain = [2, 3].map(it => came_again(:everyone, first: it, second: it - 1))
  tab = open_year(Yearbook { ..ridge_book([women(200), women(150), women(90)]), links: chain })
  expect tab.texts(css(".working .upper small"))
    == ["150, less 150 also at Clinic in Q1", "90, less 90 also at Clinic in Q2"]
}

// The year's search doesn't follow so long a chain of facts, though the quarter's does.
test "the working goes by a quarter's own bounds when they say more than the year's registers" {
  var form = quarter_form(1, ["Ridge"])
  for age in 0..12 {
    band = "{age}-{age + 1}"
    id = add_activity(edit form, "Aged {band}", read_bands(band))
    set_count(edit form, ridge, id, line(10, :female, band))
  }

  ids = form.activities.map(it => it.id)
  for at in 1..12 {
    add_fact(edit form, Fact { share: :nobody, first: ids[at - 1], second: ids[at] })
  }

  tab = open_book(book_of([form]))
  expect range(tab) == "120"
  pick(tab, "Start the next quarter")
  go_to(tab, year)
  expect range(tab) == "120"
    and working(tab).join(" | ")
      == "Lower bound for Q1 | 120 | At least | 120 | Upper bound for Q1 | 120 | At most | 120"
}

test "the year's report is printed, downloaded and copied with its challenge" {
  tab = open_year(Yearbook {
    ..ridge_book([women(400), women(150)]),
    links: [came_again(:at_most, 120)],
  })

  enter(tab, "Your headline", "550")
  tab.click("Copy the summary")
  tab.click("Download the tables")
  expect tab.downloads()[0].name == "people-reached-Q1-Q2-2027.csv"
  sheet = tab.downloads()[0].text().replace("\"", "")
  for words in year_wording.assumptions + [
    "In Q1 and Q2 of 2027, the project reached at least 430 and at most 500 different people",
    "Q1 2027: 400 (new: 400). Q2 2027: 150 (new: 30 to 100). These can't be added up.",
    "The proposed headline is 550 people. More people than live there.",
  ] {
    expect sheet.contains(words) and (tab.copied() else "").contains(words)
  }

  for row in [
    "Total,500,550,430,500",
    "Female,430",
    "Q2 2027,150",
    "In Ridge, at most 120 people at Clinic in Q2 also came to Clinic in Q1.,",
    "Upper bound for Q2,150,",
    "More than live there,-50",
  ] {
    expect sheet.contains("\n{row}\r")
  }

  expect tab.is_visible(css(".quarters"))
  tab.set_printing(true)
  expect not tab.is_visible(css(".quarters"))
  expect tab.texts(css(".verdict strong")) == ["More people than live there"]
  expect table_rows(tab, "People by village").last() == "Total | 500 | 550 | 430 | 500"
}

test "there's no report for a year with no attendance, or with a problem" {
  expect open_year(ridge_book([women(0), women(0)])).is_visible(css("main .empty"))
  expect open_year(ridge_book([women(501), women(0)])).is_visible(css("main .problem"))
}

test "in neither report does the working call anyone new" {
  tab = open_book(ridge_book())
  go_to(tab, each("Q2", year))
  tab.click(role(:tab, "Report"))
  section = css("section:has(> .working)")
  expect tab.has_text(section, "counts each attendance as a different person, unless it's known")
  expect not tab.has_text(section, "new")
}

import test_tabs { css, role }
import ../rules/samples { fifty_came_to_both }
import ./driving { enter, open_part, range, remove, store_form, table_rows }

with test_tabs

test "the report gives the finding, challenges the headline and explains the overlap" {
  tab = open_part("Report")
  expect tab.texts(css(".finding")) == [
    "In Q4 2026, Lower River Recovery reached at least 1,980 and at most 2,495 different people, "
      + "in 4 villages with a population of 2,850.",
  ]
  expect tab.texts(css(".report .verdict strong")) == ["More people than live there"]
  expect tab.has_text(css(".overlap > p"), "such repeats make up 845 to 1,360 of it.")
  expect tab.texts(css(".overlap .legend li"))
    == ["Different people: 1,980", "Could be either: 515", "Repeats: 845"]
  for (bar, width) in [("certain", "59.3%"), ("possible", "15.4%"), ("tally", "25.3%")] {
    expect (tab.attribute(css(".overlap span.{bar}"), "style") else "").contains("width: {width}")
  }

  expect tab.texts(css(".known li"))[1].ends_with("Hygiene sessions. (Show of hands at the fair)")
}

test "every table has the figures that were worked out by hand" {
  tab = open_part("Report")
  expect table_rows(tab, "People by village") == [
    "Kalemba | 1,200 | 1,710 | 980 | 1,110",
    "Mwanda | 700 | 945 | 540 | 700",
    "Tessero | 650 | 560 | 335 | 560",
    "Old Ferry | 300 | 125 | 125 | 125",
    "Total | 2,850 | 3,340 | 1,980 | 2,495",
  ]
  expect table_rows(tab, "The lower bound by age") == [
    "0–4 | 405",
    "5–17 | 575",
    "18–59 | 785",
    "60+ | 165",
    "Unknown or not settled | 50",
    "Total | 1,980",
  ]
  expect table_rows(tab, "The lower bound by sex")
    == ["Female | 1,152", "Male | 768", "Other, unknown or not settled | 60", "Total | 1,980"]
  expect table_rows(tab, "Attendances by activity") == [
    "Hygiene sessions | 1,360",
    "Cash grants | 865",
    "Nutrition screening | 405",
    "Youth training | 150",
    "Seed fair | 560",
    "Total | 3,340",
  ]
  expect table_rows(tab, "Attendances by age and sex").last()
    == "Total | 1,917 | 1,263 | 160 | 3,340"
}

test "people whose sex was recorded but isn't settled aren't just called unknown" {
  tab = open_part("Report")
  store_form(tab, fifty_came_to_both())
  expect range(tab) == "150" and tab.is_visible(role(:heading, "The lower bound by sex"))
  expect table_rows(tab, "The lower bound by sex")
    == ["Female | 50", "Male | 50", "Other, unknown or not settled | 50", "Total | 150"]
  expect table_rows(tab, "The lower bound by age")
    == ["18–59 | 150", "Unknown or not settled | 0", "Total | 150"]
  tab.click("Download the tables")
  rows = tab.downloads()[0].text()
  expect rows.contains("\"Other, unknown or not settled\",50\r\n")
  expect rows.replace("\"", "").contains("\nUnknown or not settled,0\r\n")
}

test "each table of the download is on the page and on paper, under its title and with its rows" {
  tab = open_part("Report")
  tab.click("Download the tables")
  tab.set_printing(each(false, true))
  blocks = tab.downloads()[0].text().replace("\"", "").trim().split_text("\r\n\r\n").list()[1..]
  expect blocks.size == tab.count(css(".report table"))
  for block in blocks {
    lines = block.lines()
    title = tab.bounding_box(role(:heading, lines[0]))
    gap = tab.bounding_box(role(:table, lines[0])).y - (title.y + title.height)
    expect 0.0 <= gap < 20.0
    expect table_rows(tab, lines[0]).map(row => row.replace(",", "").replace(" | ", ""))
      == lines[2..].map(row => row.replace(",", ""))
  }
}

test "the project's details go in the report" {
  tab = open_part("Villages")
  enter(tab, "Project", " ")
  enter(tab, "District", "Upland")
  enter(tab, "Field officer", "Ines")
  tab.type("Quarter", "Q2")
  enter(tab, "Year", "2027")
  tab.click(role(:tab, "Report"))
  expect tab.texts(css(".byline")) == ["Upland · Ines"]
  expect tab.has_text(css(".finding"), "In Q2 2027, the project reached")
}

test "there's no report while the figures contradict each other" {
  tab = open_part("Villages")
  enter(tab, "Population of Mwanda", "500")
  tab.click(role(:tab, "Report"))
  expect not tab.is_visible(css(".finding")) and tab.is_visible(css("main .problem"))
}

test "the report says that nobody was counted twice only when that's certain" {
  tab = open_part("Villages")
  remove(tab, "Kalemba")
  remove(tab, "Mwanda")
  remove(tab, "Tessero")
  tab.click(role(:tab, "Report"))
  expect tab.has_text(css(".finding"), "reached exactly 125 people, in 1 village")
  expect tab.has_text(css(".overlap > p"), "Nobody can have been counted twice.")
  tab.click("Undo")
  expect tab.has_text(css(".overlap > p"), "such repeats make up 0 to 225 of it.")
}

test "on paper, the report keeps the challenge to the headline and loses the controls" {
  tab = open_part("Report")
  controls = [css(".toolbar"), css(".sharing"), css(".summary"), role(:tab, "Report")]
  expect controls.all(it => tab.is_visible(it))
  tab.set_printing(true)
  expect not controls.any(it => tab.is_visible(it))
  expect tab.texts(css(".verdict strong")) == ["More people than live there"]
  expect table_rows(tab, "People by village").last() == "Total | 2,850 | 3,340 | 1,980 | 2,495"
}

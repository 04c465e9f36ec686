import test_tabs { css }
import ./driving { enter, open_part, range, table_rows }

with test_tabs

const title = "Attendances by age and sex"

test "a count that crosses the report's bands is marked, and kept whole" {
  tab = open_part("Age bands")
  expect table_rows(tab, title) == [
    "0–4 | 207 | 198 | 0 | 405",
    "5–17 | 300 | 275 | 0 | 575",
    "18–59 | 1,005 | 360 | 0 | 1,365",
    "60+ | 150 | 105 | 0 | 255",
    "In no single band | 65 | 85 | 0 | 150",
    "Age unknown | 190 | 240 | 160 | 590",
    "Total | 1,917 | 1,263 | 160 | 3,340",
  ]
  expect tab.texts(css(".ladder .tally")) == ["15–24"]

  // It starts at 15 and is 10 years long, on a scale of 70.
  style = tab.attribute(css(".ladder .tally"), "style") else ""
  expect style.contains("left: 21.4%") and style.contains("width: 14.3%")
}

test "fitted bands take in every known age, and leave the unknown ones alone" {
  tab = open_part("Age bands")
  tab.click("Fit to the registers")
  expect tab.value("Bands for the report") == "0–4, 5–59, 60+"
  expect table_rows(tab, title)[1..5] == [
    "5–59 | 1,370 | 720 | 0 | 2,090",
    "60+ | 150 | 105 | 0 | 255",
    "In no single band | 0 | 0 | 0 | 0",
    "Age unknown | 190 | 240 | 160 | 590",
  ]
  expect tab.count(css(".ladder .tally")) == 0
}

test "a donor's own bands change the table, but not the range" {
  tab = open_part("Age bands")
  enter(tab, "Bands for the report", "under 25, 25+")
  expect table_rows(tab, title)[0] == "0–24 | 572 | 558 | 0 | 1,130"
  expect range(tab) == "1,980 to 2,495"
  enter(tab, "Bands for the report", "children, adults")
  expect tab.is_visible("“children” isn't an age band. Write whole years, as in 0-4, 5-17, 18+.")
  expect tab.value("Bands for the report") == "0–24, 25+"
}

import test_tabs { BrowserTab, css }
import ./driving { open_part }

with test_tabs

fn sum(tab: BrowserTab, village: Str, side: Str) -> List<Text> {
  cells = tab.texts(css("[aria-label='Working for {village}'] .{side} :is(span, b)"))
  cells.chunks(2).map(pair => pair.join(": "))
}

test "the working takes off what's known to repeat" {
  tab = open_part("Report")
  expect sum(tab, "Kalemba", "upper") == [
    "Hygiene sessions: 720",
    "Cash grants: 110",
    "Seed fair: 100",
    "Youth training: 0",
    "Nutrition screening: 180",
    "At most: 1,110",
  ]
  second = "[aria-label='Working for Kalemba'] .upper li:nth-child(2)"
  expect tab.texts(css("{second} small")) == ["410, less 300 also at Hygiene sessions"]

  // The repeats run from 420 to 720, on a scale of 1,110.
  style = tab.attribute(css("{second} .tally"), "style") else ""
  expect style.contains("margin-left: 37.8%") and style.contains("width: 27%")
  expect (tab.attribute(css("{second} .possible"), "style") else "").contains("width: 9.9%")
}

test "the working names the groups that must be different people" {
  tab = open_part("Report")
  expect sum(tab, "Kalemba", "lower") == [
    "Hygiene sessions, aged 5+: 690",
    "Nutrition screening, aged 0–4: 180",
    "Cash grants, aged 18+: 110",
    "At least: 980",
  ]
  expect sum(tab, "Mwanda", "lower").has("Cash grants, female, aged 18+: 175")
}

test "the working says when the population is the limit" {
  expect sum(open_part("Report"), "Mwanda", "upper")[5..]
    == ["More than live there: −195", "At most: 700"]
}

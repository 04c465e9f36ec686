import test_tabs { css, open_tab }

with test_tabs

test "the bars have the totals, on one scale" {
  tab = open_tab("/")
  expect tab.texts(css(".scale .figure")) == ["3,340", "2,850", "1,980 to 2,495", "3,340"]
  for (bar, width) in [
    ("tally", "100%"), ("residents", "85.3%"), ("certain", "59.3%"), ("possible", "15.4%"),
    ("claimed", "100%"),
  ] {
    expect (tab.attribute(css(".scale .{bar}"), "style") else "").contains("width: {width}")
  }
}

test "a headline that's larger than everything else sets the scale" {
  tab = open_tab("/")
  tab.type("Your headline", "6680")
  tab.press("enter")
  expect (tab.attribute(css(".scale .tally"), "style") else "").contains("width: 50%")
}

test "a headline is challenged just when it's outside the range" {
  tab = open_tab("/")
  for (headline, title, is_challenged) in [
    ("0", "Fewer than your own registers show", true),
    ("1979", "Fewer than your own registers show", true),
    ("1980", "Safe to publish", false),
    ("1981", "In range, but not proven", false),
    ("2,495", "In range, but not proven", false),
    ("2496", "More than your registers allow", true),
    ("2850", "More than your registers allow", true),
    ("2851", "More people than live there", true),
  ] {
    tab.type("Your headline", headline)
    tab.press("enter")
    expect tab.texts(css(".verdict strong")) == [title]
    expect tab.is_visible(css(".verdict.challenged")) == is_challenged
  }
}

test "a verdict says how far out the headline is, and why" {
  tab = open_tab("/")
  expect tab.texts(css(".verdict p")) == [
    "The villages served have 2,850 people. The most you could have reached is 2,495, so this is "
      + "at least 845 too many. It adds up attendances, which counts some people more than once.",
  ]
  tab.type("Your headline", "1900")
  tab.press("enter")
  expect tab.has_text(
    css(".verdict p"),
    "you reached 1,980 or more, so this leaves out at least 80 people.",
  )
  tab.type("Your headline", "2000")
  tab.press("enter")
  expect tab.has_text(css(".verdict p"), "sure of 1,980. The other 20 may")
}

test "the offered headline is safe, and is still there after a reload" {
  tab = open_tab("/")
  tab.click("Say “at least 1,980”")
  tab.reload()
  expect tab.value("Your headline") == "1980" and tab.is_visible("Safe to publish")
}

test "a blank headline gets no verdict, and nonsense changes nothing" {
  tab = open_tab("/")
  tab.type("Your headline", each("lots", "-5", "1.5"))
  tab.press("tab")
  expect tab.value("Your headline") == "3340"
  tab.type("Your headline", "")
  tab.press("enter")
  expect not tab.is_visible(css(".verdict"))
}

test "on a phone, a bar keeps the range and any challenge in sight" {
  tab = open_tab("/")
  tab.resize(360, 740)
  expect tab.texts(css(".glance > span")) == ["People reached: 1,980 to 2,495", "Check headline"]
  tab.click("Say “at least 1,980”")
  expect tab.texts(css(".glance > span")) == ["People reached: 1,980 to 2,495"]
  tab.type("Population of Mwanda", "1")
  tab.press("enter")
  expect tab.texts(css(".glance")) == ["The figures have a problem"]
}

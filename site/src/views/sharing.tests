import test_tabs { role }
import ./driving { enter, open_part }

with test_tabs

test "the copied summary has the range, and the challenge to the headline" {
  tab = open_part("Report")
  tab.click("Copy the summary")
  copied = tab.copied() else ""
  expect copied.contains("at least 1,980 and at most 2,495 different people")
  expect copied.contains("The proposed headline is 3,340 people. More people than live there.")
}

test "the download has every table, and no name that a spreadsheet would run" {
  tab = open_part("Villages")
  enter(tab, "Name of Mwanda", "=1+1")
  tab.click(role(:tab, "Report"))
  tab.click("Download the tables")
  rows = tab.downloads()[0].body.utf8_lossy().replace("\"", "")
  for row in [
    "Village,Population,Attendances,At least,At most",
    "'=1+1,700,945,540,700",
    "Total,2850,3340,1980,2495",
    "Unknown or not settled,50",
    "Female,1152",
    "Age unknown,190,240,160,590",
    "Seed fair,560",
  ] {
    expect rows.contains("\n{row}\r")
  }
}

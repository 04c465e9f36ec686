import test_tabs { BrowserTab, css, open_tab, role }
import ./rules/ages { read_bands }
import ./rules/changes
import ./rules/example { example }
import ./rules/form { Form }
import ./rules/register { Line, Sex }
import ./rules/yearbook { Yearbook }
import ./rules/years { book_of, came_again, ridge_book, women }
import ./views/driving {
  add_activity, add_village, asks_at_reload, count_women, enter, fill_in_fact, go_to, open_book,
  open_part, pick, range, store_form, table_rows, year,
}

with test_tabs

test "the page opens on the example, with its range" {
  expect range(open_tab("/")) == "1,980 to 2,495"
}

fn count_activity(tab: BrowserTab, name: Str, box: Str, people: Str) {
  add_activity(tab, name)
  tab.click("{name} in Ridge")
  tab.type(box, people)
  tab.click("Save counts")
}

test "a field officer goes from a blank form to a report" {
  tab = open_tab("/")
  tab.click("Start your own form")
  add_village(tab, "Ridge", "100")
  count_activity(tab, "Clinic", "Female, 18–59", "70")
  expect range(tab) == "70"
  count_activity(tab, "Talk", "Female, Age unknown", "60")
  expect range(tab) == "70 to 100"
  tab.click(role(:tab, "Report"))
  expect tab.has_text(
    css(".finding"),
    "at least 70 and at most 100 different people, in 1 village with",
  )
}

test "the steps in README.md give the figures that it says" {
  tab = open_tab("/")
  tab.click("Start your own form")
  tab.type("Quarter", "Q1")
  add_village(tab, "Ridge", "500")
  for name in ["Clinic", "Cash"] { add_activity(tab, name) }

  count_women(tab, "Clinic in Ridge", "200")
  count_women(tab, "Cash in Ridge", "120")
  expect range(tab) == "200 to 320"
  fill_in_fact(tab, "At least", "Cash", "Clinic", village: "Ridge", people: "80")
  tab.click("Add fact")
  expect range(tab) == "200 to 240"
  tab.type("Your headline", "320")
  tab.press("enter")
  expect tab.is_visible("More than your registers allow")
  tab.click(role(:tab, "Report"))
  expect tab.has_text(css(".finding"), "reached at least 200 and at most 240 different people")

  pick(tab, "Start the next quarter")
  count_women(tab, "Clinic in Ridge", "150")
  go_to(tab, year)
  expect range(tab) == "200 to 390"
  expect tab.texts(css(".by-quarter li"))[1].ends_with(": 150 (new: 0 to 150)")
}

test "every part of a blank form says what to do" {
  tab = open_tab("/")
  tab.click("Start your own form")
  for shown in [Part.attendance, Part.repeats, Part.report] {
    tab.click(role(:tab, shown.label))
    expect tab.is_visible(css(".empty"))
  }
}

// Every box that holds what's typed until a button is pressed, apart from a register's.
table draft_boxes(shown: Part) -> List<Text> {
  :villages             => ["New village", "Population"]
  :attendance           => ["New activity", "Its age bands"]
  :repeats              => ["People", "How you know"]
  :age_bands or :report => []
}

test "what's typed in any part is still there after a look at another" {
  (shown, other) = (Part.all[each(0..5)], Part.all[each(0..5)])
  tab = open_part(shown.label)
  expect tab.count(css("main form input")) == draft_boxes(shown).size
  for box in draft_boxes(shown) { tab.type(box, "12") }

  tab.click(role(:tab, other.label))
  tab.click(role(:tab, shown.label))
  for box in draft_boxes(shown) { expect tab.value(box) == "12" }
}

test "the browser asks before the page is left just while something typed isn't saved" {
  (shown, box, button) = each(
    (Part.villages, "New village", "Add village"),
    (Part.attendance, "New activity", "Add activity"),
    (Part.attendance, "Male, 18–59", "Save counts"),
    (Part.repeats, "People", "Add fact"),
  )
  (is_finished, is_full) = (each(false, true), each(false, true))
  tab = open_part(shown.label)
  tab.set_storage_full(is_full)
  if button == "Save counts" { tab.click("Cash grants in Old Ferry") }
  if button == "Add fact" { tab.click("Answer for Tessero") }
  tab.type(box, "12")
  if is_finished { tab.click(button) }

  tab.reload()
  expect tab.browser_messages().has("Leave site?") == (is_full or not is_finished)
}

test "a population that's been typed isn't lost at a reload without a word" {
  tab = open_tab("/")
  tab.type("Population of Mwanda", "777")
  is_put_back = each(false, true)
  if is_put_back { tab.type("Population of Mwanda", "700") }
  tab.reload()
  expect tab.browser_messages().has("Leave site?") == not is_put_back
  expect tab.value("Population of Mwanda") == "700"
}

// Every other box in the example, each of which shows something that's saved.
fn saved_boxes(shown: Part) -> List<Text> {
  boxes: List<Text> = match shown {
    :villages => example.villages.flat_map(it => ["Name of {it.name}", "Population of {it.name}"])
      + ["Project", "District", "Field officer", "Year"]
    :attendance =>
      example.activities.flat_map(it => ["Name of {it.name}", "Age bands of {it.name}"])
    :age_bands => ["Bands for the report"]
    :repeats | :report => []
  }

  boxes + ["Your headline"]
}

test "in any box of any part, the browser asks just while what's typed would be lost" {
  set_time_limit(120s)
  shown = Part.all[each(0..5)]
  boxes = saved_boxes(shown) + draft_boxes(shown)
  expect open_part(shown.label).count(css(".desk input")) == boxes.size

  is_put_back = each(false, true)
  for box in boxes {
    tab = open_part(shown.label)
    was = tab.value(box)
    tab.type(box, "12")
    if is_put_back { tab.type(box, was) }
    expect (box, asks_at_reload(tab)) == (box, not is_put_back)
    tab.close()
  }
}

test "the browser doesn't ask about an entry that's been taken or turned down" {
  (shown, box, typed) = each(
    ("Villages", "Population of Mwanda", "777"),
    ("Villages", "Name of Mwanda", "Upper Mwanda"),
    ("Villages", "Name of Mwanda", "Kalemba"),
    ("Villages", "Year", "12"),
    ("Attendance", "Age bands of Seed fair", "18+"),
    ("Attendance", "Age bands of Seed fair", "adults"),
  )
  tab = open_part(shown)
  tab.type(box, typed)
  tab.press(each("enter", "tab"))
  expect not asks_at_reload(tab)
}

test "the browser doesn't ask about another spelling of what's saved" {
  (shown, box, typed) = each(
    ("Villages", "Population of Kalemba", "1,200"),
    ("Villages", "Name of Mwanda", "Mwanda "),
    ("Attendance", "Age bands of Cash grants", "18-59,60+"),
  )
  tab = open_part(shown)
  tab.type(box, typed)
  expect not asks_at_reload(tab)
}

test "an entry that was put back isn't asked about when its value changes later" {
  tab = open_tab("/")
  tab.type("Your headline", "2000")
  tab.type("Your headline", "3340")
  tab.click("Say “at least 1,980”")
  expect not asks_at_reload(tab)
}

test "the bands that stay for the next activity aren't asked about" {
  tab = open_part("Attendance")
  tab.type("New activity", "Literacy")
  tab.type("Its age bands", "10-14, 15+")
  tab.click("Add activity")
  expect tab.value("Its age bands") == "10-14, 15+" and not asks_at_reload(tab)
}

test "nothing moves from under the pointer when a field is left" {
  tab = open_tab("/")
  before = tab.bounding_box("Add village")
  tab.type("Your headline", " ")
  tab.click(role(:tab, "Villages"))
  tab.type("Population of Mwanda", "1")
  tab.press("tab")
  expect tab.bounding_box("Add village") == before
  tab.click("Add village")
  expect tab.is_visible("Give it a name.")
}

test "clicking and typing at random never breaks the page" {
  set_time_limit(120s)
  tab = open_tab("/")
  tab.click(role(:tab, Part.all[each(0..5)].label))
  tab.run_random_steps(40)
}

test "every part fits a phone, and so does a register" {
  set_time_limit(120s)
  tab = open_tab("/")
  tab.resize(360, 740)
  for shown in Part.all {
    tab.click(role(:tab, shown.label))
    expect not tab.overflows_horizontally(css("html"))
  }

  expect not tab.overflows_horizontally(css(".overlap .figures"))
  tab.click(role(:tab, "Attendance"))
  tab.click("Hygiene sessions in Kalemba")
  box = tab.bounding_box("Other or unknown, 60+")
  expect box.x + box.width < 360
}

// Forty villages each had twelve activities, whose bands cross, with ten people in every box.
fn district() -> Form {
  schemes = ["0-4, 5-17, 18-59, 60+", "0-1, 2-14, 15-24, 25-49, 50+", "0-5, 6-11, 12-17, 18+"]
  var form = Form()
  for n in 0..12 {
    changes.add_activity(edit form, "Activity {n}", read_bands(schemes[n % 3]))
  }

  for n in 0..40 {
    village = changes.add_village(edit form, "Village {n}", 1000)
    for activity in copy form.activities {
      for ages in activity.bands {
        for sex in [Sex.female, Sex.male] {
          changes.set_count(edit form, village, activity.id, Line { sex, ages, people: 10 })
        }
      }
    }
  }

  form
}

test "a whole district's report has every village" {
  set_time_limit(120s)
  tab = open_tab("/")
  store_form(tab, district())
  tab.click(role(:tab, "Report"))
  rows = table_rows(tab, "People by village")
  expect rows.size == 41 and rows[40] == "Total | 40,000 | 41,600 | 4,000 | 40,000"
}

test "a whole district's year has every village, and follows a count that's corrected" {
  set_time_limit(120s)
  book = book_of([1, 2, 3, 4].map(quarter => Form { ..district(), quarter }))
  tab = open_book(book)
  count_women(tab, "Activity 0 in Village 7", "11")
  go_to(tab, year)

  // Those 11 women can't be the 30 in three bands under 18, or the 10 over 59, so they add one.
  rows = table_rows(tab, "People by village")
  expect rows.size == 41 and rows[40] == "Total | 40,000 | 166,401 | 4,001 | 40,000"
}

fn linked_year() -> Yearbook {
  book = ridge_book([women(200), women(150), women(90), women(10)])
  Yearbook { ..book, links: [came_again(:exactly, 120), came_again(:everyone, first: 4)] }
}

test "clicking and typing at random never breaks a year" {
  set_time_limit(120s)
  tab = open_book(linked_year())
  go_to(tab, each("Q2", year))
  tab.click(role(:tab, "Repeats"))
  tab.run_random_steps(40)
}

test "a year fits a phone, and the open quarter stays in sight" {
  set_time_limit(120s)
  tab = open_book(linked_year())
  tab.resize(360, 740)
  go_to(tab, year)
  for shown in ["Repeats", "Report"] {
    tab.click(role(:tab, shown))
    expect not tab.overflows_horizontally(css("html"))
  }

  tab.focus("Your headline")
  expect tab.bounding_box(css(".quarters")).y == 0.0
}

// Every register can be seen and tapped on a phone, however long the names are.
import test_tabs { BrowserTab, css, role }
import ../rules/years { book_of, quarter_form, women }
import ./driving { open_book }

with test_tabs

const together = "Kalemba, Mwanda, Tessero, Old Ferry, Lakeside and Upper Ridge"

// Swipes the table until the register is just past the villages' names, or as far as it will go.
fn bring_into_view(tab: BrowserTab, register: Str, name: Str) {
  (box, beside) = (tab.bounding_box(register), tab.bounding_box(name))
  tab.scroll_by(name, box.x - (beside.x + beside.width), 0.0)
}

fn expect_registers_in_reach(villages: [Str], activities: [Str], width: Int) {
  tab = open_book(book_of([quarter_form(1, villages, activities.map(name => (name, women(200))))]))
  tab.resize(width, 740)
  tab.click(role(:tab, "Attendance"))
  expect not tab.overflows_horizontally(css("html"))

  // The headings stay in view too, so they have to leave room below them.
  expect tab.bounding_box(css(".registers thead")).height < 740.0 / 3.0
  for village in villages {
    name = css(".registers td", text: village)
    expect not tab.overflows_horizontally(name)
    for activity in activities {
      register = "{activity} in {village}"
      bring_into_view(tab, register, name)
      (box, beside) = (tab.bounding_box(register), tab.bounding_box(name))
      frame = tab.bounding_box(css(".registers"))
      expect frame.x <= beside.x and beside.x + beside.width <= box.x + 1.0
      expect box.x + box.width <= frame.x + frame.width

      tab.tap(register)
      expect not tab.overflows_horizontally(css("dialog"))
      tab.click("Cancel")
    }
  }
}

test "a long village name hides no register" {
  set_time_limit(120s)
  expect_registers_in_reach(
    ["Ridge", each(together, "Abcdefghij".repeat(6))],
    ["Clinic", "Cash", "Seeds"],
    360,
  )
}

test "no length of a village's name or an activity's hides a register, on any screen" {
  set_time_limit(120s)
  (word, size) = (each("Kalemba ", "Kalembaa"), each(3, 60))
  (village, activity) = each((size, 0), (0, size), (size, size))
  expect_registers_in_reach(
    ["Ridge", "{word.repeat(village)}Hill"],
    ["{word.repeat(activity)}Clinic", "Cash"],
    each(320, 1280),
  )
}

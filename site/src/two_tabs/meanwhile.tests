// Whatever is typed is saved for just what it was typed for, whatever happens to the form before
// it's finished. If that has gone, nothing is saved.
import json
import test_tabs { BrowserTab, role }
import ../rules/ages { read_bands }
import ../rules/changes
import ../rules/form { Fact }
import ../rules/yearbook { Link, Session, Yearbook }
import ../rules/years { book_of, clinic, quarter_form, usual_bands, women }
import ../views/driving {
  add_activity, add_file, add_village, count_women, enter, fill_in_fact, go_to, open_book, pick,
  replace_with, saved_book, stored_as, year,
}

with test_tabs

// Each entry is for the form, and perhaps for its Q4, for Lake, or for Cash.
type Subject = form | quarter | village | activity

const lake = 3
const cash = 4

table Entry     | part: Str    | box: Str             | button: Str?   | is_for: List<Subject> {
  fact          | "Repeats"    | "People"             | "Add fact"     | [:village, :activity]
  link          | "Repeats"    | "People"             | "Add fact"     | [:village, :activity]
  register      | "Attendance" | "Female, 18–59"      | "Save counts"  | [:village, :activity]
  population    | "Villages"   | "Population of Lake" | none           | [:village]
  bands         | "Attendance" | "Age bands of Cash"  | none           | [:activity]
  new_village   | "Villages"   | "New village"        | "Add village"  | [:quarter]
  new_activity  | "Attendance" | "New activity"       | "Add activity" | [:quarter]
  headline      | "Villages"   | "Your headline"      | none           | [:quarter]
  project       | "Villages"   | "Project"            | none           | [:form]
  year_headline | "Repeats"    | "Your headline"      | none           | [:form]
}

fn begin(tab: BrowserTab, entry: Entry) {
  if entry is :link | :year_headline { go_to(tab, year) }
  tab.click(role(:tab, entry.part))
  if entry == :register { tab.click("Cash in Lake") }
  if entry == :fact {
    fill_in_fact(tab, "Exactly", "Cash", "Clinic", village: "Lake")
  }

  if entry == :link {
    fill_in_fact(tab, "Exactly", "Cash in Q4", "Clinic in Q3", village: "Lake")
  }

  tab.type(entry.box, "77")
}

fn finish(tab: BrowserTab, entry: Entry) {
  button = entry.button else return tab.press("enter")
  if tab.is_visible(button) { tab.click(button) }
}

// What the entry ought to do.
fn apply(edit book: Yearbook, entry: Entry) {
  (q3, q4) = (book.quarters.size - 2, book.quarters.size - 1)
  match entry {
    :fact => changes.add_fact(edit book.quarters[q4], Fact {
      share: :exactly,
      people: 77,
      first: cash,
      second: clinic,
      village: lake,
    })
    :link => book.links.push(Link {
      share: :exactly,
      people: 77,
      first: Session { quarter: book.quarters[q4].id, activity: cash },
      second: Session { quarter: book.quarters[q3].id, activity: clinic },
      village: book.quarters[q4].village(lake)?.name,
    })
    :register => changes.set_count(edit book.quarters[q4], lake, cash, women(77))
    :population => changes.set_population(edit book.quarters[q4], lake, 77)
    :bands => changes.set_bands(edit book.quarters[q4], cash, read_bands("77"))
    :new_village => changes.add_village(edit book.quarters[q4], "77", none)
    :new_activity => changes.add_activity(edit book.quarters[q4], "77", read_bands(usual_bands))
    :headline => book.quarters[q4].headline = 77
    :project => for edit form in book.quarters { form.project = "77" }
    :year_headline => book.headline = 77
  }
}

// What another tab does meanwhile. Where it can, it puts a lookalike in the place of what it takes.
table Upset       | takes: List<Subject> {
  names_swapped   | []
  quarter_added   | []
  village_removed | [:village]
  activity_undone | [:activity]
  village_undone  | [:village, :activity]
  quarter_undone  | [:quarter, :village, :activity]
  file_opened     | [:form, :quarter, :village, :activity]
  year_started    | [:form, :quarter, :village, :activity]
}

// These five steps lead from Q3, with Ridge and Clinic, to the form that the entries are made on.
fn take_steps(tab: BrowserTab, from: Int) {
  if from == 0 {
    pick(tab, "Start the next quarter")
    count_women(tab, "Clinic in Ridge", "150")
  }

  if from <= 2 {
    for quarter in ["Q3", "Q4"] {
      go_to(tab, quarter)
      add_village(tab, "Lake")
    }
  }

  add_activity(tab, "Cash")
  tab.click(role(:tab, "Villages"))
}

fn start_again(tab: BrowserTab, from: Int) {
  for _ in from..5 { tab.click("Undo") }

  take_steps(tab, from)
}

fn cause(tab: BrowserTab, upset: Upset) {
  match upset {
    :names_swapped => for (was, name) in [("Lake", "Tarn"), ("Ridge", "Lake"), ("Tarn", "Ridge")] {
      enter(tab, "Name of {was}", name)
    }
    :quarter_added => {
      earlier = quarter_form(2, ["Lake", "Ridge"], [("Seeds", women(10))])
      add_file(tab, json.encode(book_of([earlier])))
    }
    :village_removed => tab.click("Remove Lake")
    :activity_undone => start_again(tab, 4)
    :village_undone => start_again(tab, 2)
    :quarter_undone => start_again(tab, 0)
    :file_opened => replace_with(tab, saved_book(tab))
    :year_started => {
      pick(tab, "Start the next quarter")
      tab.click("Replace")
    }
  }
}

test "an entry is saved for just what it was typed for, or else not at all" {
  set_time_limit(120s)
  (upset, is_heard) = (Upset.all[each(0..8)], each(false, true))
  other = open_book(book_of([quarter_form(3, ["Ridge"], [("Clinic", women(200))])]))
  take_steps(other, 0)
  before = saved_book(other)
  cause(other, upset)
  after = saved_book(other)
  other.close()

  for entry in Entry.all {
    tab = open_book(before)
    begin(tab, entry)
    tab.store(:unsent, stored_as, json.encode(after), is_heard)
    finish(tab, entry)

    // The project's box is on a quarter's page, and goes when that does.
    is_gone = entry.is_for.any(it => upset.takes.has(it))
      or (entry == :project and is_heard and upset.takes.has(:quarter))
    var expected = copy after
    if not is_gone { apply(edit expected, entry) }
    expect (entry, saved_book(tab)) == (entry, expected)
    expect tab.screen().contains("Your counts weren't saved.") == (is_gone and entry == :register)
    tab.close()
  }
}

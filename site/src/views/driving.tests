// Steps that several page tests take.
import json
import test_tabs { BrowserTab, css, open_tab, role }
import ../rules/form { Form }
import ../rules/yearbook { Yearbook, read_yearbook }

// No other area than `:unsent` outlasts a browser that's killed.
pub const stored_as = "people-reached-year"

// Saves a form of one quarter, as another tab would.
pub fn store_form(tab: BrowserTab, form: Form, is_heard: Bool = true) {
  tab.store(:unsent, stored_as, json.encode(Yearbook.of(form)), is_heard)
}

// Opens the page on a year that's been saved, at its latest quarter.
pub fn open_book(book: Yearbook) -> BrowserTab {
  tab = open_tab("/")
  tab.store(:unsent, stored_as, json.encode(book))
  tab.reload()
  tab
}

pub fn pick(tab: BrowserTab, item: Str) {
  tab.click("Form")
  tab.click(role(:menuitem, item))
}

pub fn open_file_of(tab: BrowserTab, bytes: [u8]) {
  tab.add_file("form.json", "application/json", bytes)
  tab.type("Open a saved form", "form.json")
}

// Opens a file, and agrees to replace the form.
pub fn replace_with(tab: BrowserTab, book: Yearbook) {
  tab.click("Open a saved form")
  open_file_of(tab, json.encode(book).bytes)
  tab.click("Replace")
}

pub fn add_file(tab: BrowserTab, text: Str) {
  pick(tab, "Add quarters from a file")
  tab.add_file("form.json", "application/json", text.bytes)
  tab.type("Choose a file", "form.json")
}

// Presses one of the buttons in the bar of quarters.
pub fn go_to(tab: BrowserTab, label: Str) { tab.click(css(".quarters button", text: label)) }

pub fn range_in(tab: BrowserTab, label: Str) -> Text {
  go_to(tab, label)
  range(tab)
}

pub fn count_women(tab: BrowserTab, register: Str, people: Str) {
  tab.click(role(:tab, "Attendance"))
  tab.click(register)
  tab.type("Female, 18–59", people)
  tab.click("Save counts")
}

pub fn saved_in(tab: BrowserTab) -> Yearbook {
  read_yearbook(tab.stored(:unsent, stored_as) else "") else panic("a year has been saved")
}

// What's saved, if that's just one quarter.
pub fn saved_by(tab: BrowserTab) -> Form? {
  [form] = (try read_yearbook(try tab.stored(:unsent, stored_as))).quarters else return none
  form
}

// Types in a field and leaves it, which is when the page takes what was typed.
pub fn enter(tab: BrowserTab, label: Str, text: Str) {
  tab.type(label, text)
  tab.press("tab")
}

// Removes a village or an activity that has counts or facts, and agrees to lose them.
pub fn remove(tab: BrowserTab, name: Str) {
  tab.click("Remove {name}")
  tab.click("Remove")
}

// What the page is asking, if anything.
pub fn question(tab: BrowserTab) -> Text { tab.texts(css("dialog h2, dialog p")).join(" ") }

pub fn range(tab: BrowserTab) -> Text { tab.texts(css(".summary .range")).join("") }

pub fn problems(tab: BrowserTab) -> List<Text> { tab.texts(css(".summary .problem")) }

// Opens the example at one part of the form.
pub fn open_part(label: Str) -> BrowserTab {
  tab = open_tab("/")
  tab.click(role(:tab, label))
  tab
}

// Each row of a table, with bars between its cells.
pub fn table_rows(tab: BrowserTab, title: Str) -> List<Text> {
  table = "table[aria-label='{title}']"
  cells = tab.texts(css("{table} td > span"))
  cells.chunks(tab.count(css("{table} th"))).map(row => row.join(" | "))
}

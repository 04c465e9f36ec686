// Steps that several page tests take.
import json
import test_tabs { BrowserTab, css, open_tab, role }
import ../rules/form { Form }
import ../rules/yearbook { Yearbook, read_yearbook }

// No other area than `:unsent` outlasts a browser that's killed.
pub const stored_as = "people-reached-year"

pub const was_stored_as = "people-reached"

// The two places where older builds kept the form, under `was_stored_as`.
pub type Older = first | second

pub fn Older.area(self) -> test_tabs.TabStorageArea {
  if self == :first { :local } else { :unsent }
}

// The year's button in the bar of quarters.
pub const year = "Year to date"

// Saves a form of one quarter, as another tab would.
pub fn store_form(tab: BrowserTab, form: Form, is_heard: Bool = true) {
  tab.store(:unsent, stored_as, json.encode(Yearbook.of(form)), is_heard)
}

// Opens the page on a year that's been saved, at its latest quarter.
pub fn open_book(book: Yearbook) -> BrowserTab {
  tab = open_tab("/")
  tab.store(:unsent, stored_as, json.encode(book))
  tab.reload()
  tab
}

pub fn open_year(book: Yearbook) -> BrowserTab {
  tab = open_book(book)
  go_to(tab, year)
  tab
}

pub fn pick(tab: BrowserTab, item: Str) {
  tab.click("Form")
  tab.click(role(:menuitem, item))
}

pub fn open_file_of(tab: BrowserTab, bytes: [u8]) {
  tab.add_file("form.json", "application/json", bytes)
  tab.type("Open a saved form", "form.json")
}

// Opens a file, and agrees to replace the form.
pub fn replace_with(tab: BrowserTab, book: Yearbook) {
  tab.click("Open a saved form")
  open_file_of(tab, json.encode(book).bytes)
  tab.click("Replace")
}

pub fn add_file(tab: BrowserTab, text: Str) {
  pick(tab, "Add quarters from a file")
  tab.add_file("form.json", "application/json", text.bytes)
  tab.type("Choose a file", "form.json")
}

// Presses one of the buttons in the bar of quarters.
pub fn go_to(tab: BrowserTab, label: Str) { tab.click(css(".quarters button", text: label)) }

pub fn range_in(tab: BrowserTab, label: Str) -> Text {
  go_to(tab, label)
  range(tab)
}

// A blank population is left out.
pub fn add_village(tab: BrowserTab, name: Str, population: Str = "") {
  tab.click(role(:tab, "Villages"))
  tab.type("New village", name)
  if population != "" { tab.type("Population", population) }
  tab.click("Add village")
}

// It gets the bands that the page offers.
pub fn add_activity(tab: BrowserTab, name: Str) {
  tab.click(role(:tab, "Attendance"))
  tab.type("New activity", name)
  tab.click("Add activity")
}

// Fills in a fact for the open quarter or the year, but doesn't add it. A box for which nothing is
// given is left as it is.
pub fn fill_in_fact(
  tab: BrowserTab,
  share: Str,
  first: Str,
  second: Str,
  village: Str = "",
  people: Str = "",
) {
  tab.click(role(:tab, "Repeats"))
  tab.type("How many", share)
  tab.type("Who came to", first)
  tab.type("Also came to", second)
  if village != "" { tab.type("In", village) }
  if people != "" { tab.type("People", people) }
}

pub fn count_women(tab: BrowserTab, register: Str, people: Str) {
  tab.click(role(:tab, "Attendance"))
  tab.click(register)
  tab.type("Female, 18–59", people)
  tab.click("Save counts")
}

pub fn saved_book(tab: BrowserTab) -> Yearbook {
  read_yearbook(tab.stored(:unsent, stored_as) else "") else panic("a year has been saved")
}

// It's none unless what's saved is a year of just one quarter.
pub fn saved_sole_quarter(tab: BrowserTab) -> Form? {
  [form] = (try read_yearbook(try tab.stored(:unsent, stored_as))).quarters else return none
  form
}

// Types in a field and leaves it, which is when the page takes what was typed.
pub fn enter(tab: BrowserTab, label: Str, text: Str) {
  tab.type(label, text)
  tab.press("tab")
}

// Removes a village or an activity that has counts or facts, and agrees to lose them.
pub fn remove(tab: BrowserTab, name: Str) {
  tab.click("Remove {name}")
  tab.click("Remove")
}

// What the page is asking, if anything.
pub fn question(tab: BrowserTab) -> Text { tab.texts(css("dialog h2, dialog p")).join(" ") }

// Why a file's quarters weren't added.
pub fn refusal(tab: BrowserTab) -> Text { tab.texts(css("dialog [role=alert]")).join("") }

pub fn asks_at_reload(tab: BrowserTab) -> Bool {
  asked = tab.browser_messages().size
  tab.reload()
  tab.browser_messages()[asked..].has("Leave site?")
}

pub fn range(tab: BrowserTab) -> Text { tab.texts(css(".summary .range")).join("") }

pub fn problems(tab: BrowserTab) -> List<Text> { tab.texts(css(".summary .problem")) }

// Opens the example at one part of the form.
pub fn open_part(label: Str) -> BrowserTab {
  tab = open_tab("/")
  tab.click(role(:tab, label))
  tab
}

// Each row of a table, with bars between its cells.
pub fn table_rows(tab: BrowserTab, title: Str) -> List<Text> {
  table = "table[aria-label='{title}']"
  cells = tab.texts(css("{table} td > span"))
  cells.chunks(tab.count(css("{table} th"))).map(row => row.join(" | "))
}

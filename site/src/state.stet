// The year, the quarter that's open in this tab, and the ways to change them.
import widgets/toasts
import ./history
import ./rules/example { example }
import ./rules/form { Form }
import ./rules/refusal { Refusal }
import ./rules/register { Headcount }
import ./rules/wording
import ./rules/year_changes { FreshId }
import ./rules/yearbook { Yearbook }
import ./saving

pub live book = saving.book
pub live quarter_ids = @book.quarters.map(it => it.id)
pub live has_several = @book.quarters.size > 1

// The id of the quarter that's open in this tab.
var opened = @book.latest().id

// The year to date is shown in its place.
var wants_year = false
pub live is_year_open = @wants_year and @has_several

// It's none while the year is shown.
pub live shown_quarter: Int? = if @is_year_open { none } else { @opened }

pub fn open_quarter(id: Int) { (@opened, @wants_year) = (id, false) }

pub fn open_year() { @wants_year = true }

// If the open quarter goes, the latest is open from then on, even once another tab adds a later
// one.
task stay_in_quarter {
  restart on @form.id, @opened, @is_year_open

  (@opened, @wants_year) = (@form.id, @is_year_open)
}

pub live form = @book.quarter(@opened) else @book.latest()

// These are the open quarter's, or else the year's.
pub live period = if @is_year_open { @book.period() } else { @form.period() }
pub live headline = if @is_year_open { @book.headline } else { @form.headline }

// Makes a change to the year, and saves it. A change that's refused leaves the year as it was, and
// the person is told why.
pub fn change_year(make_change: pure fn(edit Yearbook) fails Refusal) -> ignorable Bool {
  seen = copy @book
  before = saving.change(book => {
    if book.id != seen.id { fail Refusal.book_replaced }
    make_change(edit book)

    // The proofs rely on this, and a year that isn't whole couldn't be read back once it was saved.
    if not book.is_whole() { panic("a change keeps the year whole") }
  }) catch refusal {
    explain(refusal)
    return false
  }

  history.record(before, seen)
  true
}

pub fn fresh_id() -> FreshId { u32(Random.below(u32.max_value())) }

// Makes a change to the open quarter alone.
pub fn change(make_change: pure fn(edit Form) fails Refusal) -> ignorable Bool {
  id = @form.id
  change_year(book => year_changes.change_quarter(edit book, id, make_change))
}

pub fn set_headline(people: Headcount?) {
  if @is_year_open {
    change_year(book => book.headline = people)
  } else {
    change(form => form.headline = people)
  }
}

pub fn change_details(make_change: pure fn(edit Form)) {
  change_year(book => year_changes.change_details(edit book, make_change))
}

pub fn explain(refusal: Refusal) { toasts.show(wording.explain_refusal(refusal), kind: :error) }

// Whether there's nothing to lose.
pub fn has_only_example() -> Bool {
  saving.catch_up()
  [only] = @book.quarters else return false
  untouched = Form { ..example, id: only.id, last_id: only.last_id }
  @book == Yearbook { id: @book.id, quarters: [untouched] }
}

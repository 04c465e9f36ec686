// The year's quarters, the one that's open, and what follows from them.
import page
import router
import storage
import extra/undo { History }
import widgets/dialog
import widgets/toasts
import ./rules/changes { Refusal }
import ./rules/example { example }
import ./rules/form { Form, read_form }
import ./rules/losses { Cut, Loss }
import ./rules/reach { problems_in, reach_of }
import ./rules/register { Headcount }
import ./rules/wording
import ./rules/year_changes { FreshId }
import ./rules/year_problems { year_problems_in }
import ./rules/year_reach { year_reach_of }
import ./rules/yearbook { Yearbook, read_yearbook }

var history = History<Yearbook>.new(max_steps: 100)

const key = "people-reached-year"

// Older builds kept one quarter's form under this key, first in `:local` and then in `:unsent`. A
// tab that's still running one would write over a year that was kept there.
const older_key = "people-reached"

// An older form stays until a change to it has been saved in the new place, so opening it needs no
// room, and writes nothing over a save that's coming back after a crash. After that it's out of
// date, and doesn't stand in even for a form that can't be read.
live oldest = storage.slot(older_key, example, from_text: read_form)
var had_older = is_stored(older_key)

live older = storage.slot(
  older_key,
  if @had_older { example } else { @oldest.value },
  from_text: read_form,
  area: :unsent,
)

var had_moved = is_stored(key)

// Only `:unsent` outlasts a browser that's killed. The history is cleared when another tab saves,
// or Undo would erase that tab's work.
live saved = storage.slot(
  key,
  Yearbook.of(if @had_moved { example } else { @older.value }),
  from_text: read_yearbook,
  area: :unsent,
  on.outside_change: @history.clear(),
)

fn is_stored(name: Str) -> Bool { Storage.get(:unsent, name) is not none }

pub live book = @saved.value
pub live quarter_ids = @book.quarters.map(it => it.id)
pub live has_several = @book.quarters.size > 1

// The id of the quarter that's open in this tab.
var opened = @book.latest().id

// The year to date is shown in its place.
var wants_year = false
pub live is_year_open = @wants_year and @has_several

pub fn open_quarter(id: Int) { (@opened, @wants_year) = (id, false) }

pub fn open_year() { @wants_year = true }

// If the open quarter goes, the latest is open from then on, even once another tab adds a later
// one.
task stay_in_quarter {
  restart on @form.id, @opened, @is_year_open

  (@opened, @wants_year) = (@form.id, @is_year_open)
}

pub live form = @book.quarter(@opened) else @book.latest()
pub live reach = reach_of(@form)
pub live problems = if @reach is none { problems_in(@form) } else { [] }

// The year is worked out only while it's shown, so that it can't slow the entering of counts.
live year_figures: Yearbook? = if @is_year_open {
  Yearbook { ..@book, headline: none }
} else {
  none
}

pub live year_reach = if @year_figures is some(figures) { year_reach_of(figures) } else { none }

pub live year_problems = if @year_figures is some(figures) and @year_reach is none {
  year_problems_in(figures)
} else {
  []
}

// These are the open quarter's, or else the year's.
pub live period = if @is_year_open { @book.period() } else { @form.period() }
pub live totals = if @is_year_open { @year_reach?.totals() } else { @reach?.totals() }
pub live headline = if @is_year_open { @book.headline } else { @form.headline }

live is_older_unreadable = @older.is_unreadable or (@older.found is none and @oldest.is_unreadable)
pub live is_unreadable = @saved.is_unreadable or (@saved.found is none and @is_older_unreadable)
pub live can_undo = @history.can_undo()
pub live can_redo = @history.can_redo()

// Has the browser ask before the page is left. A task waits on this while there's something to
// lose.
pub fn ask_before_leaving() { await router.ask_before_leaving("Leave without saving?") }

task keep_failed_save {
  run while @saved.has_failed

  await ask_before_leaving()
}

// Makes a change to the newest saved year, and saves it. That may not be the one on the screen,
// since a tab that's frozen misses the others' saves. A change that's refused leaves the year as it
// was, and the person is told why.
pub fn change_year(make_change: pure fn(edit Yearbook) fails Refusal) -> ignorable Bool {
  seen = copy @book
  source = area_to_move_from()
  before = @saved.change(book => {
    if book.id != seen.id { fail Refusal.form_gone }
    newest = copy book
    make_change(edit book)

    // The proofs rely on this, and a year that isn't whole couldn't be read back once it was saved.
    if not book.is_whole() { panic("a change keeps the year whole") }
    newest
  }) catch refusal {
    explain(refusal)
    return false
  }

  if source is some(area) and is_stored(key) { _ = Storage.set(area, older_key, none) }
  if before != seen { @history.clear() }
  if before != @book { @history.record(before) }
  true
}

pub fn fresh_id() -> FreshId { u32(Random.below(u32.max_value())) }

// Where an older build's form is, if that's still the one in use.
fn area_to_move_from() -> page.StorageArea? {
  if is_stored(key) { return none }
  catch_up()
  if @older.found is not none { return :unsent }
  if @oldest.found is not none and not is_stored(older_key) { :local } else { none }
}

// Makes a change to the open quarter alone.
pub fn change(make_change: pure fn(edit Form) fails Refusal) -> ignorable Bool {
  id = @form.id
  change_year(book => year_changes.change_quarter(edit book, id, make_change))
}

pub fn set_headline(people: Headcount?) {
  if @is_year_open {
    change_year(book => book.headline = people)
  } else {
    change(form => form.headline = people)
  }
}

pub fn change_details(make_change: pure fn(edit Form)) {
  change_year(book => year_changes.change_details(edit book, make_change))
}

fn explain(refusal: Refusal) { toasts.show(wording.explain_refusal(refusal), kind: :error) }

// Makes a change to a quarter that could take counts or facts with it, and asks first if it would.
pub action propose(quarter: Int, cut: Cut) {
  queue if running

  catch_up()
  loss = losses.loss_from(@book, quarter, cut) catch refusal { return explain(refusal) }
  if not loss.is_empty() {
    warning = wording.warn_of(@book, quarter, cut, loss)
    is_sure = await dialog.confirm(
      warning.title,
      warning.detail,
      accept: warning.accept,
      is_destructive: true,
    )
    if not is_sure { return }
  }

  carry_out(quarter, cut, loss)
}

fn carry_out(quarter: Int, cut: Cut, agreed: Loss) {
  change_year(book => losses.make_cut(edit book, quarter, cut, agreed))
}

// Takes in any save that this tab has missed.
pub fn catch_up() {
  @oldest.read_again()
  @older.read_again()
  @saved.read_again()
}

// Whether there's nothing to lose.
pub fn has_only_example() -> Bool {
  catch_up()
  [only] = @book.quarters else return false
  untouched = Form { ..example, id: only.id, last_id: only.last_id }
  @book == Yearbook { id: @book.id, quarters: [untouched] }
}

pub fn step_back() {
  var restored = copy @book
  if @history.undo(edit restored) { restore(restored) }
}

pub fn step_forward() {
  var restored = copy @book
  if @history.redo(edit restored) { restore(restored) }
}

// The history only holds if no other tab has saved since.
fn restore(take restored: Yearbook) {
  seen = copy @book
  year_changes.keep_ids_used(edit restored, seen)
  @saved.change(book => if book == seen { book = copy restored })
  if @book != restored { return @history.clear() }

  // What a step changed may not be on the screen.
  changed = seen.quarters.filter(was => restored.quarter(was.id) is some(now) and now != was)
  if changed is [only] and (@is_year_open or only.id != @opened) {
    toasts.show("That changed Q{only.quarter}.")
  } else if seen.quarters == restored.quarters and not @is_year_open {
    toasts.show("That changed the year to date.")
  }
}

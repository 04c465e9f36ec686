// Keeps the year in this browser, where every tab shares it.
import router
import storage
import ./history
import ./older_builds
import ./rules/example { example }
import ./rules/refusal { Refusal }
import ./rules/yearbook { Yearbook, read_yearbook }

const key = "people-reached-year"

// Until a year has been saved, an older build's form stands in for it.
var had_year = has_year()

// Only `:unsent` outlasts a browser that's killed.
live slot = storage.slot(
  key,
  Yearbook.of(if @had_year { example } else { older_builds.form }),
  from_text: read_yearbook,
  area: :unsent,
  on.outside_change: history.forget(),
)

fn has_year() -> Bool { Storage.get(:unsent, key) is not none }

pub live book = @slot.value
pub live is_unreadable = @slot.is_unreadable or (@slot.found is none and older_builds.is_unreadable)

// Changes the newest saved year, saves it, and returns it as it was. That may not be the one on the
// screen, since a tab that's frozen misses the others' saves.
pub fn change(make_change: pure fn(edit Yearbook) fails Refusal) -> Yearbook {
  if has_year() { return change_slot(make_change) }

  // The first save that succeeds takes the place of an older build's form.
  catch_up()
  source = older_builds.area_in_use()
  before = change_slot(make_change)
  if source is some(area) and has_year() { older_builds.erase(area) }
  before
}

fn change_slot(make_change: pure fn(edit Yearbook) fails Refusal) -> Yearbook {
  @slot.change(book => {
    before = copy book
    make_change(edit book)
    before
  })
}

// Saves `next` in the place of `seen`, unless another tab has saved something else.
pub fn swap(seen: Yearbook, next: Yearbook) {
  @slot.change(book => if book == seen { book = copy next })
}

// Takes in any save that this tab has missed.
pub fn catch_up() {
  older_builds.read_again()
  @slot.read_again()
}

// Has the browser ask before the page is left. A task waits on this while there's something to
// lose.
pub fn ask_before_leaving() { await router.ask_before_leaving("Leave without saving?") }

task keep_failed_save {
  run while @slot.has_failed

  await ask_before_leaving()
}

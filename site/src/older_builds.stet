// The form that an older build left in this browser. Only saving.stet needs to know of it.
//
// It stays until a change to it has been saved in the new place, so opening it needs no room, and
// writes nothing over a save that's coming back after a crash. After that it's out of date, and
// doesn't stand in even for a form that can't be read.
import page
import storage
import ./rules/example { example }
import ./rules/form { read_form }

// Older builds kept one quarter's form under this key, first in `:local` and then in `:unsent`. A
// tab that's still running one would write over a year that was kept there.
const key = "people-reached"

live first = storage.slot(key, example, from_text: read_form)
var had_second = has_second()

live second = storage.slot(
  key,
  if @had_second { example } else { @first.value },
  from_text: read_form,
  area: :unsent,
)

fn has_second() -> Bool { Storage.get(:unsent, key) is not none }

// It's the example if they left nothing that can be read.
pub live form = @second.value
pub live is_unreadable = @second.is_unreadable or (@second.found is none and @first.is_unreadable)

// Where `form` is kept, unless it's the example that stands in for it.
pub fn area_in_use() -> page.StorageArea? {
  if @second.found is not none { return :unsent }
  if @first.found is not none and not has_second() { :local } else { none }
}

pub fn erase(area: page.StorageArea) { _ = Storage.set(area, key, none) }

pub fn read_again() {
  @first.read_again()
  @second.read_again()
}

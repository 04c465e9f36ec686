// Has the browser ask before what's been typed over a saved value is lost.
import unicode
import ../rules/ages { Bands, read_bands }
import ../saving

pub type Saved = text(Text) | name(Text) | number(Int?) | bands(Bands)

// Nothing is lost with an entry that's only another spelling of what's saved.
fn Saved.is_spelled(self, typed: Str) -> Bool {
  match self {
    :text(text) => typed == text
    :name(name) => unicode.trim(typed) == name
    :number(none) => typed.is_blank()
    :number(number) => typed.trim().replace(",", "").to_int() == number
    :bands(bands) => (read_bands(typed) catch _ { return false }) == bands
  }
}

// Goes round one field and its label. The entry is taken or turned down at `change`. The field
// can't do this itself, since it's set back to its value after any handler of its own.
pub view Guarded(saved: Saved, children: view()) {
  var is_unsaved = false

  task keep_entry {
    run while @is_unsaved

    await saving.ask_before_leaving()
  }

  <div
    class="guarded"
    on.input={@is_unsaved = not saved.is_spelled(value)}
    on.change={@is_unsaved = false}
  >
    children()
  </div>
}

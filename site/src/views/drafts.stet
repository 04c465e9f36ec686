// Keeps what's half filled in with the quarter, or the year, that it was typed for.
import ../saving
import ../state

pub type Owner = quarter | year

// `shown` is the draft in the boxes. It's the caller's var, since a field can't be tied to a
// helper's, and `on.show` has the one to put in its place when another quarter or year is opened.
// Even one that was replaced keeps its draft, since Undo can bring it back.
pub helper keep_drafts<T: Copy + Owned>(
  shown: T,
  blank: T,
  is_begun: Bool,
  owner: Owner = :quarter,
  on.show: T,
) {
  live open_id = if owner == :year { state.book.id } else { state.form.id }
  live present_ids: List<Int> = if owner == :year { [state.book.id] } else { state.quarter_ids }

  var shown_for = @open_id
  var put_aside = Map<Int, T>()

  // Empties the boxes, once what was in them has been saved.
  pub fn clear() { on.show(blank) }

  task follow_owner {
    restart on @open_id

    if is_begun { @put_aside[@shown_for] = shown }
    @shown_for = @open_id
    on.show(@put_aside.swap_remove(@open_id) else blank)
  }

  task ask_while_any_is_left {
    run while is_begun or @present_ids.any(id => @put_aside.has(id))

    await saving.ask_before_leaving()
  }
}

// Keeps what's half filled in with the quarter, or the form, that it was typed for.
import ../saving

// `shown` is the draft in the boxes, and `owner` is the id of the open quarter or form. When that
// changes, the draft is put aside, and `on.swap` has the one to show in its place. Even a form that
// was replaced keeps its draft, since Undo can bring it back. The browser asks before the page is
// left while any of `owners` has one.
pub helper drafts<T: Copy + Owned>(
  shown: T,
  blank: T,
  is_begun: fn(T) -> Bool,
  owner: Int,
  owners: List<Int>,
  on.swap: T,
) {
  var shown_for = owner
  var put_aside = Map<Int, T>()

  task follow_owner {
    restart on owner

    if is_begun(shown) { @put_aside[@shown_for] = shown }
    @shown_for = owner
    on.swap(@put_aside.swap_remove(owner) else blank)
  }

  task keep_drafts {
    run while is_begun(shown) or owners.any(id => @put_aside.has(id))

    await saving.ask_before_leaving()
  }
}

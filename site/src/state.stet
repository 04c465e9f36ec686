// The form that's open, and what follows from it.
import storage
import extra/undo { History }
import widgets/toasts
import ./rules/changes { Refusal }
import ./rules/example { example }
import ./rules/form { Form, read_form }
import ./rules/reach { problems_in, reach_of }
import ./rules/wording

var history = History<Form>.new(max_steps: 100)

// The history is cleared when another tab saves, or Undo would erase that tab's work.
live saved =
  storage.slot("people-reached", example, from_text: read_form, on.outside_change: @history.clear())

pub live form = @saved.value
pub live reach = reach_of(@form)
pub live problems = if @reach is none { problems_in(@form) } else { [] }
pub live is_unreadable = @saved.is_unreadable
pub live can_undo = @history.can_undo()
pub live can_redo = @history.can_redo()

// Makes a change and saves it. One that fails leaves the form as it was.
pub fn change<E>(make_change: fn(edit Form) fails E) fails E {
  var changed = copy @form
  make_change(edit changed)
  if changed == @form { return }

  // The proofs rely on this, and a form that isn't whole couldn't be read back once it was saved.
  if not changed.is_whole() { panic("a change keeps the form whole") }
  @history.record(@form)
  @saved.set(changed)
}

// The same, but if the change is refused, the person is told why.
pub fn attempt(make_change: fn(edit Form) fails Refusal) -> ignorable Bool {
  change(make_change) catch refusal {
    toasts.show(wording.explain_refusal(refusal), kind: :error)
    return false
  }

  true
}

pub fn step_back() {
  var restored = copy @form
  if @history.undo(edit restored) { @saved.set(restored) }
}

pub fn step_forward() {
  var restored = copy @form
  if @history.redo(edit restored) { @saved.set(restored) }
}

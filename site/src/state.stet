// The form that's open, and what follows from it.
import router
import storage
import extra/undo { History }
import widgets/dialog
import widgets/toasts
import ./rules/changes { Refusal }
import ./rules/example { example }
import ./rules/form { Form, read_form }
import ./rules/losses { Cut, Loss }
import ./rules/reach { problems_in, reach_of }
import ./rules/wording

var history = History<Form>.new(max_steps: 100)

const key = "people-reached"

// Older builds kept the form here. It stays until a change to it has been saved in the new place,
// so opening it needs no room, and writes nothing over a save that's coming back after a crash.
live earlier = storage.slot(key, example, from_text: read_form)

// After that it's out of date, and doesn't stand in even for a form that can't be read.
var had_moved = has_moved()

// Only `:unsent` outlasts a browser that's killed. The history is cleared when another tab saves,
// or Undo would erase that tab's work.
live saved = storage.slot(
  key,
  if @had_moved { example } else { @earlier.value },
  from_text: read_form,
  area: :unsent,
  on.outside_change: @history.clear(),
)

fn has_moved() -> Bool { Storage.get(:unsent, key) is not none }

pub live form = @saved.value
pub live reach = reach_of(@form)
pub live problems = if @reach is none { problems_in(@form) } else { [] }
pub live is_unreadable = @saved.is_unreadable or (@saved.found is none and @earlier.is_unreadable)
pub live can_undo = @history.can_undo()
pub live can_redo = @history.can_redo()

// Has the browser ask before the page is left. A task waits on this while there's something to
// lose.
pub fn ask_before_leaving() { await router.ask_before_leaving("Leave without saving?") }

task keep_failed_save {
  run while @saved.has_failed

  await ask_before_leaving()
}

// Makes a change to the newest saved form, and saves it. That may not be the one on the screen,
// since a tab that's frozen misses the others' saves. A change that fails leaves the form as it
// was.
pub fn change<E>(make_change: pure fn(edit Form) fails E) fails E {
  seen = copy @form
  @earlier.read_again()
  is_moving = @earlier.found is not none and not has_moved()
  before = @saved.change(form => {
    newest = copy form
    make_change(edit form)

    // The proofs rely on this, and a form that isn't whole couldn't be read back once it was saved.
    if not form.is_whole() { panic("a change keeps the form whole") }
    newest
  })

  if is_moving and has_moved() { _ = Storage.set(:local, key, none) }
  if before != seen { @history.clear() }
  if before != @form { @history.record(before) }
}

// The same, but if the change is refused, the person is told why.
pub fn attempt(make_change: pure fn(edit Form) fails Refusal) -> ignorable Bool {
  change(make_change) catch refusal {
    explain(refusal)
    return false
  }

  true
}

fn explain(refusal: Refusal) { toasts.show(wording.explain_refusal(refusal), kind: :error) }

// Makes a change that could take counts or facts with it, and asks first if it would.
pub action propose(cut: Cut) {
  queue if running

  catch_up()
  loss = losses.loss_from(@form, cut) catch refusal { return explain(refusal) }
  if not loss.is_empty() {
    warning = wording.warn_of(@form, cut, loss)
    is_sure = await dialog.confirm(
      warning.title,
      warning.detail,
      accept: warning.accept,
      is_destructive: true,
    )
    if not is_sure { return }
  }

  carry_out(cut, loss)
}

fn carry_out(cut: Cut, agreed: Loss) { attempt(form => losses.make_cut(edit form, cut, agreed)) }

// Takes in any save that this tab has missed.
fn catch_up() {
  @earlier.read_again()
  @saved.read_again()
}

// Whether there's nothing to lose.
pub fn has_only_example() -> Bool {
  catch_up()
  @form == example
}

pub fn step_back() {
  var restored = copy @form
  if @history.undo(edit restored) { restore(restored) }
}

pub fn step_forward() {
  var restored = copy @form
  if @history.redo(edit restored) { restore(restored) }
}

// The history only holds if no other tab has saved since.
fn restore(restored: Form) {
  seen = copy @form
  @saved.change(form => if form == seen { form = copy restored })
  if @form != restored { @history.clear() }
}

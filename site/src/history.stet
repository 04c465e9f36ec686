// Undo and Redo. Their steps hold only while no other tab has saved, or they'd erase its work.
import extra/undo { History }
import ./rules/year_changes
import ./rules/yearbook { Yearbook }
import ./saving

var steps = History<Yearbook>.new(max_steps: 100)

pub live can_undo = @steps.can_undo()
pub live can_redo = @steps.can_redo()

pub fn forget() { @steps.clear() }

// Notes a change that was made to `before`. If the screen had `seen` something else, this tab had
// missed a save.
pub fn record(before: Yearbook, seen: Yearbook) {
  if before != seen { forget() }
  if before != saving.book { @steps.record(before) }
}

// This and `step_forward` return whether the step was taken.
pub fn step_back() -> Bool {
  var restored = copy saving.book
  @steps.undo(edit restored) and restore(restored)
}

pub fn step_forward() -> Bool {
  var restored = copy saving.book
  @steps.redo(edit restored) and restore(restored)
}

fn restore(take restored: Yearbook) -> Bool {
  seen = copy saving.book
  year_changes.keep_ids_used(edit restored, seen)
  saving.swap(seen, restored)
  is_restored = saving.book == restored
  if not is_restored { forget() }
  is_restored
}

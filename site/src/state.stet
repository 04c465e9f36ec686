// The form that's open, and what follows from it.
import storage
import widgets/toasts
import ./rules/changes { Refusal }
import ./rules/example { example }
import ./rules/form { Form, read_form }
import ./rules/reach { problems_in, reach_of }
import ./rules/wording

live saved = storage.slot("people-reached", example, from_text: read_form)

pub live form = @saved.value
pub live reach = reach_of(@form)
pub live problems = if @reach is none { problems_in(@form) } else { [] }

// Makes a change and saves it. One that fails leaves the form as it was.
pub fn change<E>(make_change: fn(edit Form) fails E) fails E {
  var changed = copy @form
  make_change(edit changed)
  if changed == @form { return }
  @saved.set(changed)
}

// The same, but if the change is refused, the person is told why.
pub fn attempt(make_change: fn(edit Form) fails Refusal) -> ignorable Bool {
  change(make_change) catch refusal {
    toasts.show(wording.explain_refusal(refusal), kind: :error)
    return false
  }

  true
}

// Counts and facts go only when that's been agreed to.
import test_tabs { BrowserTab, open_tab, role }
import ./rules/ages { read_bands }
import ./rules/changes
import ./rules/districts { Eighth, Inquiry, Resident, Third, honest_form }
import ./rules/form { Form }
import ./views/driving { enter, question, saved_sole_quarter, store_form }

with test_tabs

const new_bands: List<Text> = ["", "0+", "0-4, 5-59, 70+", "0-4, 5-17, 18-59, 60+"]

type BandsChoice = Int where 0 <= it < new_bands.size
type Step = remove_village(Third) | remove_activity(Eighth) | reband(Eighth, BandsChoice)

fn begin(tab: BrowserTab, step: Step) {
  if step is not :remove_village(_) { tab.click(role(:tab, "Attendance")) }
  match step {
    :remove_village(at) => tab.click("Remove Village {at}")
    :remove_activity(at) => tab.click("Remove Activity {at}")
    :reband(at, choice) => enter(tab, "Age bands of Activity {at}", new_bands[choice])
  }
}

fn after(take form: Form, step: Step) -> Form {
  match step {
    :remove_village(at) => changes.remove_village(edit form, form.villages[at].id)
    :remove_activity(at) => changes.remove_activity(edit form, form.activities[at].id)
    :reband(at, choice) =>
      changes.set_bands(edit form, form.activities[at].id, read_bands(new_bands[choice]))
  }

  form
}

fn attendances(form: Form) -> Int {
  form.villages.sum(village => village.registers.sum(register => register.attendance()))
}

// What the question has to say, or none if there's nothing to ask about.
fn warning(form: Form, step: Step) -> Text? {
  if step is :reband(at, choice) {
    bands = read_bands(new_bands[choice])
    lines = form.villages.flat_map(village => village.register(form.activities[at].id).lines)
    moved = lines.filter(it => it.ages is some(ages) and not bands.has(ages))
    unknown = moved.filter(it => it.band_among(bands) is none).sum(it => it.people)
    if unknown > 0 {
      return "Forget the ages of {unknown.with_noun("person", "people")}?"
    }

    if moved.is_empty() { return none }
    return "Put {moved.sum(it => it.people).with_noun("person", "people")} in wider bands?"
  }

  left = after(form, step)
  (people, facts) = (attendances(form) - attendances(left), form.facts.size - left.facts.size)
  if people == 0 and facts == 0 { return none }
  " {people.with_noun("attendance", "attendances")} and {facts.with_noun("fact", "facts")} "
}

test "a step asks once just if it would lose something, even in a save that the tab has missed" (
  residents: List<Resident>,
  inquiries: List<Inquiry>,
  step: Step,
  is_heard: Bool,
  is_agreed: Bool,
) {
  set_time_limit(120s)
  form = honest_form(residents, inquiries)
  tab = open_tab("/")
  store_form(tab, honest_form([], []))
  store_form(tab, form, is_heard)
  begin(tab, step)

  expected = warning(form, step)
  if expected is some(words) {
    expect question(tab).contains(words) and saved_sole_quarter(tab) == form
    accept: Str = if step is :reband(..) { "Change the bands" } else { "Remove" }
    tab.click(if is_agreed { accept } else { "Cancel" })
  }

  expect question(tab) == ""
  expect saved_sole_quarter(tab)
    == if is_agreed or expected is none { after(form, step) } else { form }
}

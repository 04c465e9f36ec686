// The third part of the form: whatever is known about people who came to more than one activity.
import widgets/toasts
import ../results
import ../rules/changes
import ../rules/form { Fact, Form }
import ../rules/questions { Question, open_questions }
import ../rules/wording { activity_name, village_name }
import ../state
import ./drafts { keep_drafts }
import ./facts { Draft, FactFields, FactRow, Gap, people_in }

const questions_shown = 3

// The draft holds its village by id, and each option's value is an id too. What was chosen may have
// left the form since, by Undo or in another tab.
fn to_fact(draft: Draft<Int>, form: Form) -> Fact {
  (first, second) = (activity_id(form, draft.first), activity_id(form, draft.second))
  if first == second { fail Gap.activities }
  if draft.village is some(id) and form.village(id) is none { fail Gap.village }
  people = people_in(draft)
  Fact {
    share: draft.share,
    people,
    first,
    second,
    village: draft.village,
    source: draft.source.trim(),
  }
}

fn activity_id(form: Form, chosen: Text?) -> Int {
  form.activities.first_where(it => "{it.id}" == chosen)?.id else fail Gap.activities
}

// This is outside its view, so that it lasts while another part of the page is shown.
var draft = Draft<Int> {}

live drafts = keep_drafts(
  shown: @draft,
  blank: Draft<Int> {},
  is_begun: @draft != Draft<Int> {},
  on.show: @draft = value,
)

pub view Repeats() {
  fn answer(question: Question) {
    @draft = Draft {
      village: question.village,
      first: "{question.first}",
      second: "{question.second}",
    }

    Window.focus("fact-people")
  }

  <section class="sheet" tabindex="-1">
    <hgroup>
      <h2>"Repeat attendance"</h2>
      <p>"Add only what you know. Where you say nothing, the range allows for any overlap."</p>
    </hgroup>
    <Facts/>
    if state.form.activities.size < 2 {
      <p class="empty">"It takes two activities for anyone to be counted twice."</p>
    } else {
      <NewFact/>
    }
    if state.has_several {
      <p class="muted">"Facts that join two quarters go under Year to date."</p>
    }
  </section>
  <Questions on.answer={answer(value)}/>
}

view Facts() {
  if state.form.facts.is_empty() { return }
  <ul class="rows facts">
    for fact in state.form.facts {
      <FactRow
        sentence={wording.state_fact(state.form, fact)}
        source={fact.source}
        on.remove={state.change(form => changes.remove_fact(edit form, fact.id))}
      />
    }
  </ul>
}

view NewFact() {
  fn add() {
    fact = to_fact(@draft, state.form) catch gap { return toasts.show(gap.advice, kind: :error) }
    if state.change(form => changes.add_fact(edit form, fact)) { @drafts.clear() }
  }

  <FactFields
    draft={edit @draft}
    village={@draft.village.map(id => "{id}") else ""}
    on.choose_village={@draft.village = value.to_int()}
    on.add={add()}
  >
    view villages() {
      for village in state.form.villages { <option value="{village.id}">{village.name}</option> }
    }

    view activities() {
      for activity in state.form.activities {
        <option value="{activity.id}">{activity.name}</option>
      }
    }
  </FactFields>
}

view Questions(on.answer: Question) {
  live questions = if results.reach is some(reach) { open_questions(reach) } else { [] }

  if @questions.is_empty() { return }
  <section class="sheet">
    <hgroup>
      <h2>"Worth finding out"</h2>
      <p>
        "These are the overlaps that you know least about, in the villages with the widest ranges."
      </p>
    </hgroup>
    <ul class="rows questions">
      for question in @questions[..min(@questions.size, questions_shown)] {
        place = village_name(state.form, question.village)
        <li>
          <div>
            <p>
              "In {place}, how many came to both {activity_name(state.form, question.first)} and {activity_name(state.form, question.second)}?"
            </p>
            <small>
              "Those two registers allow {wording.range(question.least, question.most)}."
            </small>
          </div>
          <button aria-label="Answer for {place}" on.click={on.answer(question)}>"Answer"</button>
        </li>
      }
    </ul>
  </section>
}

// The third part of the form: whatever is known about people who came to more than one activity.
import icons { Icon }
import widgets/toasts
import ../results
import ../rules/changes
import ../rules/form { Fact, Form, Share }
import ../rules/questions { Question, open_questions }
import ../rules/register { Headcount }
import ../rules/wording { activity_name, village_name }
import ../state
import ./drafts { keep_drafts }

const questions_shown = 3

data Draft {
  village: Int? = none,
  share: Share = :exactly,
  people: Headcount? = none,
  first: Int? = none,
  second: Int? = none,
  source: Text = "",
}

table Gap    | advice: Str {
  activities | "Choose two different activities."
  village    | "Choose the village where that number was counted."
  people     | "Say how many people."
}

// What was chosen may have left the form since, by Undo or in another tab.
fn Draft.to_fact(self, form: Form) -> Fact {
  first = @first else fail Gap.activities
  second = @second else fail Gap.activities
  if first == second or form.activity(first) is none or form.activity(second) is none {
    fail Gap.activities
  }

  if @village is some(id) and form.village(id) is none { fail Gap.village }
  if @share.has_number and @village is none { fail Gap.village }
  people = if @share.has_number { @people else fail Gap.people } else { 0 }
  Fact { share: @share, people, first, second, village: @village, source: @source.trim() }
}

// This is outside its view, so that it lasts while another part of the form is shown.
var draft = Draft {}

live drafts = keep_drafts(
  shown: @draft,
  blank: Draft {},
  is_begun: @draft != Draft {},
  on.show: @draft = value,
)

pub view Repeats() {
  fn answer(question: Question) {
    @draft = Draft { village: question.village, first: question.first, second: question.second }
    Window.focus("fact-people")
  }

  <section class="sheet" tabindex="-1">
    <hgroup>
      <h2>"Repeat attendance"</h2>
      <p>"Add only what you know. Where you say nothing, the range allows for any overlap."</p>
    </hgroup>
    <Facts/>
    if state.form.activities.size < 2 {
      <p class="empty">"It takes two activities for anyone to be counted twice."</p>
    } else {
      <NewFact/>
    }
    if state.has_several {
      <p class="muted">"Facts that join two quarters go under Year to date."</p>
    }
  </section>
  <Questions on.answer={answer(value)}/>
}

view Facts() {
  if state.form.facts.is_empty() { return }
  <ul class="rows facts">
    for fact in state.form.facts {
      <FactRow
        sentence={wording.state_fact(state.form, fact)}
        source={fact.source}
        on.remove={state.change(form => changes.remove_fact(edit form, fact.id))}
      />
    }
  </ul>
}

pub view FactRow(sentence: Str, source: Str, on.remove) {
  <li>
    <div><p>{sentence}</p><small>{source}</small></div>
    <button
      class="ghost icon"
      aria-label="Remove: {sentence}"
      data-tip="Remove"
      on.click={on.remove()}
    >
      <Icon name={icons.trash_2}/>
    </button>
  </li>
}

view NewFact() {
  fn add() {
    fact = @draft.to_fact(state.form) catch gap { return toasts.show(gap.advice, kind: :error) }
    if state.change(form => changes.add_fact(edit form, fact)) { @drafts.clear() }
  }

  <form class="new-fact" on.submit={add()}>
    <div class="fields">
      <label class="grow">
        "In"
        <select value={edit @draft.village}>
          <option value="">
            if @draft.share.has_number { "Choose a village" } else { "Every village" }
          </option>
          for village in state.form.villages {
            <option value="{village.id}">{village.name}</option>
          }
        </select>
      </label>
      <ShareFields share={edit @draft.share} people={edit @draft.people}/>
    </div>
    <div class="fields">
      <ActivityChoice label="Who came to" chosen={edit @draft.first}/>
      <ActivityChoice label="Also came to" chosen={edit @draft.second}/>
    </div>
    <SourceFields source={edit @draft.source}/>
  </form>
}

pub view ShareFields(edit share: Share, edit people: Headcount?) {
  <label>
    "How many"
    <select value={edit @share}>
      for it in Share.all { <option value={it.name}>{it.label}</option> }
    </select>
  </label>
  if @share.has_number {
    <label>
      "People"
      <input id="fact-people" inputmode="numeric" autocomplete="off" value={edit @people}/>
    </label>
  }
}

pub view SourceFields(edit source: Text) {
  <div class="fields">
    <label class="grow">
      "How you know"
      <input placeholder="Optional. It goes in the report." value={edit @source}/>
    </label>
    <button><Icon name={icons.plus}/>"Add fact"</button>
  </div>
}

view ActivityChoice(label: Str, edit chosen: Int?) {
  <label class="grow">
    {label}
    <select value={edit @chosen}>
      <option value="">"Choose an activity"</option>
      for activity in state.form.activities {
        <option value="{activity.id}">{activity.name}</option>
      }
    </select>
  </label>
}

view Questions(on.answer: Question) {
  live questions = if results.reach is some(reach) { open_questions(reach) } else { [] }

  if @questions.is_empty() { return }
  <section class="sheet">
    <hgroup>
      <h2>"Worth finding out"</h2>
      <p>
        "These are the overlaps that you know least about, in the villages with the widest ranges."
      </p>
    </hgroup>
    <ul class="rows questions">
      for question in @questions[..min(@questions.size, questions_shown)] {
        place = village_name(state.form, question.village)
        <li>
          <div>
            <p>
              "In {place}, how many came to both {activity_name(state.form, question.first)} and {activity_name(state.form, question.second)}?"
            </p>
            <small>
              "Those two registers allow {wording.range(question.least, question.most)}."
            </small>
          </div>
          <button aria-label="Answer for {place}" on.click={on.answer(question)}>"Answer"</button>
        </li>
      }
    </ul>
  </section>
}

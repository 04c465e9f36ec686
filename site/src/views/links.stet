// Whatever is known about people who came in more than one quarter.
import widgets/toasts
import ../rules/form { Share }
import ../rules/register { Headcount }
import ../rules/year_changes
import ../rules/year_wording { session_name, state_link }
import ../rules/yearbook { Link, Session, Yearbook }
import ../state
import ./drafts { drafts }
import ./repeats { FactRow, ShareFields, SourceFields }

// A session is chosen by its `code`.
data Draft {
  village: Text? = none,
  share: Share = :exactly,
  people: Headcount? = none,
  first: Text? = none,
  second: Text? = none,
  source: Text = "",
}

table Gap  | advice: Str {
  sessions | "Choose activities in two different quarters."
  village  | "Choose the village where that number was counted."
  absent   | "Choose a village that's in both quarters."
  people   | "Say how many people."
}

fn code(session: Session) -> Text { "{session.quarter}/{session.activity}" }

fn sessions_in(book: Yearbook) -> List<Session> {
  book.quarters.flat_map(form => form.activities.map(activity => Session {
    quarter: form.id,
    activity: activity.id,
  }))
}

// What was chosen may have left the form since, by Undo or in another tab.
fn Draft.to_link(self, book: Yearbook) -> Link {
  first = sessions_in(book).first_where(it => code(it) == @first) else fail Gap.sessions
  second = sessions_in(book).first_where(it => code(it) == @second) else fail Gap.sessions
  if first.quarter == second.quarter { fail Gap.sessions }
  if @share.has_number and @village is none { fail Gap.village }
  people = if @share.has_number { @people else fail Gap.people } else { 0 }
  link = Link { share: @share, people, first, second, village: @village, source: @source.trim() }
  if not book.knows_parts_of(link) { fail Gap.absent }
  link
}

// This is outside its view, so that it lasts while a quarter is shown.
var draft = Draft {}

live kept = drafts(
  @draft,
  Draft {},
  it => it != Draft {},
  state.book.id,
  [state.book.id],
  on.swap: @draft = value,
)

pub view Links() {
  <section class="sheet" tabindex="-1">
    <hgroup>
      <h2>"Repeats across quarters"</h2>
      <p>"Add what you know about who came back. It affects only the year's range."</p>
    </hgroup>
    if not state.book.links.is_empty() {
      <ul class="rows facts">
        for at, link in state.book.links key at {
          <FactRow
            sentence={state_link(state.book, link)}
            source={link.source}
            on.remove={state.change_year(book => year_changes.remove_link(edit book, link))}
          />
        }
      </ul>
    }
    <NewLink/>
  </section>
}

view NewLink() {
  fn add() {
    link = @draft.to_link(state.book) catch gap { return toasts.show(gap.advice, kind: :error) }
    if state.change_year(book => year_changes.add_link(edit book, link)) { @draft = Draft {} }
  }

  <form class="new-fact" on.submit={add()}>
    <div class="fields">
      <label class="grow">
        "In"
        <select value={edit @draft.village}>
          <option value="">
            if @draft.share.has_number { "Choose a village" } else { "Every village" }
          </option>
          for name in state.book.village_names() { <option value={name}>{name}</option> }
        </select>
      </label>
      <ShareFields share={edit @draft.share} people={edit @draft.people}/>
    </div>
    <div class="fields">
      <SessionChoice label="Who came to" chosen={edit @draft.first}/>
      <SessionChoice label="Also came to" chosen={edit @draft.second}/>
    </div>
    <SourceFields source={edit @draft.source}/>
  </form>
}

view SessionChoice(label: Str, edit chosen: Text?) {
  <label class="grow">
    {label}
    <select value={edit @chosen}>
      <option value="">"Choose an activity"</option>
      for session in sessions_in(state.book) key code(session) {
        <option value={code(session)}>{session_name(state.book, session)}</option>
      }
    </select>
  </label>
}

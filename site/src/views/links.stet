// Whatever is known about people who came in more than one quarter.
import widgets/toasts
import ../rules/form { Share }
import ../rules/refusal { Refusal }
import ../rules/register { Headcount }
import ../rules/year_changes
import ../rules/year_wording { session_name, state_link }
import ../rules/yearbook { Link, Session, Yearbook }
import ../state
import ./drafts { keep_drafts }
import ./repeats { FactRow, ShareFields, SourceFields }

// A session is chosen by its `code`. A village's name may pass to another village, so it's held by
// its id in each quarter that has it, under that quarter's id. With none, it's every village.
data Draft {
  village: Map<Int, Int> = Map(),
  share: Share = :exactly,
  people: Headcount? = none,
  first: Text? = none,
  second: Text? = none,
  source: Text = "",
}

table Gap  | advice: Str {
  sessions | "Choose activities in two different quarters."
  village  | "Choose the village where that number was counted."
  absent   | "Choose a village that's in both quarters."
  people   | "Say how many people."
}

fn code(session: Session) -> Text { "{session.quarter}/{session.activity}" }

fn sessions_in(book: Yearbook) -> List<Session> {
  book.quarters.flat_map(form => form.activities.map(activity => Session {
    quarter: form.id,
    activity: activity.id,
  }))
}

fn ids_of(book: Yearbook, village: Str) -> Map<Int, Int> {
  var ids = Map<Int, Int>()
  for form in book.quarters { ids[form.id] = form.village_named(village)?.id else continue }

  ids
}

// Stands for a village that has been removed. No name is blank.
const gone = " "

// What the chosen village is called now.
fn Draft.village_in(self, book: Yearbook) -> Text? {
  if @village.is_empty() { return none }
  for quarter, id in @village {
    if book.quarter(quarter)?.village(id) is some(village) { return village.name }
  }

  gone
}

// What was chosen may have left the form since, by Undo or in another tab.
fn Draft.to_link(self, book: Yearbook) -> Link {
  first = sessions_in(book).first_where(it => code(it) == @first) else fail Gap.sessions
  second = sessions_in(book).first_where(it => code(it) == @second) else fail Gap.sessions
  if first.quarter == second.quarter { fail Gap.sessions }
  village = @village_in(book)
  if @share.has_number and village is none { fail Gap.village }
  people = if @share.has_number { @people else fail Gap.people } else { 0 }
  link = Link { share: @share, people, first, second, village, source: @source.trim() }
  if not book.knows_parts_of(link) { fail Gap.absent }
  link
}

// This is outside its view, so that it lasts while a quarter is shown.
var draft = Draft {}

live drafts = keep_drafts(
  shown: @draft,
  blank: Draft {},
  is_begun: @draft != Draft {},
  owner: :year,
  on.show: @draft = value,
)

pub view Links() {
  <section class="sheet" tabindex="-1">
    <hgroup>
      <h2>"Repeats across quarters"</h2>
      <p>"Add what you know about who came back. It affects only the year's range."</p>
    </hgroup>
    if not state.book.links.is_empty() {
      <ul class="rows facts">
        // These have no ids. A row that outlasted a removal would stand for the next fact, and take
        // the second half of a double click.
        for at, link in state.book.links key (state.book.links.size, at) {
          <FactRow
            sentence={state_link(state.book, link)}
            source={link.source}
            on.remove={state.change_year(book => year_changes.remove_link(edit book, link, at))}
          />
        }
      </ul>
    }
    <NewLink/>
  </section>
}

view NewLink() {
  live village = @draft.village_in(state.book) else ""

  fn add() {
    typed = copy @draft
    _ = typed.to_link(state.book) catch gap { return toasts.show(gap.advice, kind: :error) }
    is_added = state.change_year(book => {
      // This tab may have missed a save that renamed the village.
      link = typed.to_link(book) catch _ { fail Refusal.quarters_changed }
      year_changes.add_link(edit book, link)
    })

    if is_added { @drafts.clear() }
  }

  <form class="new-fact" on.submit={add()}>
    <div class="fields">
      <label class="grow">
        "In"
        <select value={@village} on.change={@draft.village = ids_of(state.book, value)}>
          <option value="">
            if @draft.share.has_number { "Choose a village" } else { "Every village" }
          </option>
          if @village == gone { <option value={gone}>"A village that was removed"</option> }
          for name in state.book.village_names() { <option value={name}>{name}</option> }
        </select>
      </label>
      <ShareFields share={edit @draft.share} people={edit @draft.people}/>
    </div>
    <div class="fields">
      <SessionChoice label="Who came to" chosen={edit @draft.first}/>
      <SessionChoice label="Also came to" chosen={edit @draft.second}/>
    </div>
    <SourceFields source={edit @draft.source}/>
  </form>
}

view SessionChoice(label: Str, edit chosen: Text?) {
  <label class="grow">
    {label}
    <select value={edit @chosen}>
      <option value="">"Choose an activity"</option>
      for session in sessions_in(state.book) key code(session) {
        <option value={code(session)}>{session_name(state.book, session)}</option>
      }
    </select>
  </label>
}

// Whatever is known about people who came in more than one quarter.
import widgets/toasts
import ../rules/refusal { Refusal }
import ../rules/year_changes
import ../rules/year_wording { session_name, state_link }
import ../rules/yearbook { Link, Session, Yearbook }
import ../state
import ./drafts { keep_drafts }
import ./facts { Draft, FactFields, FactRow, Gap, people_in }

// The value of a session's option.
fn code(session: Session) -> Text { "{session.quarter}/{session.activity}" }

fn sessions_in(book: Yearbook) -> List<Session> {
  book.quarters.flat_map(form => form.activities.map(activity => Session {
    quarter: form.id,
    activity: activity.id,
  }))
}

// A village's name may pass to another village, so a draft holds it by its id in each quarter that
// has it, under that quarter's id.
data HeldVillage { ids: Map<Int, Int> }

fn hold_village(book: Yearbook, name: Str) -> HeldVillage? {
  var ids = Map<Int, Int>()
  for form in book.quarters { ids[form.id] = form.village_named(name)?.id else continue }

  if ids.is_empty() { none } else { HeldVillage { ids } }
}

// What it's called now, or none if it has been removed from all those quarters.
fn HeldVillage.name_in(self, book: Yearbook) -> Text? {
  for quarter, id in @ids {
    if book.quarter(quarter)?.village(id) is some(village) { return village.name }
  }

  none
}

// What was chosen may have left the year since, by Undo or in another tab.
fn to_link(draft: Draft<HeldVillage>, book: Yearbook) -> Link {
  first = sessions_in(book).first_where(it => code(it) == draft.first) else fail Gap.quarters
  second = sessions_in(book).first_where(it => code(it) == draft.second) else fail Gap.quarters
  if first.quarter == second.quarter { fail Gap.quarters }
  people = people_in(draft)
  village = draft.village.map(held => held.name_in(book) else fail Gap.absent)
  link = Link { share: draft.share, people, first, second, village, source: draft.source.trim() }
  if not book.knows_parts_of(link) { fail Gap.absent }
  link
}

// This is outside its view, so that it lasts while a quarter is shown.
var draft = Draft<HeldVillage> {}

live drafts = keep_drafts(
  shown: @draft,
  blank: Draft<HeldVillage> {},
  is_begun: @draft != Draft<HeldVillage> {},
  owner: :year,
  on.show: @draft = value,
)

pub view Links() {
  <section class="sheet" tabindex="-1">
    <hgroup>
      <h2>"Repeats across quarters"</h2>
      <p>"Add what you know about who came back. It affects only the year's range."</p>
    </hgroup>
    if not state.book.links.is_empty() {
      <ul class="rows facts">
        // These have no ids. A row that outlasted a removal would stand for the next fact, and take
        // the second half of a double click.
        for at, link in state.book.links key (state.book.links.size, at) {
          <FactRow
            sentence={state_link(state.book, link)}
            source={link.source}
            on.remove={state.change_year(book => year_changes.remove_link(edit book, link, at))}
          />
        }
      </ul>
    }
    <NewLink/>
  </section>
}

const removed_label = "A village that was removed"

view NewLink() {
  live name = @draft.village?.name_in(state.book)
  live is_removed = @draft.village is not none and @name is none

  fn add() {
    typed = copy @draft
    _ = to_link(typed, state.book) catch gap { return toasts.show(gap.advice, kind: :error) }
    is_added = state.change_year(book => {
      // This tab may have missed a save that renamed the village.
      link = to_link(typed, book) catch _ { fail Refusal.quarters_changed }
      year_changes.add_link(edit book, link)
    })

    if is_added { @drafts.clear() }
  }

  <FactFields
    draft={edit @draft}
    village={if @is_removed { removed_label } else { @name else "" }}
    on.choose_village={@draft.village = hold_village(state.book, value)}
    on.add={add()}
  >
    view villages() {
      if @is_removed { <option value={removed_label}>{removed_label}</option> }
      for village in state.book.village_names() { <option value={village}>{village}</option> }
    }

    view activities() {
      for session in sessions_in(state.book) key code(session) {
        <option value={code(session)}>{session_name(state.book, session)}</option>
      }
    }
  </FactFields>
}

// The activities, each with the age bands that its registers use.
import icons { Icon }
import ../consent
import ../rules/ages { write_bands }
import ../rules/changes
import ../rules/form { Activity }
import ../state
import ./bands_field { typed_bands }
import ./drafts { keep_drafts }
import ./guarded { Guarded }

pub view Activities() {
  <section class="sheet" tabindex="-1">
    <hgroup>
      <h2>"Activities"</h2>
      <p>
        "Copy the age bands from each activity's own register, or leave them blank if it has none. If sessions were counted separately, add each as an activity."
      </p>
    </hgroup>
    if not state.form.activities.is_empty() {
      <ul class="rows">
        for activity in state.form.activities { <ActivityRow activity={activity}/> }
      </ul>
    }
    <NewActivity/>
  </section>
}

view ActivityRow(activity: Activity) {
  <li class="activity">
    <div class="title">
      <Guarded saved={:name(activity.name)}>
        <input
          aria-label="Name of {activity.name}"
          value={activity.name}
          on.change={state.change(form => changes.rename_activity(edit form, activity.id, value))}
        />
      </Guarded>
    </div>
    <Guarded saved={:bands(activity.bands)}>
      <input
        aria-label="Age bands of {activity.name}"
        placeholder="No ages recorded"
        value={write_bands(activity.bands)}
        on.change={consent.propose(
          state.form.id,
          :set_bands(activity.id, typed_bands(value) else return),
        )}
      />
    </Guarded>
    <button
      class="ghost icon"
      aria-label="Remove {activity.name}"
      data-tip="Remove, with its counts"
      on.click={consent.propose(state.form.id, :remove_activity(activity.id))}
    >
      <Icon name={icons.trash_2}/>
    </button>
  </li>
}

data Draft { name: Text = "", bands: Text }

// The bands stay in their box once they've been used, where they're no longer work to lose.
var offered_bands = "0–4, 5–17, 18–59, 60+"

// This is outside its view, so that it lasts while another part of the page is shown.
var draft = Draft { bands: @offered_bands }

live drafts = keep_drafts(
  shown: @draft,
  blank: Draft { bands: @offered_bands },
  is_begun: not @draft.name.is_blank() or @draft.bands != @offered_bands,
  on.show: @draft = value,
)

view NewActivity() {
  fn add() {
    bands = typed_bands(@draft.bands) else return
    name = copy @draft.name
    if not state.change(form => changes.add_activity(edit form, name, bands)) { return }
    @offered_bands = @draft.bands
    @drafts.clear()
    Window.focus("new-activity")
  }

  <form class="fields" on.submit={add()}>
    <label class="grow">
      "New activity" <input id="new-activity" autocomplete="off" value={edit @draft.name}/>
    </label>
    <label class="grow">
      "Its age bands" <input placeholder="No ages recorded" value={edit @draft.bands}/>
    </label>
    <button><Icon name={icons.plus}/>"Add activity"</button>
  </form>
}

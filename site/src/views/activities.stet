// The activities, each with the age bands that its registers use.
import icons { Icon }
import widgets/dialog
import ../rules/ages { write_bands }
import ../rules/changes
import ../rules/form { Activity }
import ../rules/wording
import ../state
import ./bands_field { typed_bands }

pub view Activities() {
  <section class="sheet" tabindex="-1">
    <hgroup>
      <h2>"Activities"</h2>
      <p>
        "Copy the age bands from each activity's own register, or leave them blank if it has none. If sessions were counted separately, add each as an activity."
      </p>
    </hgroup>
    if not state.form.activities.is_empty() {
      <ul class="rows">
        for activity in state.form.activities { <ActivityRow activity={activity}/> }
      </ul>
    }
    <NewActivity/>
  </section>
}

view ActivityRow(activity: Activity) {
  <li class="activity">
    <div class="title">
      <input
        aria-label="Name of {activity.name}"
        value={activity.name}
        on.change={state.attempt(form => changes.rename_activity(edit form, activity.id, value))}
      />
    </div>
    <input
      aria-label="Age bands of {activity.name}"
      placeholder="No ages recorded"
      value={write_bands(activity.bands)}
      on.change={change_bands(activity.id, value)}
    />
    <button
      class="ghost icon"
      aria-label="Remove {activity.name}"
      data-tip="Remove, with its counts"
      on.click={state.change(form => changes.remove_activity(edit form, activity.id))}
    >
      <Icon name={icons.trash_2}/>
    </button>
  </li>
}

action change_bands(activity: Int, text: Text) {
  queue if running

  bands = typed_bands(text) else return
  lost = changes.ages_lost(state.form, activity, bands)
  if lost > 0 {
    is_sure = await dialog.confirm(
      "Forget the ages of {wording.people(lost)}?",
      detail: "Their counts fit in none of the new bands, so their ages would become unknown.",
      accept: "Change the bands",
      is_destructive: true,
    )
    if not is_sure { return }
  }

  state.attempt(form => changes.set_bands(edit form, activity, bands))
}

// These are outside their view, so that they last while another part of the form is shown.
var new_name = ""
var new_bands = "0–4, 5–17, 18–59, 60+"

task keep_new_activity {
  run while not @new_name.is_blank()

  await state.ask_before_leaving()
}

view NewActivity() {
  fn add() {
    bands = typed_bands(@new_bands) else return
    name = copy @new_name
    if not state.attempt(form => changes.add_activity(edit form, name, bands)) { return }
    @new_name = ""
    Window.focus("new-activity")
  }

  <form class="fields" on.submit={add()}>
    <label class="grow">
      "New activity" <input id="new-activity" autocomplete="off" value={edit @new_name}/>
    </label>
    <label class="grow">
      "Its age bands" <input placeholder="No ages recorded" value={edit @new_bands}/>
    </label>
    <button><Icon name={icons.plus}/>"Add activity"</button>
  </form>
}

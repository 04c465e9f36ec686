// The counts for one activity in one village. They're a draft until they're saved.
import fields
import extra/data_table
import widgets/dialog
import widgets/toasts
import ../rules/ages { Ages, write_bands }
import ../rules/changes
import ../rules/form { Activity, Form, Village }
import ../rules/register { Headcount, Line, Register, Sex }
import ../rules/wording
import ../saving
import ../state
import ./figures { one_page }

pub data AgeRow { at: Int, label: Text }
pub AgeRow is fields.Fields

// One row of the draft. It has a count for each sex, which is none while its box is blank.
data Boxes { ages: Ages?, people: List<Headcount?> }

fn boxes_for(register: Register, bands: [Ages]) -> List<Boxes> {
  rows: List<Ages?> = bands.map(band => some(band)) + [none]
  rows.map(ages => Boxes {
    ages,
    people: Sex.all.map(
      sex => register.lines.first_where(it => it.sex == sex and it.ages == ages)?.people
    ),
  })
}

fn lines_in(rows: [Boxes]) -> List<Line> {
  rows.flat_map(row => Sex.all.map(sex => Line {
    sex,
    ages: row.ages,
    people: row.people[Int(sex)] else 0,
  }))
}

// The ids of the open register's quarter, village and activity, and whether its counts have been
// changed. They're outside the dialog, which is no longer drawn once the register has gone.
var opened: (Int, Int, Int)? = none
var has_changes = false

live register = if @opened is some((quarter, village, activity)) and quarter == state.form.id {
  register_in(state.form, village, activity)
} else {
  none
}

fn register_in(form: Form, village: Int, activity: Int) -> (Village, Activity)? {
  (try form.village(village), try form.activity(activity))
}

pub fn open_register(village: Int, activity: Int) { @opened = (state.form.id, village, activity) }

// The notice stays until it's dismissed, since the person is likely to be in the other tab.
task close_if_gone {
  run while @opened is not none and @register is none

  if @has_changes {
    toasts.show(wording.counts_not_saved, kind: :error, duration: 0s)
  }

  @opened = none
}

pub view OpenRegister() {
  (village, activity) = @register else return

  // If another tab changes the bands, the draft starts over with the new boxes.
  <RegisterDialog
    key={write_bands(activity.bands)}
    village={village}
    activity={activity}
    on.close={@opened = none}
  />
}

view RegisterDialog(village: Village, activity: Activity, on.close) {
  var as_opened = boxes_for(village.register(activity.id), activity.bands)
  var draft = @as_opened

  // Only these are saved, since another tab may have changed the other boxes.
  live changed = lines_in(@draft).filter(line => not lines_in(@as_opened).has(line))

  live total = @draft.sum(row => row.people.sum(people => people else 0))
  live rows = List.filled_by(@draft.size, at => AgeRow {
    at,
    label: @draft[at].ages?.label() else "Age unknown",
  })

  live columns = [data_table.column("label", "Age", sortable: false)]
    + Sex.all.map(sex => data_table.column(sex.name, sex.label, numeric: true, has_data: false))
  live table = data_table.table(@rows, row => row.label, @columns, query: one_page(@rows.size))

  task keep_counts {
    restart on @changed.is_empty()

    @has_changes = not @changed.is_empty()
    if @has_changes { await saving.ask_before_leaving() }
  }

  fn save() {
    saving.catch_up()
    if @register is none { return }

    (village_id, activity_id, lines) = (village.id, activity.id, copy @changed)
    state.change(form => {
      for line in lines { changes.set_count(edit form, village_id, activity_id, line) }
    })

    on.close()
  }

  <dialog.AlertDialog aria-label="Register" on.close={on.close()}>
    <form class="register" on.submit={save()}>
      <hgroup>
        <h2>
          "{activity.name} in {village.name}" if state.has_several { ", Q{state.form.quarter}" }
        </h2>
        <p>"Count each person once, however often they came. Don't guess an age."</p>
      </hgroup>
      <data_table.Table table={@table} label="Counts by age and sex" cards={false}>
        view cell(row, field) {
          if Sex.from_name(field) is some(sex) {
            <input
              aria-label="{sex.label}, {row.label}"
              inputmode="numeric"
              autocomplete="off"
              autofocus={row.at == 0 and sex == :female}
              value={edit @draft[row.at].people[Int(sex)]}
            />
          } else {
            {row.label}
          }
        }
      </data_table.Table>
      <p class="total">
        <b>{wording.people(@total)}</b>" on this register"
        if village.population is some(population) and @total > population {
          <span class="danger">", but the population is {population.with_commas()}"</span>
        }
      </p>
      <footer>
        <button class="primary">"Save counts"</button>
        <button type="button" on.click={on.close()}>"Cancel"</button>
      </footer>
    </form>
  </dialog.AlertDialog>
}

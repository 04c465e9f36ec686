// The second part of the form: the activities, and how many came to each in each village.
import fields
import icons { Icon }
import extra/data_table
import ../rules/form { Activity, Village }
import ../state
import ./activities { Activities }
import ./figures { one_page }
import ./register_dialog { OpenRegister, open_register }

pub data VillageRow { id: Int, name: Text }
pub VillageRow is fields.Fields

pub view Attendance() {
  <section class="sheet">
    <hgroup>
      <h2>"Attendance"</h2>
      <p>"Each box is one register. Open it to enter its counts by age and sex."</p>
    </hgroup>
    if state.form.villages.is_empty() {
      <p class="empty">"Add a village first, under Villages."</p>
    } else if state.form.activities.is_empty() {
      <p class="empty">"Add an activity below, and each village will get a register for it."</p>
    } else {
      <Registers/>
    }
  </section>
  <Activities/>
}

view Registers() {
  live rows = state.form.villages.map(village => VillageRow { id: village.id, name: village.name })
  live columns = [data_table.column("name", "Village", sortable: false)]
    + state.form.activities.map(
      it => data_table.column("{it.id}", it.name, numeric: true, has_data: false)
    )
  live table = data_table.table(@rows, row => "{row.id}", @columns, query: one_page(@rows.size))

  <data_table.Table table={@table} label="Registers" cards={false} class="registers pin-first">
    view cell(row, field) {
      village = state.form.village(row.id) else return
      if field.to_int() is some(id) and state.form.activity(id) is some(activity) {
        <RegisterButton village={village} activity={activity} on.open={open_register(row.id, id)}/>
      } else {
        <div class="name">{row.name}</div>
      }
    }
  </data_table.Table>
  <OpenRegister/>
}

view RegisterButton(village: Village, activity: Activity, on.open) {
  live attendance = village.register(activity.id).attendance()

  <button
    class.ghost={@attendance == 0}
    aria-label="{activity.name} in {village.name}"
    aria-description="{@attendance} counted"
    on.click={on.open()}
  >
    if @attendance == 0 { <Icon name={icons.plus}/> } else { {@attendance.with_commas()} }
  </button>
}

import icons { Icon }
import site
import widgets/dialog
import widgets/tabs
import widgets/toasts
import widgets/tooltips
import ./consent
import ./rules/changes
import ./rules/losses
import ./rules/year_changes
import ./state
import ./views/age_bands { AgeBands }
import ./views/attendance { Attendance }
import ./views/links { Links }
import ./views/quarters { Quarters }
import ./views/repeats { Repeats }
import ./views/report { Report }
import ./views/summary { Glance, Summary }
import ./views/toolbar { Toolbar, Welcome }
import ./views/villages { Villages }
import ./views/year_report { YearReport }

const config = site.Config { base: "./" }

// A removal or a change of bands loses no count or fact without a yes, wherever on the page it's
// made.
claim before consent.carry_out(_, _, agreed) { agreed.is_empty() or dialog.confirm returned true }
claim never uses losses.make_cut except [consent.carry_out]
claim never uses changes.remove_village except [losses.loss_from, consent.carry_out]
claim never uses changes.remove_activity except [losses.loss_from, consent.carry_out]
claim never uses changes.set_bands except [losses.loss_from, consent.carry_out]

// Nor does a new year take the old one's quarters.
claim before year_changes.start_next_year(_, _, _) { dialog.confirm returned true }

table Part   | label: Str   | is_yearly: Bool {
  villages   | "Villages"   | false
  attendance | "Attendance" | false
  repeats    | "Repeats"    | true
  age_bands  | "Age bands"  | false
  report     | "Report"     | true
}

var quarter_part = Part.villages
var year_part = Part.report
live part = if state.is_year_open { @year_part } else { @quarter_part }

view Page() {
  <div class="app">
    <header class="top">
      <h1><Icon name={icons.blend}/>"People Reached"</h1>
      <p class="wide-only">"Count people, not attendances"</p>
      <Toolbar/>
    </header>
    <Welcome/>
    <Quarters/>
    // What's been typed in a field must never be saved in another quarter, or another year.
    <div
      class="desk"
      key={(state.book.id, if state.is_year_open { none } else { some(state.form.id) })}
    >
      <Parts/>
      <Summary/>
    </div>
    <Glance/>
    <dialog.ConfirmDialog/>
    <toasts.ToastList/>
    <tooltips.Tooltips/>
  </div>
}

view Parts() {
  <main class="stack">
    <tabs.Tabs
      id="parts"
      aria-label="Parts of the form"
      items={Part.all.filter(it => it.is_yearly or not state.is_year_open)}
      selected={@part}
      on.select={if state.is_year_open { @year_part = value } else { @quarter_part = value }}
    >
      view label(item) { {item.label} }
    </tabs.Tabs>
    <tabs.Panel id="parts" class="stack">
      match @part {
        :villages => <Villages/>
        :attendance => <Attendance/>
        :repeats => if state.is_year_open { <Links/> } else { <Repeats/> }
        :age_bands => <AgeBands/>
        :report => if state.is_year_open { <YearReport/> } else { <Report/> }
      }
    </tabs.Panel>
  </main>
}

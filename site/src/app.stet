import icons { Icon }
import site
import widgets/dialog
import widgets/tabs
import widgets/toasts
import widgets/tooltips
import ./views/age_bands { AgeBands }
import ./views/attendance { Attendance }
import ./views/repeats { Repeats }
import ./views/report { Report }
import ./views/summary { Summary }
import ./views/villages { Villages }

const config = site.Config { base: "./" }

table Part   | label: Str {
  villages   | "Villages"
  attendance | "Attendance"
  repeats    | "Repeats"
  age_bands  | "Age bands"
  report     | "Report"
}

var part = Part.villages

view Page() {
  <div class="app">
    <header class="top">
      <h1><Icon name={icons.blend}/>"People Reached"</h1>
      <p class="wide-only">"Count people, not attendances"</p>
    </header>
    <div class="desk">
      <Summary/>
      <Parts/>
    </div>
    <dialog.ConfirmDialog/>
    <toasts.ToastList/>
    <tooltips.Tooltips/>
  </div>
}

view Parts() {
  fn go_on(next: Part) {
    @part = next
    Window.focus("parts-top")
    Window.scroll_to("parts-top")
  }

  <main id="parts-top" class="stack" tabindex="-1">
    <tabs.Tabs
      id="parts"
      aria-label="Parts of the form"
      items={Part.all}
      selected={@part}
      on.select={@part = value}
    >
      view label(item) { {item.label} }
    </tabs.Tabs>
    <tabs.Panel id="parts" class="stack">
      match @part {
        :villages => <Villages/>
        :attendance => <Attendance/>
        :repeats => <Repeats/>
        :age_bands => <AgeBands/>
        :report => <Report/>
      }
    </tabs.Panel>
    if Part.all.get(Int(@part) + 1) is some(next) {
      <button class="primary next" on.click={go_on(next)}>
        "Next: {next.label}"<Icon name={icons.arrow_right}/>
      </button>
    }
  </main>
}

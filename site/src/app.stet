import icons { Icon }
import site
import widgets/toasts
import widgets/tooltips
import ./views/summary { Summary }
import ./views/villages { Villages }

const config = site.Config { base: "./" }

view Page() {
  <div class="app">
    <header class="top">
      <h1><Icon name={icons.blend}/>"People Reached"</h1>
      <p class="wide-only">"Count people, not attendances"</p>
    </header>
    <div class="desk">
      <Summary/>
      <main class="stack"><Villages/></main>
    </div>
    <toasts.ToastList/>
    <tooltips.Tooltips/>
  </div>
}

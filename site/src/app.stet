import icons { Icon }
import site
import ./views/summary { Summary }

const config = site.Config { base: "./" }

view Page() {
  <div class="app">
    <header class="top">
      <h1><Icon name={icons.blend}/>"People Reached"</h1>
      <p class="wide-only">"Count people, not attendances"</p>
    </header>
    <div class="desk">
      <Summary/>
      <main></main>
    </div>
  </div>
}

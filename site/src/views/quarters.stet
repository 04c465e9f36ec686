// The bar that shows which quarter is open, and opens another or the year to date.
import ../state

pub view Quarters() {
  if not state.has_several { return }
  <nav class="quarters" aria-label="Quarters">
    <div class="segmented">
      for form in state.book.quarters {
        <button
          aria-pressed={not state.is_year_open and form.id == state.form.id}
          on.click={state.open_quarter(form.id)}
        >
          "Q{form.quarter}"
        </button>
      }
      <button aria-pressed={state.is_year_open} on.click={state.open_year()}>"Year to date"</button>
    </div>
    <p class="wide-only">{state.period}</p>
  </nav>
}

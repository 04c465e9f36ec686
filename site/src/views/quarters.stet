// The bar that shows which quarter is open, and opens another.
import ../state

pub view Quarters() {
  if not state.has_several { return }
  <nav class="quarters" aria-label="Quarters">
    <div class="segmented">
      for form in state.book.quarters {
        <button aria-pressed={form.id == state.form.id} on.click={state.open_quarter(form.id)}>
          "Q{form.quarter}"
        </button>
      }
    </div>
    <p>{state.form.period()}</p>
  </nav>
}

// Asks before counts or facts are lost. The claims in app.stet say that there's no way round this.
import widgets/dialog
import ./rules/losses { Cut, Loss }
import ./rules/wording
import ./saving
import ./state

// Makes a change to a quarter that could take counts or facts with it, and asks first if it would.
pub action propose(quarter: Int, cut: Cut) {
  queue if running

  saving.catch_up()
  loss = losses.loss_from(state.book, quarter, cut) catch refusal { return state.explain(refusal) }
  if not loss.is_empty() {
    warning = wording.warn_of(state.book, quarter, cut, loss)
    is_sure = await dialog.confirm(
      warning.title,
      warning.detail,
      accept: warning.accept,
      is_destructive: true,
    )
    if not is_sure { return }
  }

  carry_out(quarter, cut, loss)
}

fn carry_out(quarter: Int, cut: Cut, agreed: Loss) {
  state.change_year(book => losses.make_cut(edit book, quarter, cut, agreed))
}

// What can be done with the year as a whole: undo, save, open and start again.
import browser
import icons { Icon }
import json
import locale
import uploads
import widgets/dialog
import widgets/menus
import widgets/toasts
import ../history
import ../rules/example { example }
import ../rules/form { Form, Year }
import ../rules/wording
import ../rules/year_changes
import ../rules/yearbook { Yearbook, read_yearbook }
import ../saving
import ../state
import ./add_quarters { AddQuarters }

pub view Toolbar() {
  var is_adding = false

  <div class="toolbar">
    <button
      class="ghost icon"
      aria-label="Undo"
      data-tip="Undo"
      disabled={not history.can_undo}
      on.click={take_step(history.step_back)}
    >
      <Icon name={icons.undo_2}/>
    </button>
    <button
      class="ghost icon"
      aria-label="Redo"
      data-tip="Redo"
      disabled={not history.can_redo}
      on.click={take_step(history.step_forward)}
    >
      <Icon name={icons.redo_2}/>
    </button>
    <uploads.FileButton
      class="ghost icon"
      aria-label="Open a saved form"
      data-tip="Open a saved form"
      accept=".json"
      multiple={false}
      on.files={for file in value { open_file(file) }}
    >
      <Icon name={icons.folder_open}/>
    </uploads.FileButton>
    <menus.Menu>
      view label() { "Form" <Icon name={icons.chevron_down}/> }
      <menus.MenuItem on.click={save_file()}>"Save to a file"</menus.MenuItem>
      <menus.MenuItem on.click={start_next_quarter()}>"Start the next quarter"</menus.MenuItem>
      <menus.MenuItem on.click={@is_adding = true}>"Add quarters from a file"</menus.MenuItem>
      <menus.MenuItem on.click={start_blank()}>"Start a blank form"</menus.MenuItem>
      <menus.MenuItem on.click={replace_book(Yearbook.of(example), "Show the example?")}>
        "Show the example"
      </menus.MenuItem>
    </menus.Menu>
  </div>
  if @is_adding { <AddQuarters on.close={@is_adding = false}/> }
}

pub view Welcome() {
  if not state.form.is_example { return }
  <div class="welcome">
    <p>
      if saving.is_unreadable {
        <b>"The form that was saved in this browser couldn't be read, so this is the example."</b>
      } else {
        <b>"Add up attendance, and you can “reach” more people than live there."</b>
        " This project is made up. Change any figure to see the range move."
      }
    </p>
    <button class="primary" on.click={start_blank()}>"Start your own form"</button>
    <button class="ghost" on.click={state.change_details(form => form.is_example = false)}>
      "Hide"
    </button>
  </div>
}

// What Undo or Redo changed may not be on the screen.
fn take_step(step: fn() -> Bool) {
  before = copy state.book
  if not step() { return }
  toasts.show(wording.point_to_change(before, state.book, state.shown_quarter) else return)
}

fn save_file() {
  Files.download(File([json.encode(state.book)], state.book.file_name("json")))
}

action open_file(file: File) {
  queue if running

  text = await Files.read_text(file)
  if text is some(saved) and read_yearbook(saved) is some(opened) {
    replace_book(opened, "Open this file?")
  } else {
    toasts.show(wording.unreadable_file, kind: :error)
  }
}

fn start_blank() {
  var blank = Form()
  if locale.local_date(Clock.now()) is some(today) {
    blank.quarter = (Int(today.month) + 2) / 3
    blank.year = Year.of(today.year)
  }

  replace_book(Yearbook.of(blank), "Start a blank form?")
}

action start_next_quarter() {
  skip if running

  saving.catch_up()
  (next, fresh) = (year_changes.next_quarter(state.book), state.fresh_id())
  is_started = if state.book.latest().quarter < 4 {
    state.change_year(book => year_changes.start_next_quarter(edit book, fresh))
  } else {
    going = state.book.period()
    await dialog.confirm(
      "Start {next.period()}, with the same villages and activities?",
      "That starts a new year, so {going} would go. To keep that work, save it to a file first.",
      accept: "Replace",
      is_destructive: true,
    ) and state.change_year(book => year_changes.start_next_year(edit book, going, fresh))
  }

  if is_started { state.open_quarter(state.book.latest().id) }
}

action replace_book(next: Yearbook, question: Text) {
  skip if running

  if not await may_replace(question) { return }
  fresh = state.fresh_id()
  state.change_year(book => year_changes.replace_year(edit book, next, fresh))
  state.open_quarter(state.book.latest().id)
}

fn may_replace(question: Str) -> Bool {
  if state.has_only_example() { return true }
  detail = "It replaces the form that's open. To keep that one, save it to a file first."
  await dialog.confirm(question, detail, accept: "Replace", is_destructive: true)
}

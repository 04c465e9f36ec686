// Adds the quarters of a saved file, and asks about its villages that match none in the year.
import browser
import uploads
import widgets/dialog
import widgets/toasts
import ../rules/merging { add_quarters, check_file, unmatched }
import ../rules/refusal { Refusal }
import ../rules/wording { explain_refusal, unreadable_file }
import ../rules/yearbook { Yearbook, read_yearbook }
import ../saving
import ../state

// The value of the option for another village. A village's own is "=" and then its name.
const another = "another"

pub view AddQuarters(on.close) {
  var file: Yearbook? = none
  var refusal = ""

  fn refuse(reason: Refusal) { @refusal = explain_refusal(reason) }

  action read(chosen: File) {
    queue if running

    text = await Files.read_text(chosen)
    @refusal = unreadable_file
    opened = read_yearbook(text else return) else return
    saving.catch_up()
    check_file(state.book, opened) catch reason { return refuse(reason) }
    @refusal = ""
    if unmatched(state.book, opened).is_empty() { add(opened, Map()) } else { @file = opened }
  }

  fn add(opened: Yearbook, answers: Map<Text, Text?>) {
    // A trial puts the reason for a refusal here, where it can be read while it's put right.
    var trial = copy state.book
    fresh = state.fresh_id()
    add_quarters(edit trial, opened, answers, fresh) catch reason { return refuse(reason) }
    if not state.change_year(book => add_quarters(edit book, opened, answers, fresh)) { return }
    toasts.show("Added {opened.period()}.", kind: :success)
    on.close()
  }

  <dialog.AlertDialog aria-label="Add quarters" class="add-quarters" on.close={on.close()}>
    if @file is some(opened) {
      <Matches
        key={state.book.id}
        file={opened}
        refusal={@refusal}
        on.done={add(opened, value)}
        on.cancel={on.close()}
      />
    } else {
      <div class="stack">
        <hgroup>
          <h2>"Add quarters from a file"</h2>
          <p>"Choose a saved form for the same year, with quarters that aren't on this one."</p>
        </hgroup>
        <Refused reason={@refusal}/>
        <div class="row">
          <uploads.FileButton
            class="primary"
            accept=".json"
            multiple={false}
            on.files={for chosen in value { read(chosen) }}
          >
            "Choose a file"
          </uploads.FileButton>
          <button on.click={on.close()}>"Cancel"</button>
        </div>
      </div>
    }
  </dialog.AlertDialog>
}

view Refused(reason: Str) {
  if reason != "" { <p class="alert danger" role="alert">{reason}</p> }
}

view Matches(file: Yearbook, refusal: Str, on.done: Map<Text, Text?>, on.cancel) {
  var chosen = Map<Text, Text>()

  live asked = unmatched(state.book, file)

  // The year's other villages are each in the file already.
  live offered = unmatched(file, state.book)

  task keep_answers {
    run while not @chosen.is_empty()

    await saving.ask_before_leaving()
  }

  fn choice_for(name: Str) -> Text {
    @chosen.get(name) else if @offered.is_empty() { another } else { "" }
  }

  fn answers() -> Map<Text, Text?> {
    Map.of(
      @asked.filter(name => choice_for(name) != ""),
      name => (name, choice_for(name).strip_prefix("=").map(it => Text(it))),
    )
  }

  <form on.submit={on.done(answers())}>
    <hgroup>
      <h2>"Add {file.period()}"</h2>
      <p>"No village on this form has these names. Say which each one is, or that it's another."</p>
    </hgroup>
    for name in @asked {
      <label>
        {name}
        <select
          autofocus={name == @asked[0]}
          value={choice_for(name)}
          on.change={@chosen[name] = value}
        >
          <option value="">"Choose"</option>
          <option value={another}>"Another village"</option>
          for ours in @offered { <option value="={ours}">{ours}</option> }
        </select>
      </label>
    }
    <Refused reason={refusal}/>
    <footer>
      <button class="primary">"Add quarters"</button>
      <button type="button" on.click={on.cancel()}>"Cancel"</button>
    </footer>
  </form>
}

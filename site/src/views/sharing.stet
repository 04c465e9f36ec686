// The ways in which the report leaves the page.
import browser
import icons { Icon }
import widgets/toasts
import ../rules/form { Form }
import ../rules/reach { Reach }
import ../rules/spreadsheet { report_csv }
import ../rules/wording

pub view Sharing(form: Form, reach: Reach) {
  <div class="row sharing">
    <button class="primary" on.click={Window.print()}>
      <Icon name={icons.printer}/>"Print or save as PDF"
    </button>
    <button on.click={Files.download(File([report_csv(form, reach)], form.file_name("csv")))}>
      <Icon name={icons.download}/>"Download the tables"
    </button>
    <button on.click={copy_text(wording.summarize(form, reach.totals()).join("\n\n"))}>
      <Icon name={icons.clipboard}/>"Copy the summary"
    </button>
  </div>
}

action copy_text(text: Text) {
  skip if running

  if await Clipboard.write(text) {
    toasts.show("Copied.", kind: :success)
  } else {
    toasts.show("This browser wouldn't copy it.", kind: :error)
  }
}

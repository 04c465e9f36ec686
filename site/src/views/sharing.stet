// The ways in which the report leaves the page.
import icons { Icon }
import widgets/toasts

pub view Sharing(on.download, on.copy_summary) {
  <div class="row sharing">
    <button class="primary" on.click={Window.print()}>
      <Icon name={icons.printer}/>"Print or save as PDF"
    </button>
    <button on.click={on.download()}>
      <Icon name={icons.download}/>"Download the tables"
    </button>
    <button on.click={on.copy_summary()}>
      <Icon name={icons.clipboard}/>"Copy the summary"
    </button>
  </div>
}

pub action copy_paragraphs(paragraphs: List<Text>) {
  skip if running

  if await Clipboard.write(paragraphs.join("\n\n")) {
    toasts.show("Copied.", kind: :success)
  } else {
    toasts.show("This browser wouldn't copy it.", kind: :error)
  }
}

// The draft of the note, to copy or download.
import browser
import icons { Icon }
import widgets/toasts
import ../advisor
import ../desk
import ../rules/note
import ../rules/remedies { Remedies }

pub view NoteView() {
  live text = note.draft(desk.submission.title, desk.review, advisor.current else Remedies {})

  <div class="row">
    <button class="small" on.click={copy_note(@text)}>
      <Icon name={icons.clipboard}/>"Copy the note"
    </button>
    <button class="small ghost" on.click={Files.download(File([@text], desk.file_name("txt")))}>
      <Icon name={icons.download}/>"Download"
    </button>
    if advisor.current is none { <span class="hint">"Looking for suggestions…"</span> }
  </div>
  <div class="note">{@text}</div>
}

action copy_note(text: Text) {
  skip if running

  if await Clipboard.write(text) {
    toasts.show("The note is copied.", kind: :success)
  } else {
    toasts.show("This browser wouldn't copy it. Select the text, or download it.", kind: :error)
  }
}

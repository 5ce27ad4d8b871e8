// Starting, opening and saving an advertisement. The office's rules stay as they are throughout.
import browser
import json
import widgets/toasts
import ./desk
import ./editor
import ./playhead
import ./rules/ad { Ad }
import ./rules/opening { Refusal }
import ./rules/recent
import ./rules/submission { Submission }
import ./saving

// A saved advertisement is a few kilobytes, so a larger file is something else, such as its video.
const largest_file = 200_000

pub fn start_blank() { start(Submission { title: "", ad: Ad(30, 25) }) }

pub fn start(submission: Submission) {
  is_replacing = submission != desk.submission
  desk.change(work => {
    work.recent = recent.after_swap(work.recent, work.submission, submission)
    work.submission = copy submission
  })

  editor.deselect()
  playhead.go_to(0)
  if is_replacing {
    toasts.show("Undo brings back the advertisement that was here.")
  }
}

pub fn clear_recent() {
  desk.change(work => work.recent.clear())
  saving.remove_old_copies()
}

pub action open(file: File) {
  queue if running

  text = if Files.size(file) <= largest_file { await Files.read_text(file) } else { none }
  submission = opening.read(text else return refuse(file, :damaged)) catch refusal {
    return refuse(file, refusal)
  }

  start(submission)
}

fn refuse(file: File, refusal: Refusal) {
  reason = match refusal {
    :damaged => "isn't an advertisement that this page saved"
    :wont_fit(name) => "can't be opened, because {name} won't fit in the picture"
  }

  toasts.show("{Files.name(file)} {reason}.", kind: :error)
}

pub fn save() {
  Files.download(File([json.encode(desk.submission)], desk.file_name("json")))
}

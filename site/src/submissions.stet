// Starting, opening and saving an advertisement. The office's rules stay as they are throughout.
import browser
import json
import widgets/toasts
import ./desk
import ./editor
import ./playhead
import ./rules/ad { Ad }
import ./rules/examples { Submission }
import ./rules/typeset

// A saved advertisement is a few kilobytes, so a larger file is something else, such as its video.
const largest_file = 200_000

// New boxes count on from the highest id, so there has to be room above it.
const highest_id = 1_000_000_000

pub fn start_blank() { start(Submission { title: "", ad: Ad(30, 25) }) }

pub fn start(submission: Submission) {
  is_replacing = submission != desk.submission
  desk.change(work => work.submission = copy submission)
  editor.deselect()
  playhead.go_to(0)
  if is_replacing {
    toasts.show("Undo brings back the advertisement that was here.")
  }
}

pub action open(file: File) {
  queue if running

  text = if Files.size(file) <= largest_file { await Files.read_text(file) } else { none }
  if text is some(saved) and read(saved) is some(submission) { return start(submission) }
  toasts.show("{Files.name(file)} isn't an advertisement that this page saved.", kind: :error)
}

// The file may have been edited by hand, so each box is fitted to its words again.
fn read(saved: Str) -> Submission? {
  var submission = try json.try_decode<Submission>(saved)
  if submission.ad.boxes.any(box => box.id > highest_id) { return none }
  for box in copy submission.ad.boxes { submission.ad.update(try typeset.fitted(box)) }
  submission
}

pub fn save() {
  Files.download(File([json.encode(desk.submission)], desk.file_name("json")))
}

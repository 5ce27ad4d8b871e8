// What's on the reviewer's desk: an advertisement, her office's rules, and the review of the two.
// Every change goes through `change`, which saves it and makes it a step to undo.
import extra/undo
import ./rules/ad { Ad }
import ./rules/geometry { segments_of }
import ./rules/progress
import ./rules/review { Review }
import ./saving { Work }

var history = undo.History<Work>.new()

// The field that made the last step to undo. Until that step is ended, the same field's next change
// is part of it.
var step_field: Text? = none

// The advertisement as it would be if the drag that's under way ended now.
var trial: Ad? = none

pub live submission = saving.saved.submission
pub live ad = @trial else @submission.ad
pub live office = saving.saved.office
pub live recent = saving.saved.recent
pub live review = Review(@ad, @office)

// Which showing the reader's eye is on, from start to end.
pub live glances =
  segments_of(List.filled_by(@ad.frames(), frame => progress.showing_read(@review, frame)))

pub fn file_name(extension: Str) -> Text {
  title = @submission.title.trim()
  "{if title.is_empty() { "advertisement" } else { title }}.{extension}"
}

// Changes, and the steps to undo.

pub live can_undo = @history.can_undo()
pub live can_redo = @history.can_redo()

pub fn change(make_change: fn(edit Work), field: Str? = none) {
  drop_trial()
  before = copy saving.saved
  var after = copy before
  make_change(edit after)
  if after == before { return }

  if field is none or field != @step_field { @history.record(before) }
  @step_field = field.map(name => Text(name))
  saving.save(after)
}

pub fn end_step() { @step_field = none }

pub fn undo_change() {
  var work = copy saving.saved
  if @history.undo(edit work) { restore(work) }
}

pub fn redo_change() {
  var work = copy saving.saved
  if @history.redo(edit work) { restore(work) }
}

fn restore(work: Work) {
  drop_trial()
  end_step()
  saving.save(work)
}

// Undoing past another tab's change would erase it.
task forget_history {
  restart on saving.outside_changes

  drop_trial()
  end_step()
  @history.clear()
}

// A drag's trial, which is drawn and reviewed, but isn't saved until it's kept.

pub live has_trial = @trial is not none

pub fn try_out(changed: Ad) { @trial = changed }

pub fn drop_trial() { @trial = none }

pub fn keep_trial() {
  changed = @trial.take() else return
  change(work => work.submission.ad = copy changed)
}

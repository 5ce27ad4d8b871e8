// What's on the reviewer's desk: an advertisement, her office's rules, and the review of the two.
// Every change goes through `change`, which saves it in the browser and makes it a step to undo.
import json { Json }
import storage
import extra/undo
import widgets/toasts
import ./rules/ad { Ad }
import ./rules/examples { Example }
import ./rules/geometry { segments_of }
import ./rules/office { Office }
import ./rules/opening { is_refit_of }
import ./rules/progress
import ./rules/review { Review }
import ./rules/submission { Submission }

pub data Work is Json { submission: Submission, office: Office, recent: List<Submission> = [] }

// Only this area outlasts a crash. Undoing past another tab's change would erase it.
live store = storage.slot(
  "work",
  first_work(),
  from_text: read_work,
  area: :unsent,
  on.outside_change: forget_history(),
)

// Earlier versions of the page saved here. It's never saved to, and only read until there's newer
// work.
live old_store = storage.slot("work", first_work(), from_text: read_work)

live has_saved = @store.found is not none or @store.is_unreadable
live saved = if @has_saved { @store.value } else { @old_store.value }

var history = undo.History<Work>.new()

// The field that made the last step to undo. Until that step is ended, the same field's next change
// is part of it.
var step_field: Text? = none

// The advertisement as it would be if the drag that's under way ended now.
var trial: Ad? = none

pub live has_trial = @trial is not none
pub live submission = @saved.submission
pub live ad = @trial else @submission.ad
pub live office = @saved.office
pub live recent = @saved.recent
pub live review = Review(@ad, @office)

// Which showing the reader's eye is on, from start to end.
pub live glances =
  segments_of(List.filled_by(@ad.frames(), frame => progress.showing_read(@review, frame)))

pub live can_undo = @history.can_undo()
pub live can_redo = @history.can_redo()

fn first_work() -> Work {
  Work { submission: Example.broadband.submission(), office: Office {} }
}

// Another version of the page may have saved this, with other widths for its letters.
fn read_work(text: Str) -> Work? {
  claim if json.try_decode<Work>(text) is some(written) {
    result is some(work)
      and work.office == written.office
      and is_refit_of(work.submission, written.submission)
      and work.recent.size == written.recent.size
      and every at, it in work.recent { is_refit_of(it, written.recent[at]) }
  }

  var work = try json.try_decode<Work>(text)
  work.submission = opening.refitted(work.submission)
  work.recent = work.recent.map(it => opening.refitted(it))
  work
}

pub fn file_name(extension: Str) -> Text {
  title = @submission.title.trim()
  "{if title.is_empty() { "advertisement" } else { title }}.{extension}"
}

task warn_if_unreadable {
  if @store.is_unreadable or (not @has_saved and @old_store.is_unreadable) {
    toasts.show("Your saved work couldn't be read, so this is an example.", kind: :warning)
  }
}

pub fn change(make_change: fn(edit Work), field: Str? = none) {
  drop_trial()
  before = copy @saved
  var after = copy before
  make_change(edit after)
  if after == before { return }

  if field is none or field != @step_field { @history.record(before) }
  @step_field = field.map(name => Text(name))
  @store.set(after)
}

// Removes what earlier versions saved, and the texts that a slot sets aside before it saves over
// them. If the last save failed, one of those may be all that there is of the work on the desk.
pub fn remove_old_copies() {
  if @store.has_failed { return }
  _ = Storage.set(:local, "work", none)
  for key in ["work.replaced", "work.unread"] {
    _ = Storage.set(:local, key, none)
    _ = Storage.set(:unsent, key, none)
  }
}

pub fn end_step() { @step_field = none }

pub fn try_out(changed: Ad) { @trial = changed }

pub fn drop_trial() { @trial = none }

pub fn keep_trial() {
  changed = @trial.take() else return
  change(work => work.submission.ad = copy changed)
}

pub fn undo_change() {
  var work = copy @saved
  if @history.undo(edit work) { restore(work) }
}

pub fn redo_change() {
  var work = copy @saved
  if @history.redo(edit work) { restore(work) }
}

fn restore(work: Work) {
  drop_trial()
  end_step()
  @store.set(work)
}

fn forget_history() {
  drop_trial()
  end_step()
  @history.clear()
}

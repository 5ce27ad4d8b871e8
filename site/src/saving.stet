// Keeps the reviewer's work in the browser, and carries on from what earlier versions of the page
// saved.
import json { Json }
import storage
import widgets/toasts
import ./rules/examples { Example }
import ./rules/office { Office }
import ./rules/opening { is_refit_of }
import ./rules/submission { Submission }

pub data Work is Json { submission: Submission, office: Office, recent: List<Submission> = [] }

// How many times the work has changed without `save`, as it does from another tab.
pub var outside_changes = 0

// Only this area outlasts a crash.
live store = storage.slot(
  "work",
  first_work(),
  from_text: read_work,
  area: :unsent,
  on.outside_change: @outside_changes += 1,
)

// Earlier versions saved here. It's never saved to, and only read until there's newer work.
live old_store = storage.slot("work", first_work(), from_text: read_work)

live has_saved = @store.found is not none or @store.is_unreadable
pub live saved = if @has_saved { @store.value } else { @old_store.value }

pub fn save(changed: Work) { @store.set(changed) }

fn first_work() -> Work {
  Work { submission: Example.broadband.submission(), office: Office {} }
}

// Another version of the page may have saved this, with other widths for its letters.
fn read_work(text: Str) -> Work? {
  claim if json.try_decode<Work>(text) is some(written) {
    result is some(work)
      and work.office == written.office
      and is_refit_of(work.submission, written.submission)
      and work.recent.size == written.recent.size
      and every at, it in work.recent { is_refit_of(it, written.recent[at]) }
  }

  var work = try json.try_decode<Work>(text)
  work.submission = opening.refitted(work.submission)
  work.recent = work.recent.map(it => opening.refitted(it))
  work
}

task warn_if_unreadable {
  if @store.is_unreadable or (not @has_saved and @old_store.is_unreadable) {
    toasts.show("Your saved work couldn't be read, so this is an example.", kind: :warning)
  }
}

// Removes what earlier versions saved, and the texts that a slot sets aside before it saves over
// them. If the last save failed, one of those may be all that there is of the work on the desk.
pub fn remove_old_copies() {
  if @store.has_failed { return }
  _ = Storage.set(:local, "work", none)
  for key in ["work.replaced", "work.unread"] {
    _ = Storage.set(:local, key, none)
    _ = Storage.set(:unsent, key, none)
  }
}

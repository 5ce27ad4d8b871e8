// The advertisements that were on the desk before this one, with the latest first. Undo ends at a
// reload, so without these a look at an example could cost the reviewer her work.
import ./examples { Example }
import ./submission { Submission }

pub const most_kept = 20

// A blank advertisement or an untouched example can be had again anyway.
pub fn has_own_work(submission: Submission) -> Bool {
  is_blank = submission.title.is_empty() and submission.ad.boxes.is_empty()
  not is_blank and not Example.all.any(example => example.submission() == submission)
}

// The list once `coming` has taken the place of `leaving`.
pub fn after_swap(
  recent: [Submission],
  leaving: Submission,
  coming: Submission,
) -> List<Submission> {
  claim if leaving != coming and has_own_work(leaving) { result.first() == leaving }
  claim result.size <= most_kept

  // No other is dropped, unless the list is full.
  claim result.size == most_kept
    or every it in recent { it == coming or it == leaving or result.has(it) }

  var kept = recent.filter(it => it != leaving and it != coming)
  if leaving != coming and has_own_work(leaving) { kept.insert(0, leaving) }
  kept.truncate(most_kept)
  kept
}

pub fn label(submission: Submission) -> Text {
  title = if submission.title.is_blank() { "Untitled" } else { submission.title.trim() }
  "{title} ({submission.ad.boxes.size.with_noun("box", "boxes")})"
}

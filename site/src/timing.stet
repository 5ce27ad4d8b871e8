// Carries out the entries for the advertisement's length and frame rate.
import widgets/toasts
import ./desk
import ./entries
import ./playhead
import ./rules/cutting
import ./rules/faults
import ./rules/office { FrameRate }

pub fn set_length(typed: Str) {
  seconds = entries.length(typed) else return
  (before, frame) = (copy desk.submission.ad, playhead.frame)
  var after = copy before
  cutting.cut(edit after, seconds) catch lost {
    return entries.refuse(cutting.refusal(before, seconds, lost))
  }

  desk.change(work => work.submission.ad = copy after)

  // A playhead that's past the end is drawn on the last frame, but would go back if the end did.
  if playhead.frame != frame { playhead.go_to(frame) }
  if cutting.notice(before, seconds) is some(notice) { toasts.show(notice) }
}

pub fn set_rate(rate: FrameRate) {
  before = copy desk.review
  desk.change(work => work.submission.ad.set_rate(rate))
  if not faults.have_same_faults(before, desk.review) {
    toasts.show(
      "Rounding to {rate} frames a second has changed the findings. Undo puts every frame back.",
      kind: :warning,
    )
  }
}

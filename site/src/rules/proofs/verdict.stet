// An overload that has no frames has a text that's never legible in its marked run.
part of verdict

proof fn has_illegible_text(review: Review, overload: Overload) {
  require review.overloads.has(overload), overload.available.is_empty()
  claim is_some_run_never_legible(review)

  demands = review.schedule.demands
  prove is_overload(overload, demands, review.ad.frames())
  prove any text in overload.texts { demands[text].needed > 0 }
  at = overload.texts.first_where(text => demands[text].needed > 0) else return
  prove review.ad.boxes[at].word_count() > 0
  prove every frame in 0..review.ad.frames() { not demands[at].is_legible(frame) }
}

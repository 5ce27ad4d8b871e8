// From what a review says of each text's marked showing to what holds for all of its showings.
part of review

proof fn stands_alone(ad: Ad, office: Office, at: Size, frame: Size) {
  require at < ad.boxes.size, ad.showing_count(ad.boxes[at].text_id()) == 1
  claim ad.is_marked(at)
  claim is_on_screen(ad, at, frame) == ad.boxes[at].span.has(frame)
  claim is_text_legible(ad, office, at, frame) == is_legible(ad, office, at, frame)

  prove every other in 0..ad.boxes.size { is_same_text(ad, other, at) == (other == at) } by {
    no_other_showing(ad, at, other)
  }
}

proof fn no_other_showing(ad: Ad, at: Size, other: Size) {
  require at < ad.boxes.size, ad.showing_count(ad.boxes[at].text_id()) == 1
  claim is_same_text(ad, other, at) == (other == at)

  // If there were another, it would be counted on one side of a split between the two.
  if other == at or other >= ad.boxes.size { return }
  split = max(at, other)
  count_join(ad.boxes[..split], ad.boxes[split..], box => box.text_id() == ad.boxes[at].text_id())
}

proof fn an_overload_has_a_short_text(review: Review, overload: Overload) {
  require review.overloads.has(overload)
  claim any at in 0..review.ad.boxes.size { review.schedule.shortfall(at) > 0 }

  prove adds_up(overload, review.schedule)
  prove any text in overload.texts {
    review.schedule.demands[text].needed > review.schedule.given[text]
  }
}

proof fn all_is_read(review: Review) {
  require review.overloads.is_empty()
  claim every at, box in review.ad.boxes {
    spent_on(review.schedule.attention, marked_of(review.ad, at))
      == review.office.frames_to_read(box.word_count(), review.ad.rate)
  }

  prove every at, box in review.ad.boxes {
    spent_on(review.schedule.attention, marked_of(review.ad, at))
      == review.office.frames_to_read(box.word_count(), review.ad.rate)
  } by {
    showings.showings_have_the_same_words(review.ad, at, marked_of(review.ad, at))
  }
}

proof fn each_frame_has_a_condition(review: Review, at: Size, showing: Size, frame: Size) {
  spec (ad, office) = (review.ad, review.office)

  require review.misses.is_empty(), at < ad.boxes.size, showing < ad.boxes.size
  require ad.boxes[at].qualifies.has(ad.boxes[showing].text_id()), ad.boxes[showing].span.has(frame)

  claim is_there_in_frame(ad, office, at, showing, frame)

  (condition, headline) = (marked_of(ad, at), marked_of(ad, showing))
  prove is_linked(ad, condition, headline)
    and frame < ad.frames()
    and is_on_screen(ad, headline, frame)

  if is_text_legible(ad, office, condition, frame) { return }
  prove is_excused(ad, review.in_all_runs, condition, headline, frame)
  prove ad.boxes[at].takes_turns
}

proof fn each_run_has_the_condition(review: Review, at: Size, showing: Size, run: Span) {
  spec (ad, office) = (review.ad, review.office)

  require review.misses.is_empty(), at < ad.boxes.size, showing < ad.boxes.size
  require ad.boxes[at].qualifies.has(ad.boxes[showing].text_id())

  claim if is_run(ad, showing, run) { is_seen_in_run(ad, office, at, run) }

  if not is_run(ad, showing, run) { return }
  (condition, headline) = (marked_of(ad, at), marked_of(ad, showing))
  demand = review.in_all_runs[condition]
  prove is_linked(ad, condition, headline) and is_run(ad, headline, run)
  prove is_demand_of(ad, office, condition, demand)
  prove is_on_screen(ad, headline, run.start) and run.start < ad.frames()
  prove not is_flagged(review.misses, condition, headline, run.start)
  if not demand.is_legible(run.start) {
    prove is_excused(ad, review.in_all_runs, condition, headline, run.start)
    prove every other: Span {
      if is_run(ad, headline, other) and other.has(run.start) { other == run }
    } by {
      showings.runs_that_meet_are_one(ad, headline, run, other)
    }

    prove cards.has_turn_during(ad, review.in_all_runs, condition, run)
  }

  prove any frame in run.start..run.end { demand.is_legible(frame) }
  a_legible_frame_is_seen(ad, office, condition, demand, at, run)
}

proof fn a_legible_frame_is_seen(
  ad: Ad,
  office: Office,
  text: Size,
  demand: Demand,
  at: Size,
  run: Span,
) {
  require is_same_text(ad, at, text), is_demand_of(ad, office, text, demand)
  require any frame in run.start..run.end { demand.is_legible(frame) }
  claim is_seen_in_run(ad, office, at, run)

  prove every frame in 0..ad.frames() {
    if demand.is_legible(frame) { is_text_legible(ad, office, at, frame) }
  }
}

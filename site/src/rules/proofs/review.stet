// From what a review says of each text's marked showing to what holds for all of its showings.
part of review

import ../timed_box

proof fn stands_alone(ad: Ad, office: Office, at: Size, frame: Size) {
  require at < ad.boxes.size, ad.showing_count(ad.boxes[at].text_id()) == 1
  claim ad.is_marked(at)
  claim is_on_screen(ad, at, frame) == ad.boxes[at].span.has(frame)
  claim is_text_legible(ad, office, at, frame) == is_legible(ad, office, at, frame)

  prove every other in 0..ad.boxes.size { is_same_text(ad, other, at) == (other == at) } by {
    count_with(
      ad.boxes,
      at,
      timed_box.TimedBox {
        ..ad.boxes[at],
        showing_of: if ad.boxes[at].text_id() == 0 { 1 } else { 0 },
      },
      box => box.text_id() == ad.boxes[at].text_id(),
    )
  }
}

proof fn an_overload_has_a_short_text(review: Review, overload: Overload) {
  require review.overloads.has(overload)
  claim any at in 0..review.ad.boxes.size { review.schedule.shortfall(at) > 0 }

  prove is_overload(overload, review.schedule.demands, review.ad.frames())
  prove adds_up(overload, review.schedule)
  prove any text in overload.texts {
    review.schedule.demands[text].needed > review.schedule.given[text]
  }
}

proof fn all_is_read(review: Review) {
  require review.overloads.is_empty()
  claim every at, box in review.ad.boxes {
    spent_on(review.schedule.attention, marked_of(review.ad, at))
      == review.office.frames_to_read(box.word_count(), review.ad.rate)
  }

  prove every at, box in review.ad.boxes {
    spent_on(review.schedule.attention, marked_of(review.ad, at))
      == review.office.frames_to_read(box.word_count(), review.ad.rate)
  } by {
    showings.showings_have_the_same_words(review.ad, at, marked_of(review.ad, at))
  }
}

proof fn each_frame_has_a_condition(review: Review, at: Size, showing: Size, frame: Size) {
  spec (ad, office) = (review.ad, review.office)

  require review.misses.is_empty(), at < ad.boxes.size, showing < ad.boxes.size
  require ad.boxes[at].qualifies.has(ad.boxes[showing].text_id()), ad.boxes[showing].span.has(frame)

  claim is_there_in_frame(ad, office, at, showing, frame)

  (condition, headline) = (marked_of(ad, at), marked_of(ad, showing))
  prove is_linked(ad, condition, headline)
    and frame < ad.frames()
    and is_on_screen(ad, headline, frame)
  prove not is_flagged(review.misses, condition, headline, frame)
  prove is_text_legible(ad, office, condition, frame) == is_text_legible(ad, office, at, frame)
  prove every it, demand in review.in_all_runs {
    if demand.is_legible(frame) { is_text_legible(ad, office, it, frame) }
  }

  if is_text_legible(ad, office, condition, frame) { return }
  prove is_excused(ad, review.in_all_runs, condition, headline, frame)
  prove ad.boxes[at].takes_turns
  others = cards.cards_of(ad, headline)
  prove any other in others { review.in_all_runs[other].is_legible(frame) }
  other = others.first_where(it => review.in_all_runs[it].is_legible(frame)) else return
  prove is_text_legible(ad, office, other, frame)
  prove ad.boxes[other].takes_turns and ad.boxes[other].qualifies.has(ad.boxes[showing].text_id())
  prove has_legible_card(ad, office, ad.boxes[showing].text_id(), frame)
}

proof fn each_run_has_the_condition(review: Review, at: Size, showing: Size, run: Span) {
  spec (ad, office) = (review.ad, review.office)

  require review.misses.is_empty(), at < ad.boxes.size, showing < ad.boxes.size
  require ad.boxes[at].qualifies.has(ad.boxes[showing].text_id())

  claim if is_run(ad, showing, run) { is_seen_in_run(ad, office, at, run) }

  if not is_run(ad, showing, run) { return }
  (condition, headline) = (marked_of(ad, at), marked_of(ad, showing))
  demand = review.in_all_runs[condition]
  prove is_linked(ad, condition, headline) and is_run(ad, headline, run)
  prove is_demand_of(ad, office, condition, demand)
  prove is_on_screen(ad, headline, run.start) and run.start < ad.frames()
  prove not is_flagged(review.misses, condition, headline, run.start)
  if not demand.is_legible(run.start) {
    prove is_excused(ad, review.in_all_runs, condition, headline, run.start)
    prove every other: Span {
      if is_run(ad, headline, other) and other.has(run.start) { other == run }
    } by {
      showings.runs_that_meet_are_one(ad, headline, run, other)
    }

    prove cards.has_turn_during(ad, review.in_all_runs, condition, run)
  }

  prove any frame in run.start..run.end { demand.is_legible(frame) }
  prove every frame in run.start..run.end { run.frames()[frame - run.start] == frame }
  prove any frame in run.frames() { demand.is_legible(frame) }
  seen = run.frames().first_where(frame => demand.is_legible(frame)) else return
  prove run.has(seen) and seen < ad.frames() and is_text_legible(ad, office, condition, seen)
  prove any frame in run.start..min(run.end, ad.frames()) {
    is_text_legible(ad, office, condition, frame)
  }

  prove every frame in 0..ad.frames() {
    is_text_legible(ad, office, condition, frame) == is_text_legible(ad, office, at, frame)
  }
}

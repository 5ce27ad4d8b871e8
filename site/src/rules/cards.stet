// Small print that takes turns with other cards, and when a card is excused from a headline's
// frame. A text is known by the place of its marked showing.
import ./ad { Ad }
import ./geometry { Span }
import ./links { is_linked }
import ./office { Office }
import ./showings { all_runs_of, is_same_text, run_of }
import ./sight { is_legibility_of, is_text_legible }

// The rule itself. Another of the headline's cards is legible in this frame, and this one has its
// turn during the same run of the headline.
pub spec fn is_excused(ad: Ad, office: Office, card: Size, headline: Size, frame: Size) -> Bool {
  ad.boxes[card].takes_turns
    and (any other, box in ad.boxes {
      other != card
        and box.takes_turns
        and is_linked(ad, other, headline)
        and is_text_legible(ad, office, other, frame)
    })
    and any showing in 0..ad.boxes.size {
      is_same_text(ad, showing, headline)
        and run_of(ad, showing).has(frame)
        and has_turn_during(ad, office, card, run_of(ad, showing))
    }
}

// Reading time is never added up across runs, so one of the card's own has to be enough. A blank
// card needs no frames, but it's never legible, and so it has no turn.
pub spec fn has_turn_during(ad: Ad, office: Office, card: Size, run: Span) -> Bool {
  needed = office.frames_to_read(ad.boxes[card].word_count(), ad.rate)
  any showing in 0..ad.boxes.size {
    is_same_text(ad, showing, card)
      and legible_in_both(ad, office, card, run_of(ad, showing), run) >= max(1, needed)
  }
}

spec fn legible_in_both(ad: Ad, office: Office, card: Size, own: Span, run: Span) -> Int {
  range_list(own.start, own.end)
    .count(frame => run.has(frame) and is_text_legible(ad, office, card, frame))
}

// The cards that are linked to a headline.
pub fn cards_of(ad: Ad, headline: Size) -> List<Size> {
  claim every card: Size {
    result.has(card) == (is_linked(ad, card, headline) and ad.boxes[card].takes_turns)
  }

  ad.positions().filter(at => ad.boxes[at].takes_turns and is_linked(ad, at, headline))
}

// The runs of a headline in which a condition has its turn as a card.
pub fn runs_with_turn(
  ad: Ad,
  office: Office,
  legible: [List<Bool>],
  card: Size,
  headline: Size,
) -> List<Span> {
  proved require is_legibility_of(ad, office, legible) and is_linked(ad, card, headline)
  claim every run: Span {
    result.has(run)
      == (ad.boxes[card].takes_turns
        and all_runs_of(ad, headline).has(run)
        and has_turn_during(ad, office, card, run))
  }

  if not ad.boxes[card].takes_turns { return [] }
  needed = office.frames_to_read(ad.boxes[card].word_count(), ad.rate)
  all_runs_of(ad, headline)
    .filter(run => turn_during(ad, office, legible, card, run) >= max(1, needed))
}

// The most frames of `run` in which a card is legible, in any one run of its own.
pub fn turn_during(ad: Ad, office: Office, legible: [List<Bool>], card: Size, run: Span) -> Size {
  proved require is_legibility_of(ad, office, legible)
    and card < ad.boxes.size
    and ad.is_marked(card)
  claim every least in 1..=Int.max_value() {
    (result >= least) == any showing in 0..ad.boxes.size {
      is_same_text(ad, showing, card)
        and legible_in_both(ad, office, card, run_of(ad, showing), run) >= least
    }
  }

  turns = all_runs_of(ad, card).map(own => count_in_both(ad, office, legible, card, own, run))
  turns.max() else 0
}

fn count_in_both(
  ad: Ad,
  office: Office,
  legible: [List<Bool>],
  card: Size,
  own: Span,
  run: Span,
) -> Size {
  proved require is_legibility_of(ad, office, legible)
    and card < ad.boxes.size
    and ad.is_marked(card)
  proved require own.end <= ad.frames()
  claim result == legible_in_both(ad, office, card, own, run)

  var count: Size = 0
  for frame in own.start..own.end {
    if run.has(frame) and legible[card][frame] { count += 1 }
  }

  count
}

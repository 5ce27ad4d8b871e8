// Small print that takes turns with other cards, and when a card is excused from a headline's
// frame. A text is known by the place of its marked showing, and `demands` says when each is
// legible in any of its runs.
import ./ad { Ad }
import ./geometry { Span }
import ./links { is_linked }
import ./schedule { Demand }
import ./showings { all_runs_of, is_run }

// The rule itself. Another of the headline's cards is legible in this frame, and this one has its
// turn during the same run of the headline.
pub spec fn is_excused(ad: Ad, demands: [Demand], card: Size, headline: Size, frame: Size) -> Bool {
  opaque

  ad.boxes[card].takes_turns
    and (any other, box in ad.boxes {
      other != card
        and box.takes_turns
        and is_linked(ad, other, headline)
        and demands[other].is_legible(frame)
    })
    and any run: Span {
      is_run(ad, headline, run) and run.has(frame) and has_turn_during(ad, demands, card, run)
    }
}

// Reading time is never added up across runs, so one of the card's own has to be enough. A blank
// card needs no frames, but it's never legible, and so it has no turn.
pub spec fn has_turn_during(ad: Ad, demands: [Demand], card: Size, run: Span) -> Bool {
  opaque

  any own: Span {
    is_run(ad, card, own)
      and legible_in_both(demands[card], own, run) >= max(1, demands[card].needed)
  }
}

spec fn legible_in_both(card: Demand, own: Span, run: Span) -> Int {
  opaque

  claim if result > 0 {
    any frame in run.start..run.end { card.is_legible(frame) }
  }

  range_list(own.start, own.end).count(frame => run.has(frame) and card.is_legible(frame))
}

// The cards that are linked to a headline.
pub fn cards_of(ad: Ad, headline: Size) -> List<Size> {
  claim every card: Size {
    result.has(card) == (is_linked(ad, card, headline) and ad.boxes[card].takes_turns)
  }

  ad.positions().filter(at => ad.boxes[at].takes_turns and is_linked(ad, at, headline))
}

// For one link, the headline's cards, and its runs in which the condition has a turn as one of
// them.
pub data Turns { cards: List<Size>, runs: List<Span> }

pub spec fn Turns.are_of(self, ad: Ad, demands: [Demand], card: Size, headline: Size) -> Bool {
  (every other: Size {
    @cards.has(other) == (is_linked(ad, other, headline) and ad.boxes[other].takes_turns)
  })
    and every run: Span {
      @runs.has(run)
        == (ad.boxes[card].takes_turns
          and is_run(ad, headline, run)
          and has_turn_during(ad, demands, card, run))
    }
}

pub fn turns_of(ad: Ad, demands: [Demand], card: Size, headline: Size) -> Turns {
  require demands.size == ad.boxes.size and is_linked(ad, card, headline)
  claim result.are_of(ad, demands, card, headline)

  runs = if ad.boxes[card].takes_turns { all_runs_of(ad, headline) } else { [] }
  Turns {
    cards: cards_of(ad, headline),
    runs: runs.filter(run => has_turn(ad, demands, card, run)),
  }
}

pub fn Turns.excuses(
  self,
  ad: Ad,
  demands: [Demand],
  card: Size,
  headline: Size,
  frame: Size,
) -> Bool {
  proved require demands.size == ad.boxes.size and card < ad.boxes.size and headline < ad.boxes.size
  proved require @are_of(ad, demands, card, headline)
  claim result == is_excused(ad, demands, card, headline, frame)

  @runs.any(run => run.has(frame))
    and @cards.any(other => other != card and demands[other].is_legible(frame))
}

fn has_turn(ad: Ad, demands: [Demand], card: Size, run: Span) -> Bool {
  require card < ad.boxes.size and card < demands.size
  claim result == has_turn_during(ad, demands, card, run)

  turn_during(ad, demands, card, run) >= max(1, demands[card].needed)
}

// The most frames of `run` in which a card is legible, in any one run of its own.
pub fn turn_during(ad: Ad, demands: [Demand], card: Size, run: Span) -> Size {
  require card < ad.boxes.size and card < demands.size
  claim every own: Span {
    if is_run(ad, card, own) { legible_in_both(demands[card], own, run) <= result }
  }

  claim result == 0 or any own: Span {
    is_run(ad, card, own) and legible_in_both(demands[card], own, run) == result
  }

  all_runs_of(ad, card).map(own => count_in_both(demands[card], own, run)).max() else 0
}

fn count_in_both(card: Demand, own: Span, run: Span) -> Size {
  claim result == legible_in_both(card, own, run)

  var count: Size = 0
  for frame in own.start..own.end {
    if run.has(frame) and card.is_legible(frame) { count += 1 }
  }

  count
}

// The whole review of one advertisement under one office's rules. Everything that the page reports
// comes from a Review, so the brief's rules are claims on this type.
import ./ad { Ad }
import ./cards { is_excused }
import ./geometry { Span, is_ascending }
import ./links { Miss, is_flagged, is_linked, is_one_for_each_link }
import ./office { Office, is_just_enough }
import ./overload { Overload, adds_up, is_one_stretch, is_overload, share_no_text }
import ./planner
import ./schedule { Demand, Schedule, spent_on }
import ./showings { is_on_screen, is_run, is_same_text, marked_of, run_of }
import ./sight { Sight, are_sights_of, is_legible, is_text_legible }

part proofs/review

// Every box has a demand, in the same order. A text is known by the place of its marked showing, so
// any other showing's demand is for no frames, as a picture's is.
pub type Review {
  pub readonly ad: Ad,
  pub readonly office: Office,
  pub readonly sights: List<List<Sight>>,
  // Like the schedule's demands, but with the frames of every run. Links are checked against these.
  pub readonly in_all_runs: List<Demand>,
  pub readonly schedule: Schedule,
  pub readonly overloads: List<Overload>,
  pub readonly misses: List<Miss>,
}
  claim @schedule.attention.size == @ad.frames() and @schedule.demands.size == @ad.boxes.size
  claim @in_all_runs.size == @ad.boxes.size
  claim every at, demand in @in_all_runs { is_demand_of(@ad, @office, at, demand) }
  claim every at, demand in @schedule.demands {
    is_marked_run_of(@ad, at, demand, @in_all_runs[at])
  }
  // What the page draws and says about each box in each frame comes from its sights.
  claim are_sights_of(@ad, @office, @sights)
  // The reader takes in one text at a time, and only while it's uncovered and large enough.
  claim every frame, held in @schedule.attention {
    if held is some(at) { is_text_legible(@ad, @office, at, frame) }
  }
  // A text goes short only for the sake of those that README.md says are served before it.
  claim planner.is_fair(@schedule.demands, @ad.frames(), @schedule.given)
  // Every overload has the true frames available and needed, and no unfinished text is left out.
  claim every overload in @overloads { is_overload(overload, @schedule.demands, @ad.frames()) }
  claim every at in 0..@ad.boxes.size {
    if @schedule.shortfall(at) > 0 {
      any overload in @overloads { overload.texts.has(at) }
    }
  }
  // Separate stretches are separate overloads, and each lacks just what its texts go without.
  claim share_no_text(@overloads)
  claim every overload in @overloads {
    is_one_stretch(@schedule, overload.texts) and adds_up(overload, @schedule)
  }
  // Each miss is of a real link, and counts each of its frames once.
  claim is_one_for_each_link(@misses)
  claim every miss in @misses {
    is_linked(@ad, miss.condition, miss.headline)
      and not miss.apart.is_empty()
      and is_ascending(miss.apart)
      and every frame in miss.apart { frame < @ad.frames() }
  }
  // A frame is flagged just if it shows a headline without a condition that's linked to it, and
  // that isn't an excused card.
  claim every condition in 0..@ad.boxes.size {
    every headline in 0..@ad.boxes.size {
      every frame in 0..@ad.frames() {
        is_flagged(@misses, condition, headline, frame)
          == (is_linked(@ad, condition, headline)
            and is_on_screen(@ad, headline, frame)
            and not is_text_legible(@ad, @office, condition, frame)
            and not is_excused(@ad, @in_all_runs, condition, headline, frame))
      }
    }
  }

spec fn is_marked_run_of(ad: Ad, at: Size, demand: Demand, whole: Demand) -> Bool {
  demand.needed == whole.needed
    and demand.is_small_print == whole.is_small_print
    and demand.legible.size == ad.frames()
    and every frame in 0..ad.frames() {
      demand.is_legible(frame) == (run_of(ad, at).has(frame) and whole.is_legible(frame))
    }
}

spec fn is_demand_of(ad: Ad, office: Office, at: Size, demand: Demand) -> Bool {
  words = if ad.is_marked(at) { ad.boxes[at].word_count() } else { 0 }
  demand.needed == office.frames_to_read(words, ad.rate)
    and is_just_enough(office, ad.rate, demand.needed, words)
    and demand.is_small_print == (ad.boxes[at].kind == :small_print)
    and demand.legible.size == ad.frames()
    and every frame in 0..ad.frames() {
      demand.is_legible(frame) == (ad.is_marked(at) and is_text_legible(ad, office, at, frame))
    }
}

fn demand_of(ad: Ad, office: Office, sights: [List<Sight>], at: Size) -> Demand {
  proved require at < ad.boxes.size and are_sights_of(ad, office, sights)
  claim is_demand_of(ad, office, at, result)

  (box, is_marked) = (ad.boxes[at], ad.is_marked(at))
  Demand {
    needed: office.frames_to_read(if is_marked { box.word_count() } else { 0 }, ad.rate),
    legible: if is_marked {
      sight.legibility_of(ad, office, sights, at)
    } else {
      List.filled(ad.frames(), false)
    },
    is_small_print: box.kind == :small_print,
  }
}

// The reader takes in a text only during its marked run.
fn in_marked_run(ad: Ad, at: Size, whole: Demand) -> Demand {
  require at < ad.boxes.size and whole.legible.size == ad.frames()
  claim is_marked_run_of(ad, at, result, whole)

  run = run_of(ad, at)
  var legible = List.filled(ad.frames(), false)
  for frame in run.start..run.end { legible[frame] = whole.legible[frame] }
  Demand { ..whole, legible }
}

pub fn Review.new(ad: Ad, office: Office) -> Review {
  claim result.ad == ad and result.office == office
  claim terminates

  // These work out the frames that are needed, which only trillions of words could overflow.
  claim never panics except [Office.frames_to_read, overload.measure, prelude.Slice.sum]

  areas = sight.areas_of(ad)
  sights = List<List<Sight>>.filled_by(ad.boxes.size, at => sight.sights_of(ad, office, areas, at))
  in_all_runs = List<Demand>.filled_by(ad.boxes.size, at => demand_of(ad, office, sights, at))
  demands = List<Demand>.filled_by(ad.boxes.size, at => in_marked_run(ad, at, in_all_runs[at]))
  plan = planner.plan(demands, ad.frames())
  (overloads, misses) = (overload.overloads(plan), links.misses(ad, in_all_runs))
  prove every condition in 0..ad.boxes.size {
    every headline in 0..ad.boxes.size {
      every frame in 0..ad.frames() {
        is_flagged(misses, condition, headline, frame)
          == links.is_apart(ad, in_all_runs, condition, headline, frame)
      }
    }
  }

  Review { ad, office, sights, in_all_runs, schedule: plan.schedule, overloads, misses }
}

// The harm would be to add up a text's reading time across a frame in which it's off screen.
pub proof fn reading_is_in_one_run(review: Review, at: Size, first: Size, last: Size) {
  require first <= last < review.ad.frames()
  require review.schedule.attention[first] == some(at), review.schedule.attention[last] == some(at)
  claim every frame in first..=last { is_on_screen(review.ad, at, frame) }
}

// With single showings and no ticks, the figures come from each box alone.
pub proof fn single_showings_are_judged_alone(review: Review, at: Size, other: Size, frame: Size) {
  spec (ad, office) = (review.ad, review.office)

  require every box in ad.boxes { ad.showing_count(box.text_id()) == 1 and not box.takes_turns }
  require at < ad.boxes.size, other < ad.boxes.size, frame < ad.frames()

  claim review.schedule.demands[at].needed
    == office.frames_to_read(ad.boxes[at].word_count(), ad.rate)
  claim review.schedule.demands[at].is_legible(frame) == is_legible(ad, office, at, frame)
  claim is_flagged(review.misses, at, other, frame)
    == (ad.boxes[at].qualifies.has(ad.boxes[other].text_id())
      and ad.boxes[other].span.has(frame)
      and not is_legible(ad, office, at, frame))

  stands_alone(ad, office, at, frame)
  stands_alone(ad, office, other, frame)
  prove is_demand_of(ad, office, at, review.in_all_runs[at])
  prove is_marked_run_of(ad, at, review.schedule.demands[at], review.in_all_runs[at])
  prove not is_excused(ad, review.in_all_runs, at, other, frame)
}

pub fn Review.passes(self) -> Bool {
  // The harm would be to pass an advertisement whose viewer can't finish a text, or is shown a
  // headline without its condition.
  claim if result {
    every at, box in @ad.boxes {
      spent_on(@schedule.attention, marked_of(@ad, at))
        == @office.frames_to_read(box.word_count(), @ad.rate)
    }
  }

  claim if result {
    every at, condition in @ad.boxes {
      every showing, headline in @ad.boxes {
        every frame in headline.span.start..headline.span.end {
          if condition.qualifies.has(headline.text_id()) {
            is_there_in_frame(@ad, @office, at, showing, frame)
          }
        }
      }
    }
  }

  // Even if a condition is a card, no run of its headline goes by without it.
  claim if result {
    every at, condition in @ad.boxes {
      every showing, headline in @ad.boxes {
        every run: Span {
          if condition.qualifies.has(headline.text_id()) and is_run(@ad, showing, run) {
            is_seen_in_run(@ad, @office, at, run)
          }
        }
      }
    }
  }

  // The other harm would be to fail one that has nothing wrong with it.
  claim if not result {
    not @misses.is_empty() or any at in 0..@ad.boxes.size { @schedule.shortfall(at) > 0 }
  }

  if not @overloads.is_empty() {
    proof an_overload_has_a_short_text(self, @overloads[0])
    return false
  }

  if not @misses.is_empty() { return false }
  proof all_is_read(self)
  prove every at, condition in @ad.boxes {
    every showing, headline in @ad.boxes {
      every frame in headline.span.start..headline.span.end {
        if condition.qualifies.has(headline.text_id()) {
          is_there_in_frame(@ad, @office, at, showing, frame)
        }
      }
    }
  } by {
    each_frame_has_a_condition(self, at, showing, frame)
  }

  prove every at, condition in @ad.boxes {
    every showing, headline in @ad.boxes {
      every run: Span {
        if condition.qualifies.has(headline.text_id()) and is_run(@ad, showing, run) {
          is_seen_in_run(@ad, @office, at, run)
        }
      }
    }
  } by {
    each_run_has_the_condition(self, at, showing, run)
  }

  true
}

// Whether the condition at `at` is legible in a frame, or is a card while another of this
// headline's cards is.
spec fn is_there_in_frame(ad: Ad, office: Office, at: Size, showing: Size, frame: Size) -> Bool {
  opaque

  is_text_legible(ad, office, at, frame)
    or (ad.boxes[at].takes_turns
      and has_legible_card(ad, office, ad.boxes[showing].text_id(), frame))
}

spec fn is_seen_in_run(ad: Ad, office: Office, at: Size, run: Span) -> Bool {
  opaque

  any frame in run.start..min(run.end, ad.frames()) { is_text_legible(ad, office, at, frame) }
}

spec fn has_legible_card(ad: Ad, office: Office, headline: Size, frame: Size) -> Bool {
  opaque

  any at in 0..ad.boxes.size {
    ad.boxes[at].takes_turns
      and ad.boxes[at].qualifies.has(headline)
      and is_text_legible(ad, office, at, frame)
  }
}

// From an overload's first available frame to its last. A text that can't be read has none, so
// its stretch is its marked run.
pub fn Review.stretch_of(self, overload: Overload) -> Span {
  claim if is_ascending(overload.available) and not overload.available.is_empty() {
    overload.available.has(result.start)
      and overload.available.has(result.end - 1)
      and every frame in overload.available { result.has(frame) }
  }

  start = overload.available.first() else return run_of(@ad, overload.texts[0])
  Span { start, end: overload.available[overload.available.size - 1] + 1 }
}

// How many frames of its marked run a text is legible in.
pub fn Review.legible_frames(self, at: Size) -> Size {
  @schedule.demands[at].legible.count(it => it)
}

// Whether a text could be read if it had all the reader's attention.
pub fn Review.fits_alone(self, at: Size) -> Bool {
  @legible_frames(at) >= @schedule.demands[at].needed
}

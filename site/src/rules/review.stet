// The whole review of one advertisement under one office's rules. Everything that the page reports
// comes from a Review, so the brief's rules are claims on this type.
import ./ad { Ad }
import ./cards { is_excused }
import ./geometry { Span, is_ascending }
import ./links { Miss, is_flagged, is_linked, is_one_for_each_link }
import ./office { Office, is_just_enough }
import ./overload { Overload, adds_up, is_one_stretch, is_overload, share_no_text }
import ./planner
import ./schedule { Demand, Schedule, spent_on }
import ./showings { is_on_screen, run_of }
import ./sight { Sight, are_sights_of, is_legibility_of, is_legible, is_text_legible }
import ./timed_box { TimedBox }

// Every box has a demand, in the same order. A text is known by the place of its marked showing, so
// any other showing's demand is for no frames, as a picture's is.
pub type Review {
  pub readonly ad: Ad,
  pub readonly office: Office,
  pub readonly sights: List<List<Sight>>,
  // When each text is legible, in any of its runs.
  pub readonly legible: List<List<Bool>>,
  pub readonly schedule: Schedule,
  pub readonly overloads: List<Overload>,
  pub readonly misses: List<Miss>,
}
  claim @schedule.attention.size == @ad.frames() and @schedule.demands.size == @ad.boxes.size
  claim every at, demand in @schedule.demands { is_demand_of(@ad, @office, at, demand) }
  // What the page draws and says about each box in each frame comes from its sights.
  claim are_sights_of(@ad, @office, @sights) and is_legibility_of(@ad, @office, @legible)
  // The reader takes in one text at a time, and only while it's uncovered and large enough.
  claim every frame, held in @schedule.attention {
    if held is some(at) { is_text_legible(@ad, @office, at, frame) }
  }
  // A text goes short only for the sake of those that README.md says are served before it.
  claim planner.is_fair(@schedule.demands, @ad.frames(), @schedule.given)
  // Every overload has the true frames available and needed, and no unfinished text is left out.
  claim every overload in @overloads { is_overload(overload, @schedule.demands, @ad.frames()) }
  claim every at in 0..@ad.boxes.size {
    if @schedule.shortfall(at) > 0 {
      any overload in @overloads { overload.texts.has(at) }
    }
  }
  // Separate stretches are separate overloads, and each lacks just what its texts go without.
  claim share_no_text(@overloads)
  claim every overload in @overloads {
    is_one_stretch(@schedule, overload.texts) and adds_up(overload, @schedule)
  }
  // Each miss is of a real link, and counts each of its frames once.
  claim is_one_for_each_link(@misses)
  claim every miss in @misses {
    is_linked(@ad, miss.condition, miss.headline)
      and not miss.apart.is_empty()
      and is_ascending(miss.apart)
      and every frame in miss.apart { frame < @ad.frames() }
  }
  // A frame is flagged just if it shows a headline without a condition that's linked to it, and
  // that isn't an excused card.
  claim every condition in 0..@ad.boxes.size {
    every headline in 0..@ad.boxes.size {
      every frame in 0..@ad.frames() {
        is_flagged(@misses, condition, headline, frame)
          == (is_linked(@ad, condition, headline)
            and is_on_screen(@ad, headline, frame)
            and not is_text_legible(@ad, @office, condition, frame)
            and not is_excused(@ad, @office, condition, headline, frame))
      }
    }
  }

spec fn is_demand_of(ad: Ad, office: Office, at: Size, demand: Demand) -> Bool {
  words = if ad.is_marked(at) { ad.boxes[at].word_count() } else { 0 }
  demand.needed == office.frames_to_read(words, ad.rate)
    and is_just_enough(office, ad.rate, demand.needed, words)
    and demand.is_small_print == (ad.boxes[at].kind == :small_print)
    and demand.legible.size == ad.frames()
    and every frame in 0..ad.frames() {
      demand.is_legible(frame)
        == (ad.is_marked(at)
          and run_of(ad, at).has(frame)
          and is_text_legible(ad, office, at, frame))
    }
}

fn demand_of(ad: Ad, office: Office, legible: [List<Bool>], at: Size) -> Demand {
  proved require at < ad.boxes.size and is_legibility_of(ad, office, legible)
  claim is_demand_of(ad, office, at, result)

  (box, run) = (ad.boxes[at], run_of(ad, at))
  var in_run = List.filled(ad.frames(), false)
  for frame in run.start..run.end { in_run[frame] = legible[at][frame] }
  Demand {
    needed: office.frames_to_read(if ad.is_marked(at) { box.word_count() } else { 0 }, ad.rate),
    legible: in_run,
    is_small_print: box.kind == :small_print,
  }
}

pub fn Review.new(ad: Ad, office: Office) -> Review {
  claim result.ad == ad and result.office == office
  claim terminates

  // These work out the frames that are needed, which only trillions of words could overflow.
  claim never panics except [Office.frames_to_read, overload.measure, prelude.Slice.sum]

  areas = sight.areas_of(ad)
  sights = List<List<Sight>>.filled_by(ad.boxes.size, at => sight.sights_of(ad, office, areas, at))
  legible = sight.legibility_of(ad, office, sights)
  demands = List<Demand>.filled_by(ad.boxes.size, at => demand_of(ad, office, legible, at))
  plan = planner.plan(demands, ad.frames())
  (overloads, misses) = (overload.overloads(plan), links.misses(ad, office, legible))
  Review { ad, office, sights, legible, schedule: plan.schedule, overloads, misses }
}

// The harm would be to add up a text's reading time across a frame in which it's off screen.
pub proof fn reading_is_in_one_run(review: Review, at: Size, first: Size, last: Size) {
  require first <= last < review.ad.frames()
  require review.schedule.attention[first] == some(at), review.schedule.attention[last] == some(at)
  claim every frame in first..=last { is_on_screen(review.ad, at, frame) }
}

// With single showings and no ticks, the figures come from each box alone.
pub proof fn single_showings_are_judged_alone(review: Review, at: Size, other: Size, frame: Size) {
  spec (ad, office) = (review.ad, review.office)

  require every box in ad.boxes { ad.showing_count(box.text_id()) == 1 and not box.takes_turns }
  require at < ad.boxes.size, other < ad.boxes.size, frame < ad.frames()

  claim review.schedule.demands[at].needed
    == office.frames_to_read(ad.boxes[at].word_count(), ad.rate)
  claim review.schedule.demands[at].is_legible(frame) == is_legible(ad, office, at, frame)
  claim is_flagged(review.misses, at, other, frame)
    == (ad.boxes[at].qualifies.has(ad.boxes[other].text_id())
      and ad.boxes[other].span.has(frame)
      and not is_legible(ad, office, at, frame))
}

pub fn Review.passes(self) -> Bool {
  // The harm would be to pass an advertisement whose viewer can't finish a text, or is shown a
  // headline without its condition.
  claim if result {
    every at, box in @ad.boxes {
      spent_on(@schedule.attention, showings.marked_of(@ad, at))
        == @office.frames_to_read(box.word_count(), @ad.rate)
    }
  }

  claim if result {
    every at, condition in @ad.boxes {
      every headline in @ad.boxes {
        every frame in headline.span.start..headline.span.end {
          if condition.qualifies.has(headline.text_id()) {
            is_text_legible(@ad, @office, at, frame)
              or (condition.takes_turns and has_legible_card(@ad, @office, headline, frame))
          }
        }
      }
    }
  }

  // Nor does any run of a headline go by without each of its conditions, even one that's a card.
  claim if result {
    every at, condition in @ad.boxes {
      every showing, headline in @ad.boxes {
        if condition.qualifies.has(headline.text_id()) {
          run = run_of(@ad, showing)
          any frame in run.start..run.end { is_text_legible(@ad, @office, at, frame) }
        }
      }
    }
  }

  // The other harm would be to fail one that has nothing wrong with it.
  claim if not result {
    not @misses.is_empty() or any at in 0..@ad.boxes.size { @schedule.shortfall(at) > 0 }
  }

  @overloads.is_empty() and @misses.is_empty()
}

spec fn has_legible_card(ad: Ad, office: Office, headline: TimedBox, frame: Size) -> Bool {
  any at, box in ad.boxes {
    box.takes_turns and box.qualifies.has(headline.text_id()) and is_legible(ad, office, at, frame)
  }
}

// From an overload's first available frame to its last. A text that can't be read has none, so
// its stretch is its marked run.
pub fn Review.stretch_of(self, overload: Overload) -> Span {
  claim if is_ascending(overload.available) and not overload.available.is_empty() {
    overload.available.has(result.start)
      and overload.available.has(result.end - 1)
      and every frame in overload.available { result.has(frame) }
  }

  start = overload.available.first() else return run_of(@ad, overload.texts[0])
  Span { start, end: overload.available[overload.available.size - 1] + 1 }
}

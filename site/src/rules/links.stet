// Checks that each condition appears with the headlines that it qualifies. A text is known by the
// place of its marked showing, and `demands` says when each is legible in any of its runs.
import ./ad { Ad }
import ./cards { is_excused }
import ./geometry { is_ascending }
import ./schedule { Demand }
import ./showings { is_on_screen }

// A condition that isn't legible for all the time that a linked headline is on screen. `apart` has
// the frames that lack it, from all of the headline's runs, unless it's excused from them.
pub data Miss { condition: Size, headline: Size, apart: List<Size> }

pub fn is_linked(ad: Ad, condition: Size, headline: Size) -> Bool {
  claim if condition < ad.boxes.size and headline < ad.boxes.size {
    result
      == (ad.has_link(ad.boxes[condition].text_id(), ad.boxes[headline].text_id())
        and ad.is_marked(condition)
        and ad.is_marked(headline))
  }

  condition < ad.boxes.size
    and headline < ad.boxes.size
    and ad.boxes[condition].qualifies.has(ad.boxes[headline].text_id())
    and ad.is_marked(condition)
    and ad.is_marked(headline)
}

pub spec fn is_apart(
  ad: Ad,
  demands: [Demand],
  condition: Size,
  headline: Size,
  frame: Size,
) -> Bool {
  opaque

  is_linked(ad, condition, headline)
    and is_on_screen(ad, headline, frame)
    and not demands[condition].is_legible(frame)
    and not is_excused(ad, demands, condition, headline, frame)
}

pub spec fn is_flagged(misses: [Miss], condition: Size, headline: Size, frame: Size) -> Bool {
  any miss in misses {
    miss.condition == condition and miss.headline == headline and miss.apart.has(frame)
  }
}

pub spec fn is_real(ad: Ad, demands: [Demand], miss: Miss) -> Bool {
  not miss.apart.is_empty()
    and is_ascending(miss.apart)
    and every frame in miss.apart { is_apart(ad, demands, miss.condition, miss.headline, frame) }
}

// Whether every frame in which this headline is without this condition is flagged.
pub spec fn is_checked(
  ad: Ad,
  demands: [Demand],
  misses: [Miss],
  condition: Size,
  headline: Size,
) -> Bool {
  every frame: Size {
    if is_apart(ad, demands, condition, headline, frame) {
      is_flagged(misses, condition, headline, frame)
    }
  }
}

// No link is reported twice, so one miss has all of its frames.
pub spec fn is_one_for_each_link(misses: [Miss]) -> Bool {
  every later, miss in misses {
    every earlier in 0..later {
      misses[earlier].condition != miss.condition or misses[earlier].headline != miss.headline
    }
  }
}

pub fn misses(ad: Ad, demands: [Demand]) -> List<Miss> {
  require demands.size == ad.boxes.size
  claim every miss in result { is_real(ad, demands, miss) }
  claim is_one_for_each_link(result)
  claim every condition in 0..ad.boxes.size {
    every headline in 0..ad.boxes.size { is_checked(ad, demands, result, condition, headline) }
  }

  var found = List<Miss>()
  for condition in 0..ad.boxes.size {
    invariant is_one_for_each_link(found) and every miss in found { miss.condition < condition }

    found.append(misses_of(ad, demands, condition))
  }

  found
}

fn misses_of(ad: Ad, demands: [Demand], condition: Size) -> List<Miss> {
  claim every miss in result { is_real(ad, demands, miss) and miss.condition == condition }
  claim is_one_for_each_link(result)
  claim every headline in 0..ad.boxes.size { is_checked(ad, demands, result, condition, headline) }

  var found = List<Miss>()
  for headline in 0..ad.boxes.size {
    invariant every miss in found {
      is_real(ad, demands, miss) and miss.condition == condition and miss.headline < headline
    }

    invariant every done in 0..headline { is_checked(ad, demands, found, condition, done) }

    if not is_linked(ad, condition, headline) { continue }
    apart = frames_without(ad, demands, condition, headline)
    if not apart.is_empty() { found.push(Miss { condition, headline, apart }) }
  }

  found
}

fn frames_without(ad: Ad, demands: [Demand], condition: Size, headline: Size) -> List<Size> {
  require demands.size == ad.boxes.size and is_linked(ad, condition, headline)
  claim is_ascending(result)
  claim every frame: Size {
    result.has(frame) == is_apart(ad, demands, condition, headline, frame)
  }

  turns = cards.turns_of(ad, demands, condition, headline)
  shown = showings.frames_on_screen(ad, headline)
  var frames = List<Size>()
  for done, frame in shown {
    invariant is_ascending(frames)
    invariant every it: Size {
      frames.has(it) == (shown[..done].has(it) and is_apart(ad, demands, condition, headline, it))
    }

    if demands[condition].is_legible(frame) { continue }
    if not turns.excuses(ad, demands, condition, headline, frame) { frames.push(frame) }
  }

  frames
}

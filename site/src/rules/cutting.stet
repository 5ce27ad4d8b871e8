// Cutting an advertisement to a new length: when that's refused, what the reviewer is told, and
// that no frame which is kept is judged differently.
import ./ad { Ad, Seconds, starts_before, would_lose_a_condition }
import ./office { Office }
import ./pace { ended_by }
import ./phrases { name_of }
import ./sight { is_legible }
import ./timed_box { TimedBox }
import ./typeset { area_taken }

part proofs/cutting

// The places of a showing of each of two linked texts.
pub data LostCondition { condition: Size, headline: Size }

// Sets the length, and takes off whatever is past the new end. It fails if a headline would stay
// and its condition wouldn't.
pub fn cut(edit ad: Ad, seconds: Seconds) {
  claim fails == would_lose_a_condition(old ad.boxes, seconds * old ad.rate)
  claim if fails { ad == old ad } else { ad == (old ad).ended_at(seconds) }
  claim if seconds >= old ad.seconds { succeeds }

  if lost_condition(ad.boxes, seconds * ad.rate) is some(lost) { fail lost }
  ad = ad.ended_at(seconds)
}

fn lost_condition(boxes: [TimedBox], end: Size) -> LostCondition? {
  claim (result is none) == every box in boxes {
    starts_before(boxes, box.text_id(), end)
      or every id in box.qualifies { not starts_before(boxes, id, end) }
  }

  claim if result is some(lost) {
    (condition, headline) = (boxes[lost.condition], boxes[lost.headline])
    condition.qualifies.has(headline.text_id())
      and headline.span.start < end
      and not starts_before(boxes, condition.text_id(), end)
  }

  for condition, box in boxes {
    if boxes.any(other => other.span.start < end and other.text_id() == box.text_id()) { continue }
    left = boxes.find_where(other => other.span.start < end and box.qualifies.has(other.text_id()))
    if left is some(headline) { return LostCondition { condition, headline } }
  }

  none
}

pub fn refusal(ad: Ad, seconds: Seconds, lost: LostCondition) -> Text {
  (condition, headline) = (name_of(ad, lost.condition), name_of(ad, lost.headline))
  "A cut to {seconds} s would show {headline} without its condition, {condition}. "
    + "To cut it anyway, move, unlink or delete {condition} first."
}

// `ad` is as it was before the cut. It's none if no box changes.
pub fn notice(ad: Ad, seconds: Seconds) -> Text? {
  end = seconds * ad.rate
  shortened = ad.boxes.count(box => box.span.start < end < box.span.end)
  left_out = ad.boxes.count(box => box.span.start >= end)
  if shortened + left_out == 0 { return none }
  "Cut to {seconds} s: {shortened.with_noun("box", "boxes")} shortened and {left_out} left out. "
    + "Undo brings {if shortened + left_out == 1 { "it" } else { "them" }} back."
}

// The advertisement after a length is entered, whether or not it's refused.
spec fn after_cut(ad: Ad, seconds: Seconds) -> Ad {
  var after = copy ad
  cut(edit after, seconds) catch _ {}
  after
}

// The harm would be to invent a fault or to clear one, in a frame of the film that hasn't changed.
pub proof fn a_cut_keeps_what_is_legible(
  ad: Ad,
  seconds: Seconds,
  office: Office,
  text: Size,
  frame: Size,
) {
  spec after = after_cut(ad, seconds)

  require frame < min(ad.frames(), after.frames()), is_typeset(ad), is_typeset(after)

  claim has_legible_showing(after, office, text, frame)
    == has_legible_showing(ad, office, text, frame)

  prove every at, box in after.boxes {
    every was_at, was in ad.boxes {
      if box.id == was.id {
        is_legible(after, office, at, frame) == is_legible(ad, office, was_at, frame)
      }
    }
  } by {
    if box.id == was.id {
      a_showing_stays_as_legible(ad, seconds, office, was_at, at, frame)
    }
  }

  prove every box in after.boxes {
    any was in ad.boxes { was.id == box.id and was.text_id() == box.text_id() }
  }

  prove every was in ad.boxes {
    if was.span.has(frame) {
      any box in after.boxes { was.id == box.id and was.text_id() == box.text_id() }
    }
  }
}

// This only rules out texts so long that breaking them into words runs out of memory.
spec fn is_typeset(ad: Ad) -> Bool {
  every box in ad.boxes { area_taken(box) returns _ and box.word_count() returns _ }
}

// A cut moves boxes up the list, so here a text is known by its id.
spec fn has_legible_showing(ad: Ad, office: Office, text: Size, frame: Size) -> Bool {
  any at, box in ad.boxes { box.text_id() == text and is_legible(ad, office, at, frame) }
}

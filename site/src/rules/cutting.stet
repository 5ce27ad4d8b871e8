// What a shorter length keeps, and what the reviewer is told of it.
import ./ad { Ad, LostCondition, Seconds }
import ./office { Office }
import ./pace { ended_by }
import ./phrases { name_of }
import ./sight { is_legible }
import ./timed_box { TimedBox }
import ./typeset { area_taken }

part proofs/cutting

// The advertisement after a length is entered, whether or not it's refused.
spec fn after_cut(ad: Ad, seconds: Seconds) -> Ad {
  var cut = copy ad
  cut.cut(seconds) catch _ {}
  cut
}

// The harm would be to invent a fault or to clear one, in a frame of the film that hasn't changed.
pub proof fn a_cut_keeps_what_is_legible(
  ad: Ad,
  seconds: Seconds,
  office: Office,
  text: Size,
  frame: Size,
) {
  spec cut = after_cut(ad, seconds)

  require frame < min(ad.frames(), cut.frames()), is_typeset(ad), is_typeset(cut)

  claim has_legible_showing(cut, office, text, frame)
    == has_legible_showing(ad, office, text, frame)

  prove every at, box in cut.boxes {
    every was_at, was in ad.boxes {
      if box.id == was.id {
        is_legible(cut, office, at, frame) == is_legible(ad, office, was_at, frame)
      }
    }
  } by {
    if box.id == was.id {
      a_showing_stays_as_legible(ad, seconds, office, was_at, at, frame)
    }
  }

  prove every box in cut.boxes {
    any was in ad.boxes { was.id == box.id and was.text_id() == box.text_id() }
  }

  prove every was in ad.boxes {
    if was.span.has(frame) {
      any box in cut.boxes { was.id == box.id and was.text_id() == box.text_id() }
    }
  }
}

// This only rules out texts so long that breaking them into words runs out of memory.
spec fn is_typeset(ad: Ad) -> Bool {
  every box in ad.boxes { area_taken(box) returns _ and box.word_count() returns _ }
}

// A cut moves boxes up the list, so here a text is known by its id.
spec fn has_legible_showing(ad: Ad, office: Office, text: Size, frame: Size) -> Bool {
  any at, box in ad.boxes { box.text_id() == text and is_legible(ad, office, at, frame) }
}

// `ad` is as it was before the cut. It's none if no box changes.
pub fn notice(ad: Ad, seconds: Seconds) -> Text? {
  end = seconds * ad.rate
  shortened = ad.boxes.count(box => box.span.start < end < box.span.end)
  left_out = ad.boxes.count(box => box.span.start >= end)
  if shortened + left_out == 0 { return none }
  "Cut to {seconds} s: {shortened.with_noun("box", "boxes")} shortened and {left_out} left out. "
    + "Undo brings {if shortened + left_out == 1 { "it" } else { "them" }} back."
}

pub fn refusal(ad: Ad, seconds: Seconds, lost: LostCondition) -> Text {
  (condition, headline) = (name_of(ad, lost.condition), name_of(ad, lost.headline))
  "A cut to {seconds} s would show {headline} without its condition, {condition}. "
    + "To cut it anyway, move, unlink or delete {condition} first."
}

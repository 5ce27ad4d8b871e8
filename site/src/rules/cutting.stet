// What a shorter length does to a box, and what the reviewer is told of it.
import ./ad { Ad, LostCondition, Seconds }
import ./geometry { Span }
import ./phrases { name_of }
import ./timed_box { TimedBox }
import ./typeset { area_taken, fitted, lines_of }

// The box without its frames from `end` on. A text from saved work that still won't fit keeps its
// area.
pub fn ended_by(box: TimedBox, end: Size) -> TimedBox {
  require box.span.start < end
  claim result
    == TimedBox { ..box, span: result.span, area: result.area, end_size: result.end_size }
  claim result.span.start == box.span.start and result.span.end == min(box.span.end, end)

  // The harm would be to change how it looks in a frame that's kept, which is the same film.
  claim every frame in result.span.start..result.span.end {
    result.size_at(frame) == box.size_at(frame)
  }

  claim result.area == box.area and area_taken(result) == area_taken(box)
  claim lines_of(result) == lines_of(box)

  claim if box.span.end <= end or box.end_size is none {
    result.area == box.area and result.end_size == box.end_size
  } else {
    unfitted = TimedBox { ..result, area: box.area }
    result.end_size == box.size_at(end - 1) and result == (fitted(unfitted) else unfitted)
  }

  if box.span.end <= end { return box }
  shortened = TimedBox { ..box, span: Span { ..box.span, end } }
  if box.end_size is none { return shortened }
  resized = TimedBox { ..shortened, end_size: box.size_at(end - 1) }
  fitted(resized) else resized
}

// `ad` is as it was before the cut. It's none if no box changes.
pub fn notice(ad: Ad, seconds: Seconds) -> Text? {
  end = seconds * ad.rate
  shortened = ad.boxes.count(box => box.span.start < end < box.span.end)
  left_out = ad.boxes.count(box => box.span.start >= end)
  if shortened + left_out == 0 { return none }
  "Cut to {seconds} s: {shortened.with_noun("box", "boxes")} shortened and {left_out} left out. "
    + "Undo brings {if shortened + left_out == 1 { "it" } else { "them" }} back."
}

pub fn refusal(ad: Ad, seconds: Seconds, lost: LostCondition) -> Text {
  (condition, headline) = (name_of(ad, lost.condition), name_of(ad, lost.headline))
  "A cut to {seconds} s would show {headline} without its condition, {condition}. "
    + "To cut it anyway, move, unlink or delete {condition} first."
}

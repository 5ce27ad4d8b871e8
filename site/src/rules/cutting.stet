// What a shorter length does to a box.
import ./geometry { Span }
import ./timed_box { TimedBox }
import ./typeset { fitted }

// The box without its frames from `end` on. A text from saved work that still won't fit keeps its
// area.
pub fn ended_by(box: TimedBox, end: Size) -> TimedBox {
  require box.span.start < end

  if box.span.end <= end { return box }
  shortened = TimedBox { ..box, span: Span { ..box.span, end } }
  if box.end_size is none { return shortened }
  resized = TimedBox { ..shortened, end_size: box.size_at(end - 1) }
  fitted(resized) else resized
}

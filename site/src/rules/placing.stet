// Where a box goes when it's added, or when its times are changed.
import ./ad { Ad }
import ./geometry { Area, Span, picture_height }
import ./office { LetterSize }
import ./timed_box { Kind, TimedBox }
import ./typeset

const new_box_seconds = 3

table usual_place(kind: Kind) -> (Area, LetterSize) {
  :claim       => (Area { x: 260, y: 140, width: 1400, height: 1 }, 100)
  :price       => (Area { x: 460, y: 500, width: 1000, height: 1 }, 110)
  :small_print => (Area { x: 110, y: 900, width: 1700, height: 1 }, 36)
  :picture     => (Area { x: 1360, y: 380, width: 440, height: 320 }, 60)
}

// This many frames from `start` on, cut off at the advertisement's end.
pub fn span_from(ad: Ad, start: Size, length: Size) -> Span {
  Span { start, end: min(start + length, ad.frames()) }
}

// An empty box that starts at `frame`. It goes as near its usual place as it can without covering
// anything, so that adding it doesn't make a fault that the advertisement doesn't have.
pub fn new_box(ad: Ad, kind: Kind, frame: Size) -> TimedBox {
  (area, size) = usual_place(kind)
  span = span_from(ad, frame, new_box_seconds * ad.rate)
  box = typeset.fitted(TimedBox { id: 0, kind, text: "", span, area, size })
    else panic("an empty box fits")

  taken = ad.boxes.filter(it => it.span.overlaps(span)).map(it => typeset.area_taken(it))
  free = List
    .filled_by(picture_height / 10, row => moved_to(box.area, box.area.x, row * 10))
    .filter(place => not taken.any(other => other.overlaps(place)))
  TimedBox { ..box, area: free.min_by(place => (place.y - area.y).abs()) else box.area }
}

pub fn moved_to(area: Area, x: Int, y: Int) -> Area { Area.nearest(x, y, area.width, area.height) }

// A first frame that's after the last one takes the whole box along.
pub fn with_first_frame(span: Span, first: Size, frames: Size) -> Span {
  require first < frames, span.end <= frames
  claim result.start == first and result.end <= frames

  Span {
    start: first,
    end: if first < span.end { span.end } else { min(first + span.length(), frames) },
  }
}

pub fn with_last_frame(span: Span, last: Size) -> Span {
  claim result.end == last + 1

  Span {
    start: if last >= span.start { span.start } else { max(0, last + 1 - span.length()) },
    end: last + 1,
  }
}

// When letters that grow or shrink keep their pace.
//
// A cut takes off a box's last frames, and must change nothing in the others. So the box keeps its
// `end_size`, which still decides its lines and its area, and `uncut_length` records when that size
// would have been reached. The reviewer is shown `last_size` in its place.
//
// That lasts until she, or a suggestion, changes the box's frames or its first or last size. Then
// the letters start afresh, and go steadily from one of those sizes to the other. No other change
// touches their pace.
import ./geometry { Span }
import ./office { LetterSize }
import ./timed_box { TimedBox }
import ./typeset { area_taken, fitted, is_fitted, lines_of }

// The size in a box's last frame, if its letters grow or shrink. Its form shows this as the end
// size.
pub fn last_size(box: TimedBox) -> LetterSize? {
  if box.uncut_length is none { box.end_size } else { box.size_at(box.span.end - 1) }
}

// The box without its frames from `end` on. Its letters keep their pace.
pub fn ended_by(box: TimedBox, end: Size) -> TimedBox {
  require box.span.start < end
  claim result == TimedBox { ..box, span: result.span, uncut_length: result.uncut_length }
  claim result.span.start == box.span.start and result.span.end == min(box.span.end, end)
  claim if box.span.end <= end { result == box }
  claim if box.span.end > end and box.end_size is not none {
    last_size(result) == box.size_at(end - 1)
  }

  // The harm would be to change how it looks in a frame that's kept, which is the same film.
  claim every frame in result.span.start..result.span.end {
    result.size_at(frame) == box.size_at(frame)
  }

  claim result.area == box.area and area_taken(result) == area_taken(box)
  claim lines_of(result) == lines_of(box)

  if box.span.end <= end { return box }
  shortened = TimedBox { ..box, span: Span { ..box.span, end } }
  if box.end_size is none {
    shortened
  } else {
    TimedBox { ..shortened, uncut_length: box.full_length() }
  }
}

// The box in these frames.
pub fn in_frames(box: TimedBox, span: Span) -> TimedBox {
  claim if box.uncut_length is none or span == box.span {
    result == TimedBox { ..box, span }
  } else {
    result == TimedBox {
      ..box,
      span,
      area: result.area,
      end_size: box.size_at(box.span.end - 1),
      uncut_length: none,
    } and (is_fitted(result) or result.area == box.area)
  }

  changed(box, span, box.size, last_size(box))
}

// The box with these sizes in its first and last frames.
pub fn at_sizes(box: TimedBox, first: LetterSize, last: LetterSize?) -> TimedBox {
  claim result
    == if first == box.size and last == last_size(box) {
      box
    } else {
      TimedBox { ..box, area: result.area, size: first, end_size: last, uncut_length: none }
    }

  changed(box, box.span, first, last)
}

// Letters that start afresh give up the area that they had before the cut, unless they're from
// saved work and still won't fit. Fitting any other box to new sizes is left to the caller.
fn changed(box: TimedBox, span: Span, size: LetterSize, end_size: LetterSize?) -> TimedBox {
  keeps_pace = span == box.span and size == box.size and end_size == last_size(box)
  if keeps_pace { return box }
  afresh = TimedBox { ..box, span, size, end_size, uncut_length: none }
  if box.uncut_length is none { afresh } else { fitted(afresh) else afresh }
}

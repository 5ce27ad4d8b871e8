// What dragging each part of a box does to it.
import ./geometry { Area, Span, picture_height, picture_width }
import ./placing
import ./timed_box { TimedBox }
import ./typeset

// A box that was any smaller would be hard to take hold of again.
const least_side = 40

// The parts of a bar on the timeline.
pub type BarGrip = whole | start | end

// The parts of a box in the picture.
pub type AreaGrip = body | corner

// The frames that an edge snaps to when it comes within `reach` of them.
pub data Magnets { frames: List<Size>, reach: Size }

// A dragged bar stays inside the advertisement, and at least one frame long.
pub fn dragged_span(span: Span, grip: BarGrip, by: Int, frames: Size, magnets: Magnets) -> Span {
  require span.end <= frames
  claim result.end <= frames
  claim match grip {
    :whole => result.length() == span.length()
    :start => result.end == span.end
    :end => result.start == span.start
  }

  // Unless something stops it, the part that's held ends up within a magnet's reach of the pointer.
  spec moved = if grip == :end { result.end - span.end } else { result.start - span.start }
  claim (moved - by).abs() <= magnets.reach or match grip {
    :whole => result.start == 0 or result.end == frames
    :start => result.start == 0 or result.length() == 1
    :end => result.end == frames or result.length() == 1
  }

  match grip {
    :whole => {
      shift = snapped(by, [span.start, span.end], magnets).clamp(-span.start, frames - span.end)
      Span { start: span.start + shift, end: span.end + shift }
    }
    :start => {
      Span {
        ..span,
        start: (span.start + snapped(by, [span.start], magnets)).clamp(0, span.end - 1),
      }
    }
    :end => {
      Span {
        ..span,
        end: (span.end + snapped(by, [span.end], magnets)).clamp(span.start + 1, frames),
      }
    }
  }
}

// The distance nearest to `by` that puts one of the edges on a magnet, or else `by` itself.
fn snapped(by: Int, edges: [Size], magnets: Magnets) -> Int {
  edges
      .flat_map(edge => magnets.frames.map(frame => Int(frame) - edge))
      .filter(distance => (distance - by).abs() <= magnets.reach)
      .min_by(distance => (distance - by).abs())
    else by
}

// It's none if the words wouldn't fit.
pub fn dragged_box(box: TimedBox, grip: AreaGrip, across: Int, down: Int) -> TimedBox? {
  claim if result is some(it) {
    typeset.is_fitted(it) and it == TimedBox { ..box, area: it.area }
  }

  Area { x, y, width, height } = box.area
  area = match grip {
    :body => placing.moved_to(box.area, x + across, y + down)
    :corner => {
      wanted_width = min(max(width + across, least_side), picture_width - x)
      Area.nearest(x, y, wanted_width, min(max(height + down, least_side), picture_height - y))
    }
  }

  typeset.fitted(TimedBox { ..box, area })
}

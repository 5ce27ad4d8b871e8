// The changes to an advertisement's length and frame rate.
part of ad

// A video's length cuts nothing, so this returns false and changes nothing if a box would run past
// it.
pub fn Ad.take_video_length(edit self, seconds: Seconds) -> Bool {
  claim result == every box in old @boxes { box.span.end <= seconds * @rate }
  claim @seconds == if result { seconds } else { old @seconds }
  claim @boxes == old @boxes and @rate == old @rate

  if @boxes.any(box => box.span.end > seconds * @rate) { return false }
  @seconds = seconds
  true
}

pub spec fn starts_before(boxes: [TimedBox], text: Size, frame: Int) -> Bool {
  any box in boxes { box.text_id() == text and box.span.start < frame }
}

spec fn shows(boxes: [TimedBox], id: Size, frame: Int) -> Bool {
  any box in boxes { box.id == id and box.span.has(frame) }
}

// Ending here would take a link away from a headline that stays, and nothing would then flag it.
pub spec fn would_lose_a_condition(boxes: [TimedBox], end: Int) -> Bool {
  any box in boxes {
    not starts_before(boxes, box.text_id(), end)
      and any id in box.qualifies { starts_before(boxes, id, end) }
  }
}

// The advertisement at this length, without whatever is past its new end. cutting.stet refuses the
// lengths that this can't take.
pub fn Ad.ended_at(self, seconds: Seconds) -> Ad {
  spec frames = seconds * @rate
  spec left = @boxes.filter(box => box.span.start < frames)

  proved require not would_lose_a_condition(@boxes, frames)

  claim result.seconds == seconds and result.rate == @rate
  claim result.boxes.size == left.size and every at, was in left {
    result.boxes[at] == TimedBox { ..ended_by(was, frames), qualifies: result.boxes[at].qualifies }
  }

  claim if seconds >= @seconds { result.boxes == @boxes }
  claim every id: Size {
    every frame in 0..frames { shows(result.boxes, id, frame) == shows(@boxes, id, frame) }
  }

  // A headline that's still there has just the conditions that it had.
  claim every condition: Size {
    every headline: Size {
      result.has_link(condition, headline)
        == (@has_link(condition, headline)
          and any box in result.boxes { box.text_id() == headline })
    }
  }

  proof ending_keeps_texts_and_links(self, frames)
  proof ending_later_changes_no_box(self, frames)
  Ad { seconds, rate: @rate, boxes: boxes_before(@boxes, seconds * @rate) }
}

// A link goes if its headline does.
fn boxes_before(boxes: [TimedBox], end: Size) -> List<TimedBox> {
  kept = boxes.filter(box => box.span.start < end)
  kept.map(box => {
    TimedBox { ..ended_by(box, end), qualifies: box.qualifies.filter(id => has_headline(kept, id)) }
  })
}

// Each box keeps its times, to the nearest frame.
pub fn Ad.set_rate(edit self, rate: FrameRate) {
  claim @rate == rate and @seconds == old @seconds and @boxes.size == old @boxes.size
  claim has_same_links(self, old self)
  claim every at, was in old @boxes {
    @boxes[at] == in_frames(was, @boxes[at].span)
      and keeps_times(was.span, old @rate, @boxes[at].span, rate)
  }

  @boxes = @boxes.map(box => in_frames(box, retimed(box.span, @rate, rate, @seconds)))
  @rate = rate
}

// Each end is within half a new frame of its old time. The exception is a box that would then have
// no frames, which gets one that's beside those times.
spec fn keeps_times(was: Span, from: Int, now: Span, to: Int) -> Bool {
  starts_near = 2 * (now.start * from - was.start * to).abs() <= from
  ends_near = 2 * (now.end * from - was.end * to).abs() <= from
  (starts_near and ends_near) or (now.length() == 1 and (starts_near or ends_near))
}

fn retimed(span: Span, from: FrameRate, to: FrameRate, seconds: Seconds) -> Span {
  require span.end <= seconds * from
  claim result.end <= seconds * to and keeps_times(span, from, result, to)

  frames = seconds * to
  start = min((span.start * to + from / 2) / from, frames - 1)
  Span { start, end: ((span.end * to + from / 2) / from).clamp(start + 1, frames) }
}

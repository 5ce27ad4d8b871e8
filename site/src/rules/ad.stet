// An advertisement, and the changes that a reviewer can make to it.
import json { Json }
import ./geometry { Span }
import ./office { FrameRate }
import ./timed_box { TimedBox }

pub type Seconds = Int where 1 <= it <= 180, "Give a length from 1 to 180 seconds."

pub type Ad {
  pub readonly seconds: Seconds,
  pub readonly rate: FrameRate,
  // From back to front, so each box covers those before it.
  pub readonly boxes: List<TimedBox> = [],
}
  claim every box in @boxes { box.span.end <= @seconds * @rate }
  // allow(slow-guard): an advertisement has dozens of boxes at most.
  claim every later in 0..@boxes.size {
    every earlier in 0..later { @boxes[earlier].id != @boxes[later].id }
  }
  // Every link goes from small print to a headline that's there to check it against.
  // allow(slow-guard): as above.
  claim every box in @boxes {
    every id in box.qualifies { box.kind == :small_print and has_headline(@boxes, id) }
  }

pub Ad is Json

fn has_headline(boxes: [TimedBox], id: Size) -> Bool {
  boxes.any(box => box.id == id and box.kind.is_headline())
}

pub fn Ad.new(seconds: Seconds, rate: FrameRate) -> Ad { Ad { seconds, rate } }

pub fn Ad.frames(self) -> Size { @seconds * @rate }

pub fn Ad.positions(self) -> List<Size> { List<Size>.filled_by(@boxes.size, at => at) }

pub fn Ad.position_of(self, id: Size) -> Size? { @boxes.find_where(box => box.id == id) }

pub fn Ad.box(self, id: Size) -> TimedBox? { @boxes.first_where(box => box.id == id) }

// Puts a copy of `box` in front of the others, with no links, and returns its new id.
pub fn Ad.add(edit self, box: TimedBox) -> Size {
  require box.span.end <= @frames()

  id = (@boxes.map(it => it.id).max() else 0) + 1
  @boxes.push(TimedBox { ..box, id, qualifies: [] })
  id
}

// Replaces the box that has this one's id, if there is one. Its kind and its links stay the same.
pub fn Ad.update(edit self, box: TimedBox) {
  require box.span.end <= @frames()

  at = @position_of(box.id) else return
  @boxes[at] = TimedBox { ..box, kind: @boxes[at].kind, qualifies: copy @boxes[at].qualifies }
}

pub fn Ad.remove(edit self, id: Size) {
  at = @position_of(id) else return
  @boxes = @boxes.map(box => TimedBox { ..box, qualifies: box.qualifies.filter(it => it != id) })
  @boxes.remove(at)
}

// Makes a box the condition of just these headlines. Ids that aren't a headline's are left out.
pub fn Ad.link(edit self, condition: Size, headlines: [Size]) {
  at = @position_of(condition) else return
  if @boxes[at].kind != :small_print { return }
  @boxes[at].qualifies = headlines.filter(id => has_headline(@boxes, id))
}

// Moves a box to another place in the order from back to front.
pub fn Ad.restack(edit self, id: Size, to: Size) {
  at = @position_of(id) else return
  box = @boxes.remove(at)
  @boxes.insert(min(to, @boxes.size), box)
}

// Returns false, and changes nothing, if a box would run past the end.
pub fn Ad.set_seconds(edit self, seconds: Seconds) -> Bool {
  if @boxes.any(box => box.span.end > seconds * @rate) { return false }
  @seconds = seconds
  true
}

// Each box keeps its times, to the nearest frame.
pub fn Ad.set_rate(edit self, rate: FrameRate) {
  frames = @seconds * rate
  @boxes = @boxes.map(box => TimedBox { ..box, span: retimed(box.span, @rate, rate, frames) })
  @rate = rate
}

fn retimed(span: Span, from: FrameRate, to: FrameRate, frames: Size) -> Span {
  require frames > 0
  claim result.end <= frames

  start = min((span.start * to + from / 2) / from, frames - 1)
  Span { start, end: ((span.end * to + from / 2) / from).clamp(start + 1, frames) }
}

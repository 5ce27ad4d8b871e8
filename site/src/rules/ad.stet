// An advertisement, and the changes that a reviewer can make to it. Each change claims what it
// keeps as well as what it does, since a link that was lost would hide a missed condition.
import json { Json }
import ./geometry { Span }
import ./office { FrameRate }
import ./timed_box { TimedBox }

pub type Seconds = Int where 1 <= it <= 180

pub type Ad {
  pub readonly seconds: Seconds,
  pub readonly rate: FrameRate,
  // From back to front, so each box covers those before it.
  pub readonly boxes: List<TimedBox> = [],
}
  claim every box in @boxes { box.span.end <= @seconds * @rate }
  // allow(slow-guard): an advertisement has dozens of boxes at most.
  claim every later in 0..@boxes.size {
    every earlier in 0..later { @boxes[earlier].id != @boxes[later].id }
  }
  // Every link goes from small print to a headline that's there to check it against.
  // allow(slow-guard): as above.
  claim every box in @boxes {
    every id in box.qualifies { box.kind == :small_print and has_headline(@boxes, id) }
  }

pub Ad is Json

fn has_headline(boxes: [TimedBox], id: Size) -> Bool {
  boxes.any(box => box.id == id and box.kind.is_headline())
}

// Whether one box is a condition of another. Both are known by their ids, which no change alters.
pub spec fn Ad.has_link(self, condition: Size, headline: Size) -> Bool {
  any box in @boxes { box.id == condition and box.qualifies.has(headline) }
}

pub spec fn has_same_links(a: Ad, b: Ad) -> Bool {
  every condition: Size {
    every headline: Size {
      a.has_link(condition, headline) == b.has_link(condition, headline)
    }
  }
}

pub spec fn has_same_format(a: Ad, b: Ad) -> Bool { a.seconds == b.seconds and a.rate == b.rate }

spec fn differ_only_in_links(a: [TimedBox], b: [TimedBox]) -> Bool {
  a.size == b.size
    and every at, box in a { TimedBox { ..box, qualifies: b[at].qualifies } == b[at] }
}

pub fn Ad.new(seconds: Seconds, rate: FrameRate) -> Ad { Ad { seconds, rate } }

pub fn Ad.frames(self) -> Size { @seconds * @rate }

pub fn Ad.positions(self) -> List<Size> { List<Size>.filled_by(@boxes.size, at => at) }

pub fn Ad.position_of(self, id: Size) -> Size? {
  claim every at, box in @boxes { (result == some(at)) == (box.id == id) }

  @boxes.find_where(box => box.id == id)
}

pub fn Ad.box(self, id: Size) -> TimedBox? { @boxes.first_where(box => box.id == id) }

// Puts a copy of `box` in front of the others, with no links, and returns its new id.
pub fn Ad.add(edit self, box: TimedBox) -> Size {
  require box.span.end <= @frames()
  claim @boxes == old @boxes + [TimedBox { ..box, id: result, qualifies: [] }]
  claim has_same_format(self, old self) and has_same_links(self, old self)

  id = (@boxes.map(it => it.id).max() else 0) + 1
  @boxes.push(TimedBox { ..box, id, qualifies: [] })
  id
}

// Replaces the box that has this one's id, if there is one. Its kind and its links stay the same.
pub fn Ad.update(edit self, box: TimedBox) {
  require box.span.end <= @frames()
  claim @boxes.size == old @boxes.size
  claim every at, was in old @boxes {
    @boxes[at]
      == if was.id == box.id {
        TimedBox { ..box, kind: was.kind, qualifies: was.qualifies }
      } else {
        was
      }
  }

  claim has_same_format(self, old self) and has_same_links(self, old self)

  at = @position_of(box.id) else return
  @boxes[at] = TimedBox { ..box, kind: @boxes[at].kind, qualifies: copy @boxes[at].qualifies }
}

pub fn Ad.remove(edit self, id: Size) {
  claim has_same_format(self, old self)
  claim if (old self).position_of(id) is some(at) {
    differ_only_in_links(@boxes, (old @boxes).without(at))
  } else {
    self == old self
  }

  // Only the links to and from that box go with it.
  claim every condition: Size {
    every headline: Size {
      @has_link(condition, headline)
        == ((old self).has_link(condition, headline) and condition != id and headline != id)
    }
  }

  at = @position_of(id) else return
  @boxes = @boxes.map(box => TimedBox { ..box, qualifies: box.qualifies.filter(it => it != id) })
  @boxes.remove(at)
}

// Makes a box the condition of just these headlines. Ids that aren't a headline's are left out.
pub fn Ad.link(edit self, condition: Size, headlines: [Size]) {
  claim has_same_format(self, old self) and differ_only_in_links(@boxes, old @boxes)
  claim every at, was in old @boxes {
    if was.id == condition and was.kind == :small_print {
      every id: Size {
        @boxes[at].qualifies.has(id)
          == (headlines.has(id)
            and any box in old @boxes { box.id == id and box.kind is :claim | :price })
      }
    } else {
      @boxes[at] == was
    }
  }

  at = @position_of(condition) else return
  if @boxes[at].kind != :small_print { return }
  @boxes[at].qualifies = headlines.filter(id => has_headline(@boxes, id))
}

// Moves a box to another place in the order from back to front.
pub fn Ad.restack(edit self, id: Size, to: Size) {
  claim has_same_format(self, old self) and has_same_links(self, old self)
  claim @boxes.size == old @boxes.size
  claim if (old self).position_of(id) is some(at) {
    place = min(to, @boxes.size - 1)
    @boxes[place] == old @boxes[at] and @boxes.without(place) == (old @boxes).without(at)
  } else {
    self == old self
  }

  at = @position_of(id) else return
  box = @boxes.remove(at)
  @boxes.insert(min(to, @boxes.size), box)
}

// Returns false, and changes nothing, if a box would run past the end.
pub fn Ad.set_seconds(edit self, seconds: Seconds) -> Bool {
  claim result == every box in old @boxes { box.span.end <= seconds * @rate }
  claim @seconds == if result { seconds } else { old @seconds }
  claim @boxes == old @boxes and @rate == old @rate

  if @boxes.any(box => box.span.end > seconds * @rate) { return false }
  @seconds = seconds
  true
}

// Each box keeps its times, to the nearest frame.
pub fn Ad.set_rate(edit self, rate: FrameRate) {
  claim @rate == rate and @seconds == old @seconds and @boxes.size == old @boxes.size
  claim has_same_links(self, old self)
  claim every at, was in old @boxes {
    @boxes[at] == TimedBox { ..was, span: @boxes[at].span }
      and keeps_times(was.span, old @rate, @boxes[at].span, rate)
  }

  @boxes = @boxes.map(box => TimedBox { ..box, span: retimed(box.span, @rate, rate, @seconds) })
  @rate = rate
}

// Each end is within half a new frame of its old time. The exception is a box that would then have
// no frames, which gets one that's beside those times.
spec fn keeps_times(was: Span, from: Int, now: Span, to: Int) -> Bool {
  starts_near = 2 * (now.start * from - was.start * to).abs() <= from
  ends_near = 2 * (now.end * from - was.end * to).abs() <= from
  (starts_near and ends_near) or (now.length() == 1 and (starts_near or ends_near))
}

fn retimed(span: Span, from: FrameRate, to: FrameRate, seconds: Seconds) -> Span {
  require span.end <= seconds * from
  claim result.end <= seconds * to and keeps_times(span, from, result, to)

  frames = seconds * to
  start = min((span.start * to + from / 2) / from, frames - 1)
  Span { start, end: ((span.end * to + from / 2) / from).clamp(start + 1, frames) }
}

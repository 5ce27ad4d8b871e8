// An advertisement, and the changes that a reviewer can make to it. Each change claims what it
// keeps as well as what it does, since a link that was lost would hide a missed condition.
import json { Json }
import ./geometry { Span }
import ./office { FrameRate }
import ./pace { ended_by, in_frames }
import ./timed_box { TimedBox }

pub type Seconds = Int where 1 <= it <= 180

// Showings are lettered from a to z.
pub const most_showings = 26

pub type Ad {
  pub readonly seconds: Seconds,
  pub readonly rate: FrameRate,
  // From back to front, so each box covers those before it.
  pub readonly boxes: List<TimedBox> = [],
}
  claim every box in @boxes { box.span.end <= @seconds * @rate }
  // allow(slow-guard): an advertisement has dozens of boxes at most.
  claim every later in 0..@boxes.size {
    every earlier in 0..later { @boxes[earlier].id != @boxes[later].id }
  }
  // Every link goes from small print to a headline that's there to check it against.
  // allow(slow-guard): as above.
  claim every box in @boxes {
    every id in box.qualifies { box.kind == :small_print and has_headline(@boxes, id) }
  }
  claim every box in @boxes { box.kind == :small_print or not box.takes_turns }
  // Showings are one text.
  // allow(slow-guard): as above.
  claim every box in @boxes {
    every other in @boxes {
      if box.text_id() == other.text_id() { are_one_text(box, other) }
    }
  }
  // allow(slow-guard): as above.
  claim every box in @boxes { showing_count(@boxes, box.text_id()) <= most_showings }

pub Ad is Json

fn has_headline(boxes: [TimedBox], id: Size) -> Bool {
  boxes.any(box => box.text_id() == id and box.kind.is_headline())
}

fn are_one_text(a: TimedBox, b: TimedBox) -> Bool {
  a.kind == b.kind
    and a.text == b.text
    and a.qualifies == b.qualifies
    and a.takes_turns == b.takes_turns
    and (a.id == b.id or not (a.is_chosen and b.is_chosen))
}

fn showing_count(boxes: [TimedBox], text: Size) -> Size {
  boxes.count(box => box.text_id() == text)
}

// Whether one text is a condition of another. Both are known by their text ids.
pub spec fn Ad.has_link(self, condition: Size, headline: Size) -> Bool {
  any box in @boxes { box.text_id() == condition and box.qualifies.has(headline) }
}

pub spec fn has_same_links(a: Ad, b: Ad) -> Bool {
  every condition: Size {
    every headline: Size {
      a.has_link(condition, headline) == b.has_link(condition, headline)
    }
  }
}

pub spec fn has_same_format(a: Ad, b: Ad) -> Bool { a.seconds == b.seconds and a.rate == b.rate }

spec fn differ_only_in_links(a: [TimedBox], b: [TimedBox]) -> Bool {
  a.size == b.size
    and every at, box in a { TimedBox { ..box, qualifies: b[at].qualifies } == b[at] }
}

pub fn Ad.new(seconds: Seconds, rate: FrameRate) -> Ad { Ad { seconds, rate } }

pub fn Ad.frames(self) -> Size { @seconds * @rate }

pub fn Ad.positions(self) -> List<Size> { List<Size>.filled_by(@boxes.size, at => at) }

pub fn Ad.position_of(self, id: Size) -> Size? {
  claim every at, box in @boxes { (result == some(at)) == (box.id == id) }

  @boxes.find_where(box => box.id == id)
}

pub fn Ad.box(self, id: Size) -> TimedBox? { @boxes.first_where(box => box.id == id) }

pub fn Ad.showing_count(self, text: Size) -> Size { showing_count(@boxes, text) }

// Whether the box at this place is its text's "Read it here" showing. A text's only showing is, and
// so is a picture.
pub fn Ad.is_marked(self, at: Size) -> Bool {
  at < @boxes.size and not @boxes.any(other => other.is_marked_before(@boxes[at]))
}

// Ids count up, so a lower one is older.
fn Ad.unused_id(self) -> Size {
  claim every box in @boxes { box.id < result and box.text_id() < result }

  (@boxes.map(box => max(box.id, box.text_id())).max() else 0) + 1
}

// Puts a copy of `box` in front of the others, as a new text with no links, and returns its new id.
pub fn Ad.add(edit self, box: TimedBox) -> Size {
  require box.span.end <= @frames()
  claim @boxes
    == old @boxes
      + [TimedBox { ..box, id: result, qualifies: [], takes_turns: false, showing_of: none }]
  claim has_same_format(self, old self) and has_same_links(self, old self)

  id = @unused_id()
  @boxes.push(TimedBox { ..box, id, qualifies: [], takes_turns: false, showing_of: none })
  id
}

// Puts another showing like this one in front of the others, and returns its id. It's none for a
// picture, or for a text that has all the showings that it can.
pub fn Ad.show_again(edit self, id: Size, span: Span) -> Size? {
  require span.end <= @frames()
  claim has_same_format(self, old self) and has_same_links(self, old self)
  claim (result is not none) == any was in old @boxes {
    was.id == id and was.kind != :picture and (old self).showing_count(was.text_id()) < 26
  }

  claim if result is some(newest) {
    every was in old @boxes {
      was.id < newest
        and if was.id == id {
          @boxes
            == old @boxes + [
              TimedBox {
                ..in_frames(was, span),
                id: newest,
                showing_of: was.text_id(),
                is_chosen: false,
              },
            ]
        }
    }
  } else {
    self == old self
  }

  box = copy @boxes[try @position_of(id)]
  if box.kind == :picture or @showing_count(box.text_id()) >= most_showings { return none }
  newest = @unused_id()
  @boxes.push(TimedBox {
    ..in_frames(box, span),
    id: newest,
    showing_of: box.text_id(),
    is_chosen: false,
  })

  newest
}

// Makes one of several showings a new text, with copies of the links to and from the old one.
pub fn Ad.separate(edit self, id: Size) {
  claim has_same_format(self, old self) and @boxes.size == old @boxes.size
  claim every at, was in old @boxes {
    now = @boxes[at]
    if was.id == id and (old self).showing_count(was.text_id()) > 1 {
      now == TimedBox { ..was, showing_of: now.text_id(), is_chosen: false }
        and every other in old @boxes { other.text_id() < now.text_id() }
    } else {
      now == TimedBox { ..was, qualifies: now.qualifies }
    }
  }

  // Any two boxes are linked just if they were before.
  claim every condition, was in old @boxes {
    every headline, other in old @boxes {
      @boxes[condition].qualifies.has(@boxes[headline].text_id())
        == was.qualifies.has(other.text_id())
    }
  }

  at = @position_of(id) else return
  (text, new_text) = (@boxes[at].text_id(), @unused_id())
  if @showing_count(text) < 2 { return }
  @boxes = @boxes.map(box => {
    if box.id == id {
      TimedBox { ..box, showing_of: new_text, is_chosen: false }
    } else if box.qualifies.has(text) {
      TimedBox { ..box, qualifies: box.qualifies + [new_text] }
    } else {
      box
    }
  })

  prove every box in @boxes { showing_count(@boxes, box.text_id()) <= most_showings } by {
    count_after_separating(old @boxes, @boxes, at, box.text_id())
  }
}

proof fn count_after_separating(before: [TimedBox], after: [TimedBox], at: Size, text: Size) {
  require after.size == before.size and at < after.size
  require every place, box in after { place == at or box.text_id() == before[place].text_id() }
  claim showing_count(after, text) <= showing_count(before, text) + Int(after[at].text_id() == text)
}

// Moves a text's "Read it here" mark to this showing.
pub fn Ad.mark(edit self, id: Size) {
  claim has_same_format(self, old self) and @boxes.size == old @boxes.size
  claim every at, was in old @boxes {
    is_sibling = any box in old @boxes { box.id == id and box.text_id() == was.text_id() }
    @boxes[at]
      == TimedBox { ..was, is_chosen: if is_sibling { was.id == id } else { was.is_chosen } }
  }

  claim every at, box in @boxes {
    if box.id == id { @is_marked(at) }
  }

  text = @boxes[@position_of(id) else return].text_id()
  @boxes = @boxes.map(box => {
    if box.text_id() == text { TimedBox { ..box, is_chosen: box.id == id } } else { box }
  })
}

// Ticks or unticks all of a text's showings, if it's small print.
pub fn Ad.set_takes_turns(edit self, text: Size, takes_turns: Bool) {
  claim has_same_format(self, old self) and @boxes.size == old @boxes.size
  claim every at, was in old @boxes {
    is_card = was.text_id() == text and was.kind == :small_print
    @boxes[at] == if is_card { TimedBox { ..was, takes_turns } } else { was }
  }

  for edit box in @boxes {
    if box.text_id() == text and box.kind == :small_print { box.takes_turns = takes_turns }
  }
}

// Changes the wording of all a text's showings, and leaves their areas as they are.
pub fn Ad.reword(edit self, text: Size, wording: Str) {
  claim has_same_format(self, old self) and @boxes.size == old @boxes.size
  claim every at, was in old @boxes {
    @boxes[at] == if was.text_id() == text { TimedBox { ..was, text: wording } } else { was }
  }

  @boxes = @boxes.map(box => {
    if box.text_id() == text { TimedBox { ..box, text: wording } } else { box }
  })
}

// Gives this one's frames, place and sizes to the box that has its id, if there is one.
pub fn Ad.update(edit self, box: TimedBox) {
  require box.span.end <= @frames()
  claim @boxes.size == old @boxes.size
  claim every at, was in old @boxes {
    @boxes[at]
      == if was.id == box.id {
        TimedBox {
          ..was,
          span: box.span,
          area: box.area,
          size: box.size,
          end_size: box.end_size,
          uncut_length: box.uncut_length,
        }
      } else {
        was
      }
  }

  claim has_same_format(self, old self) and has_same_links(self, old self)

  at = @position_of(box.id) else return
  TimedBox { span, area, size, end_size, uncut_length, .. } = box
  @boxes[at] = TimedBox { ..copy @boxes[at], span, area, size, end_size, uncut_length }
}

pub fn Ad.remove(edit self, id: Size) {
  claim has_same_format(self, old self)
  claim if (old self).position_of(id) is some(at) {
    differ_only_in_links(@boxes, (old @boxes).without(at))
  } else {
    self == old self
  }

  // A link goes only with the last showing of one of its two texts.
  claim every condition: Size {
    every headline: Size {
      @has_link(condition, headline)
        == ((old self).has_link(condition, headline)
          and (any box in @boxes { box.text_id() == condition })
          and any box in @boxes { box.text_id() == headline })
    }
  }

  at = @position_of(id) else return
  text = @boxes[at].text_id()
  var rest = copy @boxes
  rest.remove(at)
  prove every place, box in @boxes { place == at or rest.has(box) }
  prove every headline: Size {
    if has_headline(@boxes, headline) and headline != text { has_headline(rest, headline) }
  }

  if rest.any(box => box.text_id() == text) {
    @boxes = rest
  } else {
    @boxes = rest.map(box => TimedBox { ..box, qualifies: box.qualifies.filter(it => it != text) })
    prove every place, box in rest {
      @boxes[place].text_id() == box.text_id() and @boxes[place].kind == box.kind
    }

    prove every headline: Size {
      if has_headline(rest, headline) { has_headline(@boxes, headline) }
    }
  }
}

// Makes a text the condition of just these headlines. Ids that aren't a headline's are left out.
pub fn Ad.link(edit self, condition: Size, headlines: [Size]) {
  claim has_same_format(self, old self) and differ_only_in_links(@boxes, old @boxes)
  claim every at, was in old @boxes {
    if was.text_id() == condition and was.kind == :small_print {
      every id: Size {
        @boxes[at].qualifies.has(id)
          == (headlines.has(id)
            and any box in old @boxes { box.text_id() == id and box.kind is :claim | :price })
      }
    } else {
      @boxes[at] == was
    }
  }

  qualifies = headlines.filter(id => has_headline(@boxes, id))
  @boxes = @boxes.map(box => {
    is_condition = box.text_id() == condition and box.kind == :small_print
    if is_condition { TimedBox { ..box, qualifies } } else { box }
  })
}

// Moves a box to another place in the order from back to front.
pub fn Ad.restack(edit self, id: Size, to: Size) {
  claim has_same_format(self, old self) and has_same_links(self, old self)
  claim @boxes.size == old @boxes.size
  claim if (old self).position_of(id) is some(at) {
    place = min(to, @boxes.size - 1)
    @boxes[place] == old @boxes[at] and @boxes.without(place) == (old @boxes).without(at)
  } else {
    self == old self
  }

  at = @position_of(id) else return
  box = @boxes.remove(at)
  @boxes.insert(min(to, @boxes.size), box)
}

// A video's length cuts nothing, so this returns false and changes nothing if a box would run past
// it.
pub fn Ad.take_video_length(edit self, seconds: Seconds) -> Bool {
  claim result == every box in old @boxes { box.span.end <= seconds * @rate }
  claim @seconds == if result { seconds } else { old @seconds }
  claim @boxes == old @boxes and @rate == old @rate

  if @boxes.any(box => box.span.end > seconds * @rate) { return false }
  @seconds = seconds
  true
}

pub spec fn starts_before(boxes: [TimedBox], text: Size, frame: Int) -> Bool {
  any box in boxes { box.text_id() == text and box.span.start < frame }
}

spec fn shows(boxes: [TimedBox], id: Size, frame: Int) -> Bool {
  any box in boxes { box.id == id and box.span.has(frame) }
}

// Ending here would take a link away from a headline that stays, and nothing would then flag it.
pub spec fn would_lose_a_condition(boxes: [TimedBox], end: Int) -> Bool {
  any box in boxes {
    not starts_before(boxes, box.text_id(), end)
      and any id in box.qualifies { starts_before(boxes, id, end) }
  }
}

// The advertisement at this length, without whatever is past its new end. cutting.stet refuses the
// lengths that this can't take.
pub fn Ad.ended_at(self, seconds: Seconds) -> Ad {
  spec frames = seconds * @rate
  spec left = @boxes.filter(box => box.span.start < frames)

  proved require not would_lose_a_condition(@boxes, frames)

  claim result.seconds == seconds and result.rate == @rate
  claim result.boxes.size == left.size and every at, was in left {
    result.boxes[at] == TimedBox { ..ended_by(was, frames), qualifies: result.boxes[at].qualifies }
  }

  claim if seconds >= @seconds { result.boxes == @boxes }
  claim every id: Size {
    every frame in 0..frames { shows(result.boxes, id, frame) == shows(@boxes, id, frame) }
  }

  // A headline that's still there has just the conditions that it had.
  claim every condition: Size {
    every headline: Size {
      result.has_link(condition, headline)
        == (@has_link(condition, headline)
          and any box in result.boxes { box.text_id() == headline })
    }
  }

  end = seconds * @rate
  kept = @boxes.filter(box => box.span.start < end)
  boxes = kept.map(box => {
    TimedBox { ..ended_by(box, end), qualifies: box.qualifies.filter(id => has_headline(kept, id)) }
  })

  prove every at, was in kept {
    boxes[at].text_id() == was.text_id() and boxes[at].kind == was.kind
  }

  prove every id: Size { has_headline(boxes, id) == has_headline(kept, id) }
  prove every id: Size {
    starts_before(@boxes, id, end) == any box in kept { box.text_id() == id }
  }

  prove every id: Size {
    starts_before(@boxes, id, end) == any box in boxes { box.text_id() == id }
  }

  prove every at, was in kept {
    every id: Size {
      boxes[at].qualifies.has(id) == (was.qualifies.has(id) and starts_before(@boxes, id, end))
    }
  }

  prove every box in boxes { showing_count(boxes, box.text_id()) <= most_showings } by {
    count_of_same_texts(kept, boxes, box.text_id())
    count_after_cutting(@boxes, end, box.text_id())
  }

  prove if seconds >= @seconds { boxes == @boxes } by {
    if seconds >= @seconds {
      filter_all(@boxes, box => box.span.start < end)
      prove every box in kept {
        box.qualifies.filter(id => has_headline(kept, id)) == box.qualifies
      } by {
        filter_all(box.qualifies, id => has_headline(kept, id))
      }
    }
  }

  Ad { seconds, rate: @rate, boxes }
}

proof fn count_of_same_texts(a: [TimedBox], b: [TimedBox], text: Size) {
  require a.size == b.size and every at, box in a { box.text_id() == b[at].text_id() }
  claim showing_count(a, text) == showing_count(b, text)
}

proof fn count_after_cutting(boxes: [TimedBox], end: Size, text: Size) {
  claim showing_count(boxes.filter(box => box.span.start < end), text) <= showing_count(boxes, text)
}

// Each box keeps its times, to the nearest frame.
pub fn Ad.set_rate(edit self, rate: FrameRate) {
  claim @rate == rate and @seconds == old @seconds and @boxes.size == old @boxes.size
  claim has_same_links(self, old self)
  claim every at, was in old @boxes {
    @boxes[at] == in_frames(was, @boxes[at].span)
      and keeps_times(was.span, old @rate, @boxes[at].span, rate)
  }

  @boxes = @boxes.map(box => in_frames(box, retimed(box.span, @rate, rate, @seconds)))
  @rate = rate
}

// Each end is within half a new frame of its old time. The exception is a box that would then have
// no frames, which gets one that's beside those times.
spec fn keeps_times(was: Span, from: Int, now: Span, to: Int) -> Bool {
  starts_near = 2 * (now.start * from - was.start * to).abs() <= from
  ends_near = 2 * (now.end * from - was.end * to).abs() <= from
  (starts_near and ends_near) or (now.length() == 1 and (starts_near or ends_near))
}

fn retimed(span: Span, from: FrameRate, to: FrameRate, seconds: Seconds) -> Span {
  require span.end <= seconds * from
  claim result.end <= seconds * to and keeps_times(span, from, result, to)

  frames = seconds * to
  start = min((span.start * to + from / 2) / from, frames - 1)
  Span { start, end: ((span.end * to + from / 2) / from).clamp(start + 1, frames) }
}

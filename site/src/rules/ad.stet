// An advertisement, and the changes that a reviewer can make to its boxes. Each change claims what
// it keeps as well as what it does, since a link that was lost would hide a missed condition.
import json { Json }
import ./geometry { Span }
import ./office { FrameRate }
import ./pace { ended_by, in_frames }
import ./timed_box { TimedBox }

part ad_timing, proofs/ad

pub type Seconds = Int where 1 <= it <= 180

// Showings are lettered from a to z.
pub const most_showings = 26

pub type Ad {
  pub readonly seconds: Seconds,
  pub readonly rate: FrameRate,
  // From back to front, so each box covers those before it.
  pub readonly boxes: List<TimedBox> = [],
}
  claim every box in @boxes { box.span.end <= @seconds * @rate }
  // allow(slow-guard): an advertisement has dozens of boxes at most.
  claim every later in 0..@boxes.size {
    every earlier in 0..later { @boxes[earlier].id != @boxes[later].id }
  }
  // Every link goes from small print to a headline that's there to check it against.
  // allow(slow-guard): as above.
  claim every box in @boxes {
    every id in box.qualifies { box.kind == :small_print and has_headline(@boxes, id) }
  }
  claim every box in @boxes { box.kind == :small_print or not box.takes_turns }
  // Showings are one text.
  // allow(slow-guard): as above.
  claim every box in @boxes {
    every other in @boxes {
      if box.text_id() == other.text_id() { are_one_text(box, other) }
    }
  }
  // allow(slow-guard): as above.
  claim every box in @boxes { showing_count(@boxes, box.text_id()) <= most_showings }

pub Ad is Json

fn has_headline(boxes: [TimedBox], id: Size) -> Bool {
  boxes.any(box => box.text_id() == id and box.kind.is_headline())
}

fn are_one_text(a: TimedBox, b: TimedBox) -> Bool {
  a.kind == b.kind
    and a.text == b.text
    and a.qualifies == b.qualifies
    and a.takes_turns == b.takes_turns
    and (a.id == b.id or not (a.is_chosen and b.is_chosen))
}

fn showing_count(boxes: [TimedBox], text: Size) -> Size {
  boxes.count(box => box.text_id() == text)
}

// Whether one text is a condition of another. Both are known by their text ids.
pub spec fn Ad.has_link(self, condition: Size, headline: Size) -> Bool {
  any box in @boxes { box.text_id() == condition and box.qualifies.has(headline) }
}

pub spec fn has_same_links(a: Ad, b: Ad) -> Bool {
  every condition: Size {
    every headline: Size {
      a.has_link(condition, headline) == b.has_link(condition, headline)
    }
  }
}

pub spec fn has_same_format(a: Ad, b: Ad) -> Bool { a.seconds == b.seconds and a.rate == b.rate }

spec fn differ_only_in_links(a: [TimedBox], b: [TimedBox]) -> Bool {
  a.size == b.size
    and every at, box in a { TimedBox { ..box, qualifies: b[at].qualifies } == b[at] }
}

pub fn Ad.new(seconds: Seconds, rate: FrameRate) -> Ad { Ad { seconds, rate } }

pub fn Ad.frames(self) -> Size { @seconds * @rate }

pub fn Ad.positions(self) -> List<Size> { List<Size>.filled_by(@boxes.size, at => at) }

pub fn Ad.position_of(self, id: Size) -> Size? {
  claim every at, box in @boxes { (result == some(at)) == (box.id == id) }

  @boxes.find_where(box => box.id == id)
}

pub fn Ad.box(self, id: Size) -> TimedBox? { @boxes.first_where(box => box.id == id) }

pub fn Ad.showing_count(self, text: Size) -> Size { showing_count(@boxes, text) }

// Whether the box at this place is its text's "Read it here" showing. A text's only showing is, and
// so is a picture.
pub fn Ad.is_marked(self, at: Size) -> Bool {
  at < @boxes.size and not @boxes.any(other => other.is_marked_before(@boxes[at]))
}

// Ids count up, so a lower one is older.
fn Ad.unused_id(self) -> Size {
  claim every box in @boxes { box.id < result and box.text_id() < result }

  (@boxes.map(box => max(box.id, box.text_id())).max() else 0) + 1
}

// Puts a copy of `box` in front of the others, as a new text with no links, and returns its new id.
pub fn Ad.add(edit self, box: TimedBox) -> Size {
  require box.span.end <= @frames()
  claim @boxes
    == old @boxes
      + [TimedBox { ..box, id: result, qualifies: [], takes_turns: false, showing_of: none }]
  claim has_same_format(self, old self) and has_same_links(self, old self)

  id = @unused_id()
  @boxes.push(TimedBox { ..box, id, qualifies: [], takes_turns: false, showing_of: none })
  id
}

// Puts another showing like this one in front of the others, and returns its id. It's none for a
// picture, or for a text that has all the showings that it can.
pub fn Ad.show_again(edit self, id: Size, span: Span) -> Size? {
  require span.end <= @frames()
  claim has_same_format(self, old self) and has_same_links(self, old self)
  claim (result is not none) == any was in old @boxes {
    was.id == id and was.kind != :picture and (old self).showing_count(was.text_id()) < 26
  }

  claim if result is some(newest) {
    every was in old @boxes {
      was.id < newest
        and if was.id == id {
          @boxes
            == old @boxes + [
              TimedBox {
                ..in_frames(was, span),
                id: newest,
                showing_of: was.text_id(),
                is_chosen: false,
              },
            ]
        }
    }
  } else {
    self == old self
  }

  box = copy @boxes[try @position_of(id)]
  if box.kind == :picture or @showing_count(box.text_id()) >= most_showings { return none }
  newest = @unused_id()
  @boxes.push(TimedBox {
    ..in_frames(box, span),
    id: newest,
    showing_of: box.text_id(),
    is_chosen: false,
  })

  newest
}

// Makes one of several showings a new text, with copies of the links to and from the old one.
pub fn Ad.separate(edit self, id: Size) {
  claim has_same_format(self, old self) and @boxes.size == old @boxes.size
  claim every at, was in old @boxes {
    now = @boxes[at]
    if was.id == id and (old self).showing_count(was.text_id()) > 1 {
      now == TimedBox { ..was, showing_of: now.text_id(), is_chosen: false }
        and every other in old @boxes { other.text_id() < now.text_id() }
    } else {
      now == TimedBox { ..was, qualifies: now.qualifies }
    }
  }

  // Any two boxes are linked just if they were before.
  claim every condition, was in old @boxes {
    every headline, other in old @boxes {
      @boxes[condition].qualifies.has(@boxes[headline].text_id())
        == was.qualifies.has(other.text_id())
    }
  }

  at = @position_of(id) else return
  (text, new_text) = (@boxes[at].text_id(), @unused_id())
  if @showing_count(text) < 2 { return }
  @boxes = @boxes.map(box => {
    if box.id == id {
      TimedBox { ..box, showing_of: new_text, is_chosen: false }
    } else if box.qualifies.has(text) {
      TimedBox { ..box, qualifies: box.qualifies + [new_text] }
    } else {
      box
    }
  })

  proof separating_keeps_the_limit(old @boxes, @boxes, at)
}

// Moves a text's "Read it here" mark to this showing.
pub fn Ad.mark(edit self, id: Size) {
  claim has_same_format(self, old self) and @boxes.size == old @boxes.size
  claim every at, was in old @boxes {
    is_sibling = any box in old @boxes { box.id == id and box.text_id() == was.text_id() }
    @boxes[at]
      == TimedBox { ..was, is_chosen: if is_sibling { was.id == id } else { was.is_chosen } }
  }

  claim every at, box in @boxes {
    if box.id == id { @is_marked(at) }
  }

  text = @boxes[@position_of(id) else return].text_id()
  @boxes = @boxes.map(box => {
    if box.text_id() == text { TimedBox { ..box, is_chosen: box.id == id } } else { box }
  })
}

// Ticks or unticks all of a text's showings, if it's small print.
pub fn Ad.set_takes_turns(edit self, text: Size, takes_turns: Bool) {
  claim has_same_format(self, old self) and @boxes.size == old @boxes.size
  claim every at, was in old @boxes {
    is_card = was.text_id() == text and was.kind == :small_print
    @boxes[at] == if is_card { TimedBox { ..was, takes_turns } } else { was }
  }

  for edit box in @boxes {
    if box.text_id() == text and box.kind == :small_print { box.takes_turns = takes_turns }
  }
}

// Changes the wording of all a text's showings, and leaves their areas as they are.
pub fn Ad.reword(edit self, text: Size, wording: Str) {
  claim has_same_format(self, old self) and @boxes.size == old @boxes.size
  claim every at, was in old @boxes {
    @boxes[at] == if was.text_id() == text { TimedBox { ..was, text: wording } } else { was }
  }

  @boxes = @boxes.map(box => {
    if box.text_id() == text { TimedBox { ..box, text: wording } } else { box }
  })
}

// Gives this one's frames, place and sizes to the box that has its id, if there is one.
pub fn Ad.update(edit self, box: TimedBox) {
  require box.span.end <= @frames()
  claim @boxes.size == old @boxes.size
  claim every at, was in old @boxes {
    @boxes[at]
      == if was.id == box.id {
        TimedBox {
          ..was,
          span: box.span,
          area: box.area,
          size: box.size,
          end_size: box.end_size,
          uncut_length: box.uncut_length,
        }
      } else {
        was
      }
  }

  claim has_same_format(self, old self) and has_same_links(self, old self)

  at = @position_of(box.id) else return
  TimedBox { span, area, size, end_size, uncut_length, .. } = box
  @boxes[at] = TimedBox { ..copy @boxes[at], span, area, size, end_size, uncut_length }
}

pub fn Ad.remove(edit self, id: Size) {
  claim has_same_format(self, old self)
  claim if (old self).position_of(id) is some(at) {
    differ_only_in_links(@boxes, (old @boxes).without(at))
  } else {
    self == old self
  }

  // A link goes only with the last showing of one of its two texts.
  claim every condition: Size {
    every headline: Size {
      @has_link(condition, headline)
        == ((old self).has_link(condition, headline)
          and (any box in @boxes { box.text_id() == condition })
          and any box in @boxes { box.text_id() == headline })
    }
  }

  at = @position_of(id) else return
  text = @boxes[at].text_id()
  var rest = copy @boxes
  rest.remove(at)
  proof removing_keeps_the_rest(@boxes, rest, at)
  if rest.any(box => box.text_id() == text) {
    @boxes = rest
  } else {
    @boxes = rest.map(box => TimedBox { ..box, qualifies: box.qualifies.filter(it => it != text) })
    proof same_texts_keep_headlines_and_counts(rest, @boxes)
  }
}

// Makes a text the condition of just these headlines. Ids that aren't a headline's are left out.
pub fn Ad.link(edit self, condition: Size, headlines: [Size]) {
  claim has_same_format(self, old self) and differ_only_in_links(@boxes, old @boxes)
  claim every at, was in old @boxes {
    if was.text_id() == condition and was.kind == :small_print {
      every id: Size {
        @boxes[at].qualifies.has(id)
          == (headlines.has(id)
            and any box in old @boxes { box.text_id() == id and box.kind is :claim | :price })
      }
    } else {
      @boxes[at] == was
    }
  }

  qualifies = headlines.filter(id => has_headline(@boxes, id))
  @boxes = @boxes.map(box => {
    is_condition = box.text_id() == condition and box.kind == :small_print
    if is_condition { TimedBox { ..box, qualifies } } else { box }
  })
}

// Moves a box to another place in the order from back to front.
pub fn Ad.restack(edit self, id: Size, to: Size) {
  claim has_same_format(self, old self) and has_same_links(self, old self)
  claim @boxes.size == old @boxes.size
  claim if (old self).position_of(id) is some(at) {
    place = min(to, @boxes.size - 1)
    @boxes[place] == old @boxes[at] and @boxes.without(place) == (old @boxes).without(at)
  } else {
    self == old self
  }

  at = @position_of(id) else return
  box = @boxes.remove(at)
  @boxes.insert(min(to, @boxes.size), box)
}

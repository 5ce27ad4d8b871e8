// From what a cut keeps of each box to what's legible, which also depends on the boxes in front.
part of cutting

proof fn a_showing_stays_as_legible(
  ad: Ad,
  seconds: Seconds,
  office: Office,
  was_at: Size,
  at: Size,
  frame: Size,
) {
  spec after = after_cut(ad, seconds)

  require was_at < ad.boxes.size, at < after.boxes.size, after.boxes[at].id == ad.boxes[was_at].id
  require frame < after.frames(), is_typeset(ad), is_typeset(after)

  claim is_legible(after, office, at, frame) == is_legible(ad, office, was_at, frame)

  if after == ad { return }
  end = seconds * ad.rate
  left = ad.boxes.filter(box => box.span.start < end)
  prove left.size == after.boxes.size
  prove every place, was in left { looks_the_same(after.boxes[place], was, frame) } by {
    shortened_looks_the_same(after.boxes[place], was, end, frame)
  }

  // The boxes in front of it are those that were, apart from some that weren't on screen yet.
  prove left[at] == ad.boxes[was_at]
  keeps_its_order(ad.boxes, end, was_at)
  place = ad.boxes[..was_at].filter(box => box.span.start < end).size
  prove after.boxes[place].id == after.boxes[at].id
  prove place == at
  prove every front in at + 1..left.size {
    any other in was_at + 1..ad.boxes.size { ad.boxes[other] == left[front] }
  }

  prove every other in was_at + 1..ad.boxes.size {
    if ad.boxes[other].span.has(frame) {
      any front in at + 1..left.size { ad.boxes[other] == left[front] }
    }
  }
}

spec fn looks_the_same(now: TimedBox, was: TimedBox, frame: Size) -> Bool {
  now.id == was.id
    and now.kind == was.kind
    and now.word_count() == was.word_count()
    and area_taken(now) == area_taken(was)
    and now.span.has(frame) == was.span.has(frame)
    and if was.span.has(frame) { now.size_at(frame) == was.size_at(frame) }
}

proof fn shortened_looks_the_same(now: TimedBox, was: TimedBox, end: Size, frame: Size) {
  require was.span.start < end, frame < end
  require now == TimedBox { ..ended_by(was, end), qualifies: now.qualifies }
  claim looks_the_same(now, was, frame)
}

proof fn keeps_its_order(boxes: [TimedBox], end: Size, at: Size) {
  require at < boxes.size, boxes[at].span.start < end

  spec left = boxes.filter(box => box.span.start < end)
  spec place = boxes[..at].filter(box => box.span.start < end).size
  claim place < left.size and left[place] == boxes[at]
  claim left[place + 1..] == boxes[at + 1..].filter(box => box.span.start < end)
}

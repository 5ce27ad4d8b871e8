// That the changes which rebuild the list of boxes keep its headlines, its links and its limit on
// showings.
part of ad

spec fn have_the_same_texts(a: [TimedBox], b: [TimedBox]) -> Bool {
  a.size == b.size
    and every at, box in a { box.text_id() == b[at].text_id() and box.kind == b[at].kind }
}

proof fn same_texts_keep_headlines_and_counts(a: [TimedBox], b: [TimedBox]) {
  require have_the_same_texts(a, b)
  claim every id: Size { has_headline(a, id) == has_headline(b, id) }
  claim every text: Size { showing_count(a, text) == showing_count(b, text) }
}

proof fn separating_keeps_the_limit(before: [TimedBox], after: [TimedBox], at: Size) {
  require after.size == before.size and at < after.size
  require every place, box in after { place == at or box.text_id() == before[place].text_id() }
  require every box in before {
    box.text_id() != after[at].text_id() and showing_count(before, box.text_id()) <= most_showings
  }

  claim every box in after { showing_count(after, box.text_id()) <= most_showings }
}

proof fn removing_keeps_the_rest(boxes: [TimedBox], rest: [TimedBox], at: Size) {
  require at < boxes.size, rest == boxes.without(at)
  claim every place, box in boxes { place == at or rest.has(box) }
  claim every id: Size {
    if has_headline(boxes, id) and id != boxes[at].text_id() { has_headline(rest, id) }
  }

  claim every text: Size { showing_count(rest, text) <= showing_count(boxes, text) }
}

proof fn ending_keeps_texts_and_links(ad: Ad, end: Size) {
  spec kept = ad.boxes.filter(box => box.span.start < end)
  spec boxes = boxes_before(ad.boxes, end)

  claim have_the_same_texts(kept, boxes)
  claim every id: Size { has_headline(boxes, id) == has_headline(kept, id) }
  claim every id: Size {
    starts_before(ad.boxes, id, end) == any box in kept { box.text_id() == id }
  }

  claim every id: Size {
    starts_before(ad.boxes, id, end) == any box in boxes { box.text_id() == id }
  }

  claim every at, was in kept {
    every id: Size {
      boxes[at].qualifies.has(id) == (was.qualifies.has(id) and starts_before(ad.boxes, id, end))
    }
  }

  claim every box in boxes { showing_count(boxes, box.text_id()) <= most_showings }

  same_texts_keep_headlines_and_counts(kept, boxes)
  prove every box in boxes { showing_count(boxes, box.text_id()) <= most_showings } by {
    count_after_cutting(ad.boxes, end, box.text_id())
  }
}

proof fn count_after_cutting(boxes: [TimedBox], end: Size, text: Size) {
  claim showing_count(boxes.filter(box => box.span.start < end), text) <= showing_count(boxes, text)
}

proof fn ending_later_changes_no_box(ad: Ad, end: Size) {
  claim if end >= ad.frames() { boxes_before(ad.boxes, end) == ad.boxes }
}

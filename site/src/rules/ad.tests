import ./geometry { Area }
import ./timed_box { Kind }

// A box with large letters, in a strip of the picture that boxes in other rows don't touch.
pub fn strip(kind: Kind, text: Str, start: Size, end: Size, row: Size = 0) -> TimedBox {
  area = Area { x: 0, y: row * 100, width: 1920, height: 100 }
  TimedBox { id: 0, kind, text, span: Span { start, end }, area, size: 60 }
}

// Ten seconds at 25 frames a second. The boxes get the ids 1, 2, 3 and so on, and keep their links.
pub fn ad_of(boxes: [TimedBox]) -> Ad {
  var ad = Ad(10, 25)
  for box in boxes { _ = ad.add(box) }
  for at, box in boxes { ad.link(at + 1, box.qualifies) }
  ad
}

fn offer() -> Ad {
  ad_of([
    strip(:claim, "Free", 0, 50),
    strip(:price, "£5", 25, 100),
    TimedBox { ..strip(:small_print, "Terms", 1, 2), qualifies: [1, 2] },
  ])
}

test "removing a headline removes the links to it, and no others" {
  var ad = offer()
  ad.remove(1)
  expect ad.boxes.map(box => (box.id, box.qualifies)) == [(2, []), (3, [2])]
}

test "only small print can be linked, and only to a headline" {
  var ad = offer()
  ad.link(1, [2])
  ad.link(3, [3, 2, 9])
  expect ad.boxes.map(box => box.qualifies) == [[], [], [2]]
}

test "a box is restacked in either direction" {
  var ad = offer()
  ad.restack(1, 2)
  expect ad.boxes.map(box => box.id) == [2, 3, 1]
  ad.restack(3, 0)
  expect ad.boxes.map(box => box.id) == [3, 2, 1]
}

test "an advertisement can be cut to its last box, and no shorter" {
  var ad = offer()
  expect not ad.set_seconds(3) and ad.seconds == 10
  expect ad.set_seconds(4) and ad.frames() == 100
}

test "a new frame rate keeps each box's times, and at least one frame" {
  var ad = offer()
  ad.set_rate(10)
  expect ad.boxes.map(box => (box.span.start, box.span.end)) == [(0, 20), (10, 40), (0, 1)]
}

test "a saved advertisement is read back, unless it's broken" {
  saved = json.encode(offer())
  expect json.try_decode<Ad>(saved) == offer()
  for (good, bad) in [("[1,2]", "[1,7]"), (`"id":3`, `"id":2`), (`"end":100`, `"end":251`)] {
    expect json.try_decode<Ad>(saved.replace(good, bad)) is none
  }
}

test "a new frame rate keeps every link" {
  var ad = offer()
  ad.set_rate(each(1, 24, 60))
  expect ad.boxes.map(box => box.qualifies) == [[], [], [1, 2]]
}

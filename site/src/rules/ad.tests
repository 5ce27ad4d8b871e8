import ./geometry { Area }
import ./timed_box { Kind }

// A box with large letters, in a strip of the picture that boxes in other rows don't touch.
pub fn strip(kind: Kind, text: Str, start: Size, end: Size, row: Size = 0) -> TimedBox {
  area = Area { x: 0, y: row * 100, width: 1920, height: 100 }
  TimedBox { id: 0, kind, text, span: Span { start, end }, area, size: 60 }
}

// Ten seconds at 25 frames a second. The boxes get the ids 1, 2, 3 and so on, and keep their links
// and ticks.
pub fn ad_of(boxes: [TimedBox]) -> Ad {
  var ad = Ad(10, 25)
  for box in boxes { _ = ad.add(box) }
  for at, box in boxes {
    ad.link(at + 1, box.qualifies)
    ad.set_takes_turns(at + 1, box.takes_turns)
  }

  ad
}

// Shows a box again in these frames, and returns the new showing.
pub fn again(edit ad: Ad, id: Size, start: Size, end: Size) -> TimedBox {
  newest = ad.show_again(id, Span { start, end }) else panic("it can't be shown again")
  ad.box(newest) else panic("it was just added")
}

fn offer() -> Ad {
  ad_of([
    strip(:claim, "Free", 0, 50),
    strip(:price, "£5", 25, 100),
    TimedBox { ..strip(:small_print, "Terms", 1, 2), qualifies: [1, 2] },
  ])
}

test "removing a headline removes the links to it, and no others" {
  var ad = offer()
  ad.remove(1)
  expect ad.boxes.map(box => (box.id, box.qualifies)) == [(2, []), (3, [2])]
}

test "only small print can be linked, and only to a headline" {
  var ad = offer()
  ad.link(1, [2])
  ad.link(3, [3, 2, 9])
  expect ad.boxes.map(box => box.qualifies) == [[], [], [2]]
}

test "a box is restacked in either direction" {
  var ad = offer()
  ad.restack(1, 2)
  expect ad.boxes.map(box => box.id) == [2, 3, 1]
  ad.restack(3, 0)
  expect ad.boxes.map(box => box.id) == [3, 2, 1]
}

test "a video's length is taken only if every box ends within it" {
  var ad = offer()
  expect not ad.take_video_length(3) and ad.seconds == 10
  expect ad.take_video_length(4) and ad.frames() == 100
}

test "a new frame rate keeps each box's times, and at least one frame" {
  var ad = offer()
  ad.set_rate(10)
  expect ad.boxes.map(box => (box.span.start, box.span.end)) == [(0, 20), (10, 40), (0, 1)]
}

test "a saved advertisement is read back, unless it's broken" {
  saved = json.encode(offer())
  expect json.try_decode<Ad>(saved) == offer()
  for (good, bad) in [("[1,2]", "[1,7]"), (`"id":3`, `"id":2`), (`"end":100`, `"end":251`)] {
    expect json.try_decode<Ad>(saved.replace(good, bad)) is none
  }
}

test "a new frame rate keeps every link" {
  var ad = offer()
  ad.set_rate(each(1, 24, 60))
  expect ad.boxes.map(box => box.qualifies) == [[], [], [1, 2]]
}

// The price is also in boxes 4 and 6, and the terms in box 5.
pub fn repeated_offer() -> Ad {
  var ad = offer()
  for id in [Size(2), 3, 4] { _ = again(edit ad, id, 200, 250) }
  ad
}

pub fn links_of(ad: Ad) -> List<(Size, List<Size>)> {
  ad.boxes.map(box => (box.text_id(), box.qualifies))
}

pub fn marked_ids(ad: Ad) -> List<Size> {
  ad.positions().filter(at => ad.is_marked(at)).map(at => ad.boxes[at].id)
}

test "showings share their links, which last until the last showing goes" {
  var ad = repeated_offer()
  ad.link(3, [2])
  for id in [Size(2), 3, 4] { ad.remove(id) }
  expect links_of(ad) == [(1, []), (3, [2]), (2, [])]
  ad.remove(6)
  expect links_of(ad) == [(1, []), (3, [])]
}

test "a showing that's made separate gets copies of the links to and from it" {
  var ad = repeated_offer()
  ad.separate(2)
  ad.separate(5)
  expect links_of(ad) == [(1, []), (7, []), (3, [1, 2, 7]), (2, []), (8, [1, 2, 7]), (2, [])]
  expect ad.add(strip(:claim, "New", 0, 1)) == 9
}

test "the original has the mark until another is marked, and then the oldest takes it back" {
  var ad = repeated_offer()
  ad.restack(2, 9)
  expect marked_ids(ad) == [1, 3, 2]
  for id in [Size(4), 6] { ad.mark(id) }
  expect marked_ids(ad) == [1, 3, 6]
  _ = again(edit ad, 6, 0, 1)
  expect marked_ids(ad) == [1, 3, 6]
  ad.remove(2)
  ad.separate(6)
  expect marked_ids(ad) == [1, 3, 4, 6]
}

test "a text has up to 26 showings, and a picture isn't shown again" {
  var ad = ad_of([strip(:claim, "Free", 0, 9), strip(:picture, "Logo", 0, 9)])
  for _ in 0..25 { _ = again(edit ad, 1, 0, 9) }
  for id in [Size(1), 2] { expect ad.show_again(id, Span { start: 0, end: 9 }) is none }
  one_more = json.encode(ad).replace(
    `"id":2,"kind":"picture","text":"Logo"`,
    `"id":2,"showing_of":1,"kind":"claim","text":"Free"`,
  )
  expect json.try_decode<Ad>(one_more) is none
  expect json.try_decode<Ad>(one_more.replace(`"id":2,"showing_of":1`, `"id":2`)) is not none
}

test "saved showings are read back, unless they disagree" {
  var ad = repeated_offer()
  ad.mark(4)
  saved = json.encode(ad)
  expect json.try_decode<Ad>(saved) == ad
  for (good, bad) in [
    (`"id":5,"kind":"small_print","text":"Terms"`, `"id":5,"kind":"small_print","text":"Other"`),
    (`"id":4,"kind":"price"`, `"id":4,"kind":"claim"`),
    (`[1,2],"takes_turns":false,"showing_of"`, `[1],"takes_turns":false,"showing_of"`),
    (`"is_chosen":false`, `"is_chosen":true`),
    (`[1,2],"takes_turns":false,"showing_of"`, `[1,2],"takes_turns":true,"showing_of"`),
    (`"takes_turns":false`, `"takes_turns":true`),
  ] {
    expect json.try_decode<Ad>(saved.replace(good, bad)) is none
  }
}

test "a tick is for all the showings of some small print, and one that's made separate keeps it" {
  var ad = repeated_offer()
  for text in [Size(2), 3] { ad.set_takes_turns(text, true) }
  ad.separate(5)
  expect ad.boxes.filter(box => box.takes_turns).map(box => box.id) == [3, 5]
}

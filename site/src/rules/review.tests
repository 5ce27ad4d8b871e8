import random
import ./ad { ad_of, again, strip }
import ./geometry { Area, Span, spans_of }
import ./office { FrameRate }
import ./timed_box { Kind, TimedBox }

// A word takes five frames at 25 frames a second, and noticing a text takes no time.
pub const brisk = Office { words_a_minute: 300, notice_ms: 0 }

pub fn review_of(boxes: [TimedBox]) -> Review { Review(ad_of(boxes), brisk) }

// Small print of four words, in the second row, that qualifies the first box.
pub fn terms(start: Size, end: Size) -> TimedBox {
  TimedBox { ..strip(:small_print, "Subject to our terms", start, end, row: 1), qualifies: [1] }
}

pub type Few = Int where 0 <= it <= 6

pub data Sketch {
  kind: Kind,
  words: Few,
  start: Few,
  length: Few,
  row: Few,
  shrinks: Bool,
  link: Few,
  // The place of an earlier sketch that this is another showing of, if it can be.
  repeats: Few? = none,
  is_chosen: Bool = false,
  takes_turns: Bool = false,
}

pub fn sketched(sketch: Sketch) -> TimedBox {
  (start, text) = (sketch.start * 10, "word ".repeat(sketch.words))
  box = strip(sketch.kind, text, start, start + sketch.length * 10 + 1, row: sketch.row / 2)
  TimedBox { ..box, end_size: if sketch.shrinks { 20 } else { none }, qualifies: [sketch.link] }
}

// Reviews up to six sketches, which keep their times in seconds at any frame rate.
pub fn review_of_sketches(drawn: [Sketch], rate: FrameRate, office: Office) -> Review {
  sketches = drawn[..min(drawn.size, 6)]
  var ad = Ad(10, 25)
  for sketch in sketches {
    box = sketched(sketch)
    shown = if sketch.repeats is some(at) { ad.show_again(at + 1, box.span) } else { none }
    id = shown else ad.add(box)
    ad.update(TimedBox { ..box, id })
    if sketch.is_chosen { ad.mark(id) }
    ad.set_takes_turns(id, sketch.takes_turns)
  }

  for at, sketch in sketches { ad.link(at + 1, [sketch.link]) }
  ad.set_rate(rate)
  Review(ad, office)
}

// Six sketches that are likely to be linked, to overlap and to be showings of each other.
pub fn busy_sketches(edit rng: random.Rng) -> List<Sketch> {
  List.filled_by(6, at => Sketch {
    kind: if at == 0 {
      :price
    } else {
      [Kind.claim, :small_print, :small_print, :small_print, :picture][rng.below(5)]
    },
    words: rng.below(5),
    start: rng.below(7),
    length: rng.below(4),
    row: rng.below(7),
    shrinks: rng.below(5) == 0,
    link: 1 + rng.below(6) / 5,
    repeats: if at > 2 and rng.below(3) > 0 { rng.below(3) } else { none },
    is_chosen: rng.below(4) == 0,
    takes_turns: rng.below(4) > 0,
  })
}

// A review in which nothing is as the page starts out. At 30 frames a second, a text takes 3 frames
// to find and 9 for each word. There are three overloads, and the last in time is first in the
// list. A picture splits that one in two, and its condition misses both of its headlines.
pub fn tangled() -> Review {
  var ad = Ad(12, 30)
  deleted = ad.add(strip(:claim, "This keeps the ids from following the places", 0, 1))
  free = ad.add(strip(:claim, "Free for a year", 240, 315))
  rental = ad.add(strip(:small_print, "Only with a new line rental", 240, 315, row: 1))
  price = ad.add(strip(:price, "Just £5 today", 30, 66, row: 2))
  _ = ad.add(strip(:claim, "Best in town", 45, 60, row: 3))
  _ = ad.add(TimedBox { ..strip(:small_print, "Over 18s", 120, 210, row: 4), size: 24 })
  flash = Area { x: 0, y: 0, width: 1920, height: 1080 }
  _ = ad.add(TimedBox { ..strip(:picture, "Flash", 260, 270), area: flash })
  ad.link(rental, [free, price])
  ad.remove(deleted)

  office = Office {
    words_a_minute: 200,
    notice_ms: 100,
    least_headline_size: 50,
    least_small_print_size: 25,
  }

  Review(ad, office)
}

fn apart(review: Review) -> List<(Size, Size)> {
  review.misses.flat_map(miss => spans_of(miss.apart).map(span => (span.start, span.end)))
}

test "a claim and its condition pass if there's just time for both" {
  expect review_of([strip(:claim, "Totally free", 0, 30), terms(0, 30)]).passes()
  crowded = review_of([strip(:claim, "Totally free", 0, 29), terms(0, 29)])
  expect not crowded.passes()
  expect crowded.overloads.map(it => (it.available.size, it.needed)) == [(29, 30)]
}

test "covered frames aren't available" {
  logo = strip(:picture, "Logo", 5, 20, row: 1)
  review = review_of([strip(:claim, "Free", 0, 30), terms(0, 30), logo])
  expect review.overloads.map(it => (it.available.size, it.needed)) == [(15, 20)]
}

test "a condition is flagged for each frame that it misses, however few" {
  offer = strip(:claim, "Free", 50, 100)
  expect apart(review_of([offer, terms(40, 110)])) == []
  expect apart(review_of([offer, terms(51, 99)])) == [(50, 51), (99, 100)]
  expect apart(review_of([offer, terms(100, 150)])) == [(50, 100)]
  expect not review_of([offer, terms(51, 100)]).passes()
}

test "a condition that's there but can't be read misses its claim too" {
  offer = strip(:claim, "Free", 0, 50)
  expect apart(review_of([offer, TimedBox { ..terms(0, 50), size: 29 }])) == [(0, 50)]
  expect apart(review_of([offer, TimedBox { ..terms(0, 50), text: "" }])) == [(0, 50)]
  expect apart(review_of([offer, terms(0, 50), strip(:picture, "", 9, 12, row: 1)])) == [(9, 12)]
}

test "each of a condition's links is checked by itself" {
  both = TimedBox { ..terms(0, 50), qualifies: [1, 2] }
  review = review_of([strip(:claim, "Free", 0, 50), strip(:price, "£0", 50, 99), both])
  expect review.misses.map(miss => (miss.condition, miss.headline)) == [(2, 1)]
}

test "the longest advertisement is reviewed, with sixty texts that each overlap the next" {
  var ad = Ad(180, 60)
  for at in 0..60 {
    span = (Size(at * 180), Size(min(at * 180 + 600, 10_800)))
    _ = ad.add(strip(:claim, "word ".repeat(16), span.0, span.1, row: at % 10))
  }

  // Each needs 16 words at 12 frames, which is 12 more than its share.
  expect Review(ad, brisk).overloads.map(it => (it.texts.size, it.available.size, it.needed))
    == [(60, 10_800, 60 * 192)]
}

test "a condition that has only an invisible mark in it is blank" {
  pasted = TimedBox { ..terms(0, 50), text: "\u{200E}" }
  expect apart(review_of([strip(:claim, "Free", 0, 50), pasted])) == [(0, 50)]
}

test "a text is read only in its marked showing's run, and a frame that two show counts once" {
  var ad = ad_of([strip(:claim, "a b c d e f", 0, 10)])
  ad.update(TimedBox { ..again(edit ad, 1, 5, 20), area: terms(0, 1).area })
  later = again(edit ad, 1, 21, 46)
  expect Review(ad, brisk).overloads.map(it => (it.available.size, it.needed)) == [(20, 30)]
  ad.mark(later.id)
  expect Review(ad, brisk).overloads.map(it => (it.available.size, it.needed)) == [(25, 30)]
}

test "who goes short goes by the marked run's end, and then by the marked showing's place" {
  var ad = ad_of([strip(:claim, "a b c", 0, 20), strip(:price, "a b c", 0, 20, row: 1)])
  _ = again(edit ad, 1, 100, 200)
  front = again(edit ad, 1, 0, 5)
  expect Review(ad, brisk).schedule.given == [15, 5, 0, 0]
  ad.mark(front.id)
  expect Review(ad, brisk).schedule.given == [0, 15, 0, 5]
}

test "a condition has to be there in every run of its claim, and any showing will do" {
  var ad = ad_of([strip(:claim, "Free", 0, 50), terms(0, 25)])
  for (id, start, end) in [(Size(1), Size(200), Size(250)), (2, 25, 50), (2, 210, 250)] {
    _ = again(edit ad, id, start, end)
  }

  review = Review(ad, brisk)
  expect review.misses.size == 1 and apart(review) == [(200, 210)]
}

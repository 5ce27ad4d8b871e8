import ./ad { ad_of, strip }
import ./geometry { Span, spans_of }
import ./timed_box { TimedBox }

// A word takes five frames at 25 frames a second, and noticing a text takes no time.
pub const brisk = Office { words_a_minute: 300, notice_ms: 0 }

pub fn review_of(boxes: [TimedBox]) -> Review { Review(ad_of(boxes), brisk) }

// Small print of four words, in the second row, that qualifies the first box.
pub fn terms(start: Size, end: Size) -> TimedBox {
  TimedBox { ..strip(:small_print, "Subject to our terms", start, end, row: 1), qualifies: [1] }
}

fn apart(review: Review) -> List<(Size, Size)> {
  review.misses.flat_map(miss => spans_of(miss.apart).map(span => (span.start, span.end)))
}

test "a claim and its condition pass if there's just time for both" {
  expect review_of([strip(:claim, "Totally free", 0, 30), terms(0, 30)]).passes()
  crowded = review_of([strip(:claim, "Totally free", 0, 29), terms(0, 29)])
  expect not crowded.passes()
  expect crowded.overloads.map(it => (it.available.size, it.needed)) == [(29, 30)]
}

test "covered frames aren't available" {
  logo = strip(:picture, "Logo", 5, 20, row: 1)
  review = review_of([strip(:claim, "Free", 0, 30), terms(0, 30), logo])
  expect review.overloads.map(it => (it.available.size, it.needed)) == [(15, 20)]
}

test "a condition is flagged for each frame that it misses, however few" {
  offer = strip(:claim, "Free", 50, 100)
  expect apart(review_of([offer, terms(40, 110)])) == []
  expect apart(review_of([offer, terms(51, 99)])) == [(50, 51), (99, 100)]
  expect apart(review_of([offer, terms(100, 150)])) == [(50, 100)]
  expect not review_of([offer, terms(51, 100)]).passes()
}

test "a condition that's there but can't be read misses its claim too" {
  offer = strip(:claim, "Free", 0, 50)
  expect apart(review_of([offer, TimedBox { ..terms(0, 50), size: 29 }])) == [(0, 50)]
  expect apart(review_of([offer, TimedBox { ..terms(0, 50), text: "" }])) == [(0, 50)]
  expect apart(review_of([offer, terms(0, 50), strip(:picture, "", 9, 12, row: 1)])) == [(9, 12)]
}

test "each of a condition's links is checked by itself" {
  both = TimedBox { ..terms(0, 50), qualifies: [1, 2] }
  review = review_of([strip(:claim, "Free", 0, 50), strip(:price, "£0", 50, 99), both])
  expect review.misses.map(miss => (miss.condition, miss.headline)) == [(2, 1)]
}

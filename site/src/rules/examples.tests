import ./office { Office }
import ./review { Review }

pub fn reviewed(example: Example) -> Review { Review(example.submission().ad, Office {}) }

// A text needs 10 frames, and 6.25 for each word.
test "each line of the broadband example fits alone, but four of them don't fit together" {
  review = reviewed(:broadband)
  expect review.schedule.demands.all(it => it.legible.count(is_legible => is_legible) >= it.needed)
  expect review.overloads.map(it => (it.available.size, it.needed)) == [(190, 42 + 35 + 92 + 79)]
  expect review.misses.map(it => it.apart.size) == [40]
}

test "the car loan's conditions both miss their claims" {
  review = reviewed(:car_loan)
  expect review.overloads.map(it => (it.available.size, it.needed)) == [(67, 98)]
  expect review.misses.map(it => it.apart.size) == [83, 90]
}

expect reviewed(:bakery).passes()

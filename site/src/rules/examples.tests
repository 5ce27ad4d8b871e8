import ./office { Office }
import ./review { Review }

pub fn reviewed(example: Example) -> Review { Review(example.submission().ad, Office {}) }

// A text needs 10 frames, and 6.25 for each word.
test "each line of the broadband example fits alone, but four of them don't fit together" {
  review = reviewed(:broadband)
  expect review.schedule.demands.all(it => it.legible.count(is_legible => is_legible) >= it.needed)
  expect review.overloads.map(it => (it.available.size, it.needed)) == [(190, 42 + 35 + 92 + 79)]
  expect review.misses.map(it => it.apart.size) == [40]
}

test "the car loan's conditions both miss their claims" {
  review = reviewed(:car_loan)
  expect review.overloads.map(it => (it.available.size, it.needed)) == [(67, 98)]
  expect review.misses.map(it => it.apart.size) == [83, 90]
}

expect reviewed(:bakery).passes()

test "the mobile offer passes, but only thanks to its showings and its ticks" {
  ad = Example.mobile.submission().ad
  expect Review(ad, Office {}).passes()

  var unticked = copy ad, separated = copy ad
  for box in ad.boxes {
    unticked.set_takes_turns(box.text_id(), false)
    separated.separate(box.id)
  }

  expect Review(unticked, Office {}).misses.map(it => it.apart.size) == [120, 120]
  expect Review(separated, Office {}).overloads.map(it => (it.available.size, it.needed))
    == [(50, 35 + 35)]
}

pub const contract_terms = "24-month contract. £35 set-up fee. New customers only."

// A price and its small print, which pass by the starting rules. They need 35 and 60 frames.
pub fn contract_offer(price_end: Size = 400, terms_end: Size = 400) -> Submission {
  var ad = Ad(30, 25)
  price = ad.add(text(:price, "Only £19 a month", (100, price_end), (110, 100, 1700), 110))
  ad.link(ad.add(text(:small_print, contract_terms, (100, terms_end), (110, 800, 1700), 40)), [
    price,
  ])
  Submission { title: "Contract", ad }
}

// The price is up for both of its conditions, which follow each other. The second needs 48 frames.
pub fn offer_on_two_cards() -> Ad {
  var ad = contract_offer(price_end: 500, terms_end: 300).ad
  rise = text(:small_print, "Price rises by £4 every April.", (300, 500), (110, 800, 1700), 40)
  ad.link(ad.add(rise), [1])
  ad
}

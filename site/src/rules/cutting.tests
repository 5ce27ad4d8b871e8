import json
import random
import ./ad { ad_of, again, links_of, marked_ids, repeated_offer, strip }
import ./geometry { Area }
import ./opening
import ./review { Review, brisk, busy_sketches, review_of_sketches }
import ./submission { Submission }
import ./typeset { fitted, lines_of }

fn frames_by_id(ad: Ad) -> List<(Size, Size, Size)> {
  ad.boxes.map(box => (box.id, box.span.start, box.span.end))
}

test "a cut keeps, shortens or leaves out each box, and what's left keeps its order" {
  var ad = ad_of([(49, 90), (50, 90), (0, 50), (0, 51)].map(it => strip(:picture, "", it.0, it.1)))
  ad.restack(4, 0)
  cut(edit ad, 2)
  expect ad.seconds == 2 and frames_by_id(ad) == [(4, 0, 50), (1, 49, 50), (3, 0, 50)]
}

test "a length that's no shorter changes no box" {
  var ad = repeated_offer()
  cut(edit ad, each(10, 11, 180))
  expect ad.boxes == repeated_offer().boxes
}

test "a cut drops only the links to what it leaves out altogether" {
  var ad = repeated_offer()
  cut(edit ad, 8)
  expect links_of(ad) == [(1, []), (2, []), (3, [1, 2])]
  cut(edit ad, 1)
  expect links_of(ad) == [(1, []), (3, [1])]
}

test "a text whose marked showing is cut keeps its links, and the oldest takes the mark" {
  var ad = ad_of([strip(:price, "£5", 200, 250), strip(:small_print, "Terms", 0, 50)])
  ad.link(2, [1])
  for start in [Size(10), 0, 210] { _ = again(edit ad, 1, start, start + 5) }
  ad.restack(4, 0)
  ad.mark(each(1, 5))
  cut(edit ad, 8)
  expect marked_ids(ad) == [2, 3] and links_of(ad) == [(1, []), (2, [1]), (1, [])]
}

test "a cut is refused if it would keep either headline of a condition that it leaves out" {
  var ad = ad_of([
    strip(:claim, "Free", 100, 250),
    strip(:price, "£5", 49, 250),
    TimedBox { ..strip(:small_print, "Terms", 100, 250), qualifies: [1, 2] },
  ])

  before = copy ad
  expect cut(edit ad, each(2, 4)) fails LostCondition { condition: 2, headline: 1 }
  expect ad == before
  cut(edit ad, 1)
  expect ad.boxes == []
}

test "small print that has no link can be left out" {
  var ad = ad_of([strip(:price, "£5", 0, 50), strip(:small_print, "Terms", 100, 250)])
  cut(edit ad, 4)
  expect frames_by_id(ad) == [(1, 0, 50)]
}

test "the notice counts showings and pictures, and there's none if they all end in time" {
  ad = repeated_offer()
  expect notice(ad, 10) is none and notice(ad, 11) is none
  expect notice(ad, 2) == "Cut to 2 s: 1 box shortened and 3 left out. Undo brings them back."
  expect notice(ad_of([strip(:picture, "Logo", 25, 26)]), 1)
    == "Cut to 1 s: 0 boxes shortened and 1 left out. Undo brings it back."
}

// Each flagged frame, with the text ids of its condition and its headline.
fn flags_of(review: Review) -> List<(Size, Size, Size)> {
  boxes = review.ad.boxes
  review.misses.flat_map(miss => {
    miss.apart.map(
      frame => (boxes[miss.condition].text_id(), boxes[miss.headline].text_id(), frame)
    )
  })
}

test "a frame that was flagged is still flagged in any cut that has it" {
  var rng = random.new(17), checked = 0, refused = 0
  for _ in 0..300 {
    review = review_of_sketches(busy_sketches(edit rng), 25, brisk)
    var ad = copy review.ad
    cut(edit ad, 1 + rng.below(3)) catch _ {
      refused += 1
      continue
    }

    flags = flags_of(Review(ad, brisk))
    for flag in flags_of(review).filter(it => it.2 < ad.frames()) {
      expect flags.has(flag)
      checked += 1
    }
  }

  expect checked > 1000 and refused > 10
}

// Narrow boxes whose letters grow or shrink past the least sizes, near enough to cover each other.
fn restless_ad(edit rng: random.Rng) -> Ad {
  ad_of(List.filled_by(4, _ => {
    start = rng.below(100)
    box = TimedBox {
      ..strip(:small_print, "word ".repeat(1 + rng.below(6)), start, start + 1 + rng.below(150)),
      area: Area { x: rng.below(600), y: 500 + rng.below(500), width: 400, height: 1 },
      size: 20 + rng.below(50),
      end_size: 20 + rng.below(50),
    }

    fitted(box) else panic("six short words fit")
  }))
}

test "after any cuts, each saved and opened, every text looks as it did in each frame that's left" {
  var rng = random.new(26)
  for _ in 0..100 {
    before = Review(restless_ad(edit rng), brisk)
    var ad = copy before.ad
    for seconds in [5 + rng.below(5), 1 + rng.below(4)] {
      cut(edit ad, seconds)
      ad = opening.read(json.encode(Submission { title: "", ad })).ad
      after = Review(ad, brisk)
      for at, box in ad.boxes {
        was_at = before.ad.position_of(box.id) else panic("a cut adds no box")
        was = before.ad.boxes[was_at]
        expect after.sights[at] == before.sights[was_at][..ad.frames()]
        expect box.area == was.area and lines_of(box) == lines_of(was)
        expect box.span.frames().all(frame => box.size_at(frame) == was.size_at(frame))
      }
    }
  }
}

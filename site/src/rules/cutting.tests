import json
import random
import ./ad { ad_of, repeated_offer, strip }
import ./examples { Submission }
import ./geometry { Area }
import ./opening
import ./review { Review, brisk, busy_sketches, review_of_sketches }
import ./typeset { fitted, lines_of }

test "the notice counts showings and pictures, and there's none if they all end in time" {
  ad = repeated_offer()
  expect notice(ad, 10) is none and notice(ad, 11) is none
  expect notice(ad, 2) == "Cut to 2 s: 1 box shortened and 3 left out. Undo brings them back."
  expect notice(ad_of([strip(:picture, "Logo", 25, 26)]), 1)
    == "Cut to 1 s: 0 boxes shortened and 1 left out. Undo brings it back."
}

// Each flagged frame, with the text ids of its condition and its headline.
fn flags_of(review: Review) -> List<(Size, Size, Size)> {
  boxes = review.ad.boxes
  review.misses.flat_map(miss => {
    miss.apart.map(
      frame => (boxes[miss.condition].text_id(), boxes[miss.headline].text_id(), frame)
    )
  })
}

test "a frame that was flagged is still flagged in any cut that has it" {
  var rng = random.new(17), checked = 0, refused = 0
  for _ in 0..300 {
    review = review_of_sketches(busy_sketches(edit rng), 25, brisk)
    var ad = copy review.ad
    ad.cut(1 + rng.below(3)) catch _ {
      refused += 1
      continue
    }

    flags = flags_of(Review(ad, brisk))
    for flag in flags_of(review).filter(it => it.2 < ad.frames()) {
      expect flags.has(flag)
      checked += 1
    }
  }

  expect checked > 1000 and refused > 10
}

// Narrow boxes whose letters grow or shrink past the least sizes, near enough to cover each other.
fn restless_ad(edit rng: random.Rng) -> Ad {
  ad_of(List.filled_by(4, _ => {
    start = rng.below(100)
    box = TimedBox {
      ..strip(:small_print, "word ".repeat(1 + rng.below(6)), start, start + 1 + rng.below(150)),
      area: Area { x: rng.below(600), y: 500 + rng.below(500), width: 400, height: 1 },
      size: 20 + rng.below(50),
      end_size: 20 + rng.below(50),
    }

    fitted(box) else panic("six short words fit")
  }))
}

test "after any cuts, each saved and opened, every text looks as it did in each frame that's left" {
  var rng = random.new(26)
  for _ in 0..100 {
    before = Review(restless_ad(edit rng), brisk)
    var ad = copy before.ad
    for seconds in [5 + rng.below(5), 1 + rng.below(4)] {
      ad.cut(seconds)
      ad = opening.read(json.encode(Submission { title: "", ad })).ad
      after = Review(ad, brisk)
      for at, box in ad.boxes {
        was_at = before.ad.position_of(box.id) else panic("a cut adds no box")
        was = before.ad.boxes[was_at]
        expect after.sights[at] == before.sights[was_at][..ad.frames()]
        expect box.area == was.area and lines_of(box) == lines_of(was)
        expect box.span.frames().all(frame => box.size_at(frame) == was.size_at(frame))
      }
    }
  }
}

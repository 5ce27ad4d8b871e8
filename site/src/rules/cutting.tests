import json
import random
import ./ad { ad_of, repeated_offer, strip }
import ./examples { Submission }
import ./geometry { Area }
import ./office { LetterSize }
import ./opening
import ./remedies
import ./review { Review, brisk, busy_sketches, review_of_sketches }

// Frames 0–100, so a size changes by a hundredth of its growth in each frame.
fn changing(wording: Str, size: LetterSize, end_size: LetterSize) -> TimedBox {
  box = TimedBox { ..strip(:claim, wording, 0, 101), size, end_size }
  fitted(box) else box
}

test "letters end at the size that they had in the last frame, rounded down" {
  for (size, end_size, last, wanted) in [
    (20, 60, 50, 40), (20, 60, 52, 40), (20, 60, 53, 41), (60, 20, 51, 39), (20, 60, 0, 20),
    (20, 60, 99, 59), (20, 60, 100, 60),
  ] {
    cut = ended_by(changing("Free", size, end_size), last + 1)
    expect (cut.span.end, cut.size, cut.last_size()) == (last + 1, size, wanted)
  }
}

test "letters keep their box, whether they grow or shrink" {
  (growing, shrinking) = (changing("Free", 20, 60), changing("Free", 60, 20))
  expect (growing.area.height, ended_by(growing, 51).area.height) == (87, 87)
  expect ended_by(shrinking, 51).area == shrinking.area
}

test "letters that keep their size lose only frames" {
  expect ended_by(strip(:claim, "Free", 5, 90), 50) == strip(:claim, "Free", 5, 50)
}

// Nine Ws fit across the picture at 200 px, and not at 300.
test "a text that won't fit keeps its box, until new frames leave it sizes that fit" {
  box = changing("W".repeat(9), 100, 400)
  (long, short) = (ended_by(box, 68), ended_by(box, 34))
  expect (long.last_size(), short.last_size()) == (301, 199)
  expect [long, short].all(it => it.area == box.area and fitted(it) is none)

  span = Span { start: 0, end: 20 }
  expect (in_frames(long, span).area, in_frames(short, span).area.height) == (box.area, 289)
}

test "letters are neither larger nor smaller for a cut" (
  size: LetterSize,
  end_size: LetterSize,
  last: u8,
) {
  box = changing("Free", size, end_size)
  cut = ended_by(box, Size(last) + 1)
  for frame in cut.span.frames() { expect cut.size_at(frame) == box.size_at(frame) }
}

test "a suggestion for letters that were cut short goes by the sizes in their form" {
  var ad =
    ad_of([TimedBox { ..strip(:small_print, "word ".repeat(9), 0, 250), size: 20, end_size: 60 }])
  ad.cut(4)
  remedy = remedies.suggest(Review(ad, brisk)).for_texts[0]
  box = remedy.ad.boxes[0]
  expect remedy.advice == "Keep Small print 1 at a font size of 30 px or more"
  expect (box.size, box.end_size, box.uncut_length) == (30, 35, none)

  var shrinking =
    ad_of([TimedBox { ..strip(:small_print, "word ".repeat(9), 0, 250), end_size: 40 }])
  shrinking.cut(1)
  shrinking.cut(10)
  held = remedies.suggest(Review(shrinking, brisk)).for_texts[0]
  expect held.advice == "Hold Small print 1 until frame 44, and slow its change of size to match"
  expect (held.ad.boxes[0].end_size, held.ad.boxes[0].uncut_length) == (58, none)
}

test "the notice counts showings and pictures, and there's none if they all end in time" {
  ad = repeated_offer()
  expect notice(ad, 10) is none and notice(ad, 11) is none
  expect notice(ad, 2) == "Cut to 2 s: 1 box shortened and 3 left out. Undo brings them back."
  expect notice(ad_of([strip(:picture, "Logo", 25, 26)]), 1)
    == "Cut to 1 s: 0 boxes shortened and 1 left out. Undo brings it back."
}

// Each flagged frame, with the text ids of its condition and its headline.
fn flags_of(review: Review) -> List<(Size, Size, Size)> {
  boxes = review.ad.boxes
  review.misses.flat_map(miss => {
    miss.apart.map(
      frame => (boxes[miss.condition].text_id(), boxes[miss.headline].text_id(), frame)
    )
  })
}

test "a frame that was flagged is still flagged in any cut that has it" {
  var rng = random.new(17), checked = 0, refused = 0
  for _ in 0..300 {
    review = review_of_sketches(busy_sketches(edit rng), 25, brisk)
    var ad = copy review.ad
    ad.cut(1 + rng.below(3)) catch _ {
      refused += 1
      continue
    }

    flags = flags_of(Review(ad, brisk))
    for flag in flags_of(review).filter(it => it.2 < ad.frames()) {
      expect flags.has(flag)
      checked += 1
    }
  }

  expect checked > 1000 and refused > 10
}

// Narrow boxes whose letters grow or shrink past the least sizes, near enough to cover each other.
fn restless_ad(edit rng: random.Rng) -> Ad {
  ad_of(List.filled_by(4, _ => {
    start = rng.below(100)
    box = TimedBox {
      ..strip(:small_print, "word ".repeat(1 + rng.below(6)), start, start + 1 + rng.below(150)),
      area: Area { x: rng.below(600), y: 500 + rng.below(500), width: 400, height: 1 },
      size: 20 + rng.below(50),
      end_size: 20 + rng.below(50),
    }

    fitted(box) else panic("six short words fit")
  }))
}

test "after any cuts, each saved and opened, every text looks as it did in each frame that's left" {
  var rng = random.new(26)
  for _ in 0..100 {
    before = Review(restless_ad(edit rng), brisk)
    var ad = copy before.ad
    for seconds in [5 + rng.below(5), 1 + rng.below(4)] {
      ad.cut(seconds)
      ad = opening.read(json.encode(Submission { title: "", ad })).ad
      after = Review(ad, brisk)
      for at, box in ad.boxes {
        was_at = before.ad.position_of(box.id) else panic("a cut adds no box")
        was = before.ad.boxes[was_at]
        expect after.sights[at] == before.sights[was_at][..ad.frames()]
        expect box.area == was.area and lines_of(box) == lines_of(was)
        expect box.span.frames().all(frame => box.size_at(frame) == was.size_at(frame))
      }
    }
  }
}

import random
import ./ad { ad_of, again, strip }
import ./geometry { spans_of }
import ./review { Review, brisk, busy_sketches, review_of_sketches, terms }
import ./timed_box { TimedBox }
import ./phrases

// A card that needs 20 frames, and qualifies the first box.
pub fn card(start: Size, end: Size) -> TimedBox {
  TimedBox { ..terms(start, end), takes_turns: true }
}

// Each miss, as its condition's place and its frames.
fn flagged(ad: Ad) -> List<Text> {
  Review(ad, brisk).misses.map(miss => {
    "{miss.condition}: {phrases.frame_ranges(spans_of(miss.apart))}"
  })
}

fn price() -> TimedBox { strip(:price, "£5", 0, 100) }

test "cards excuse each other only if both are ticked and linked to that headline" {
  expect flagged(ad_of([price(), card(0, 50), card(50, 100)])) == []
  expect flagged(ad_of([price(), card(0, 50), terms(50, 100)]))
    == ["1: frames 50–99", "2: frames 0–49"]

  elsewhere = TimedBox { ..card(50, 100), qualifies: [4] }
  expect flagged(ad_of([price(), card(0, 50), elsewhere, strip(:claim, "Free", 50, 100, row: 2)]))
    == ["1: frames 50–99"]
}

test "a card that can't be read excuses no other, and doesn't have its own turn" {
  logo = strip(:picture, "Logo", 50, 81, row: 1)
  expect flagged(ad_of([price(), card(0, 50), card(50, 100), logo]))
    == ["1: frames 50–80", "2: frames 0–80"]
}

test "a card's turn isn't added up across its own runs, though it is across showings that touch" {
  for (start, misses) in [(Size(90), 0), (91, 1)] {
    var ad = ad_of([price(), card(0, 100), card(79, 90)])
    _ = again(edit ad, 3, start, 100)
    ad.mark(again(edit ad, 3, 200, 250).id)
    expect flagged(ad).size == misses
  }
}

test "a frame in which two of a card's showings are legible counts once toward its turn" {
  var ad = ad_of([price(), card(0, 100), card(81, 100)])
  ad.update(TimedBox { ..again(edit ad, 3, 81, 100), area: strip(:claim, "", 0, 1, row: 5).area })
  expect flagged(ad) == ["2: frames 0–80"]
}

test "a card needs a turn in each run of its headline, even if it stays up between them" {
  var ad = ad_of([price(), card(0, 50), card(50, 119)])
  _ = again(edit ad, 1, 101, 150)
  _ = again(edit ad, 2, 119, 150)
  expect flagged(ad) == ["2: frames 119–149"]
}

test "a blank card is never excused" {
  expect flagged(ad_of([price(), card(0, 100), TimedBox { ..card(100, 150), text: "" }]))
    == ["2: frames 0–99"]
}

// The rest is a slow model, written from README.md's rules. It takes each box's sights as given.
fn is_shown(review: Review, text: Size, frame: Int) -> Bool {
  review.ad.boxes.any(box => box.text_id() == text and box.span.has(frame))
}

fn can_be_read(review: Review, text: Size, frame: Size) -> Bool {
  review.ad.positions().any(at => {
    review.ad.boxes[at].text_id() == text and review.sights[at][frame] == :legible
  })
}

// The frames of the run that has this one.
fn run_around(review: Review, text: Size, frame: Size) -> List<Size> {
  var start = frame, end = frame
  while is_shown(review, text, Int(start) - 1) { start -= 1 }
  while is_shown(review, text, end) { end += 1 }
  List<Size>.filled_by(end - start, it => start + it)
}

fn is_let_off(review: Review, box: TimedBox, headline: Size, frame: Size) -> Bool {
  has_stand_in = review.ad.boxes.any(other => {
    other.text_id() != box.text_id()
      and other.takes_turns
      and other.qualifies.has(headline)
      and can_be_read(review, other.text_id(), frame)
  })

  if not box.takes_turns or not has_stand_in { return false }
  var so_far = 0
  for during in run_around(review, headline, frame) {
    if not is_shown(review, box.text_id(), during) { so_far = 0 }
    if not can_be_read(review, box.text_id(), during) { continue }
    so_far += 1
    if so_far == box.word_count() * 5 { return true }
  }

  false
}

test "the frames to read in and the frames that are flagged agree with a slow model" {
  set_time_limit(120s)
  var rng = random.new(1), excused = 0, with_other_runs = 0
  frames = List<Size>.filled_by(110, frame => frame)
  for _ in 0..500 {
    review = review_of_sketches(busy_sketches(edit rng), 25, brisk)
    boxes = review.ad.boxes
    var expected = Set<(Size, Size, Size)>()
    for at, box in boxes {
      (text, demand) = (box.text_id(), review.schedule.demands[at])
      own = boxes.filter(it => it.text_id() == text)
      marked = own.first_where(it => it.is_chosen) else own[0]
      run = if marked == box { run_around(review, text, box.span.start) } else { [] }
      expect demand.needed == if marked == box { box.word_count() * 5 } else { 0 }
      expect frames.filter(it => demand.is_legible(it))
        == run.filter(it => can_be_read(review, text, it))
      if marked == box and own.any(it => not run.has(it.span.start)) { with_other_runs += 1 }

      for headline in box.qualifies {
        for frame in frames {
          if not is_shown(review, headline, frame) or can_be_read(review, text, frame) { continue }
          if is_let_off(review, box, headline, frame) {
            excused += 1
          } else {
            expected.add((text, headline, frame))
          }
        }
      }
    }

    found = review.misses.flat_map(miss => {
      miss.apart.map(
        frame => (boxes[miss.condition].text_id(), boxes[miss.headline].text_id(), frame)
      )
    })

    expect found.sorted() == expected.keys().sorted()
  }

  expect excused > 50 and with_other_runs > 50
}

import random
import ./ad { ad_of, again, strip }
import ./cards { card }
import ./examples { reviewed }
import ./note
import ./office { FrameRate, LetterSize, Measure, Office }
import ./review { Sketch, brisk, busy_sketches, review_of, review_of_sketches, sketched, terms }

test "the car loan's conditions should be larger and earlier" {
  review = reviewed(:car_loan)
  expect for_shortfall(review, 2)?.advice == "Keep Small print 1 at a font size of 30 px or more"
  expect review.misses.filter_map(miss => for_miss(review, miss)?.advice) == [
    "Keep Small print 1 at a font size of 30 px or more",
    "Show Small print 2 in frames 180–374",
  ]
}

// The advice for one letter at 1 px, which has room to be any size.
fn enlarging(least: LetterSize, measure: Measure) -> Text? {
  ad = ad_of([TimedBox { ..strip(:claim, "A", 0, 99), size: 1 }])
  for_shortfall(Review(ad, Office { least_headline_size: least, measure }), 0)?.advice
}

test "a text is enlarged to the smallest font size that will do, and never past 400 px" {
  (measure, percent) = each((Measure.font_size, 100), (Measure.capitals, 70), (Measure.small_x, 50))
  for least in 2..=400 {
    smallest = List.filled_by(401, size => size).first_where(size => size * percent >= least * 100)
    expect enlarging(least, measure)
      == smallest.map(size => "Keep Claim 1 at a font size of {size} px or more")
  }
}

test "a text is held past the frames that the next one needs" {
  // The terms lack 5 frames, and the price needs all of frames 20 to 29.
  boxes = [strip(:claim, "Free", 0, 20), terms(0, 20), strip(:price, "Just £5", 20, 30, row: 2)]
  expect for_shortfall(review_of(boxes), 1)?.advice == "Hold Small print 1 until frame 34"
}

test "a text at the very end is started earlier" {
  review = review_of([strip(:claim, "Free", 230, 250), terms(230, 250)])
  expect for_shortfall(review, 1)?.advice == "Start Small print 1 at frame 225"
}

test "a claim isn't held for longer than its condition" {
  review = review_of([strip(:claim, "one two three", 0, 10), terms(0, 10)])
  expect for_shortfall(review, 0) is none
}

test "a condition isn't brought forward to cover a price" {
  review =
    review_of([strip(:claim, "Free", 0, 99), terms(0, 99), strip(:price, "£5", 50, 60, row: 1)])
  expect for_miss(review, review.misses[0]) is none
}

// All the frames that are missing, whether from a text's reading or from a headline's condition.
fn faulty_frames(review: Review) -> Int {
  review.overloads.sum(it => it.needed - it.available.size) + review.misses.sum(it => it.apart.size)
}

test "in any advertisement, each remedy helps, and the note has every fault" (drawn: List<Sketch>) {
  review = review_of(drawn[..min(drawn.size, 6)].map(sketched))
  found = suggest(review)
  for remedy in found.for_texts.values() + found.for_misses.values() {
    expect faulty_frames(Review(remedy.ad, review.office)) < faulty_frames(review)
  }

  lines = note.draft("", review, found).lines()
  expect lines.count(line => line.contains(" available, ")) == review.overloads.size
  expect lines.count(line => line.contains(" qualifies ")) == review.misses.size
}

// The frames that each text lacks and each link misses, by id. A text's own entry has its id twice.
fn faults_of(review: Review) -> Map<(Size, Size), Int> {
  boxes = review.ad.boxes
  var faults =
    Map.of(review.misses, it => ((boxes[it.condition].id, boxes[it.headline].id), it.apart.size))
  for at, box in boxes { faults[(box.id, box.id)] = review.schedule.shortfall(at) }
  faults
}

fn expect_mended(before: Review, remedy: Remedy, places: (Size, Size)) {
  (had, has) = (faults_of(before), faults_of(Review(remedy.ad, before.office)))
  mended = (before.ad.boxes[places.0].id, before.ad.boxes[places.1].id)
  expect had[mended] > 0 and (has.get(mended) else 0) == 0
  expect has.all((fault, frames) => frames <= (had.get(fault) else 0))
}

test "under any rules, a remedy clears its own fault and makes no other worse" (
  drawn: List<Sketch>,
  rate: FrameRate,
  office: Office,
) {
  review = review_of_sketches(drawn, rate, office)
  found = suggest(review)
  for at, remedy in found.for_texts { expect_mended(review, remedy, (at, at)) }
  for places, remedy in found.for_misses { expect_mended(review, remedy, places) }
}

test "a text isn't enlarged if that would take another's time" {
  tiny = TimedBox { ..strip(:price, "Just £5", 0, 20, row: 2), size: 10 }
  expect for_shortfall(review_of([strip(:claim, "Free", 0, 30), terms(0, 30), tiny]), 2) is none
}

test "a claim isn't held for even one frame without its condition" {
  review =
    review_of([strip(:claim, "one two", 41, 50), terms(0, 50), strip(:picture, "", 0, 41, row: 1)])
  expect review.schedule.shortfall(0) == 1 and for_shortfall(review, 0) is none
}

// Held as it is, this would only stay on screen at 20 px.
test "advice to hold a text that shrinks says that it has to shrink more slowly" {
  shrinking = TimedBox { ..strip(:small_print, "word ".repeat(10), 0, 40), size: 38, end_size: 20 }
  expect for_shortfall(review_of([shrinking]), 0)?.advice
    == "Hold Small print 1 until frame 111, and slow its change of size to match"
}

// The advertiser gets only the words, so they have to give each change that the second review saw.
fn expect_told(before: Ad, remedy: Remedy) {
  told = remedy.advice.replace(",", "").replace(".", "").replace("–", " ") + " "
  for box in remedy.ad.boxes.filter(it => before.box(it.id) is none) {
    expect told.contains(" again ") and told.contains(" {box.span.start} ")
    expect told.contains(" {box.span.end - 1} ")
  }

  for at, was in before.boxes {
    now = remedy.ad.box(was.id) else panic("a remedy keeps every box")
    is_resized = List
      .filled_by(was.span.length(), it => was.span.start + it)
      .any(frame => now.size_at(frame) != was.size_at(frame))
    is_raised = remedy.ad.position_of(was.id).map(it => it > at) == true
    if now != was or is_raised { expect told.contains(" {name_of_showing(before, at)} ") }
    if now.span.start != was.span.start { expect told.contains(" {now.span.start} ") }
    if now.span.end != was.span.end { expect told.contains(" {now.span.end - 1} ") }
    if now.area != was.area { expect told.contains("font size of") }
    if is_resized {
      expect told.contains("font size of") or told.contains("change of size")
    }

    if is_raised { expect told.contains("to the front") }
  }
}

test "a remedy's advice says all that it changes" (
  drawn: List<Sketch>,
  rate: FrameRate,
  office: Office,
) {
  review = review_of_sketches(drawn, rate, office)
  found = suggest(review)
  for remedy in found.for_texts.values() + found.for_misses.values() {
    expect_told(review.ad, remedy)
  }
}

test "among showings, a remedy clears its fault, makes no other worse and says what it changes" (
  seed: u32,
) {
  var rng = random.new(seed)
  review = review_of_sketches(busy_sketches(edit rng), 25, brisk)
  found = suggest(review)
  for at, remedy in found.for_texts { expect_mended(review, remedy, (at, at)) }
  for places, remedy in found.for_misses { expect_mended(review, remedy, places) }
  for remedy in found.for_texts.values() + found.for_misses.values() {
    expect_told(review.ad, remedy)
  }
}

fn advice_on(ad: Ad) -> List<Text> {
  found = suggest(Review(ad, brisk))
  (found.for_texts.values() + found.for_misses.values()).map(remedy => remedy.advice)
}

test "it's the showing at the end of the marked run that's held, or the first that's started" {
  for (start, advice) in [
    (Size(0), "Hold Small print 1b until frame 19"),
    (235, "Start Small print 1a at frame 230"),
  ] {
    var ad = ad_of([terms(start, start + 5)])
    ad.mark(again(edit ad, 1, start + 5, start + 15).id)
    _ = again(edit ad, 1, 100, 150)
    expect advice_on(ad) == [advice]
  }
}

test "a run is held for just long enough to join the next one" {
  var ad = ad_of([terms(0, 5)])
  _ = again(edit ad, 1, 8, 50)
  expect advice_on(ad) == ["Hold Small print 1a until frame 7"]
}

test "a condition is shown again for each run that it's missing from, and lengthened in the rest" {
  var ad = ad_of([strip(:claim, "Free", 0, 50), terms(0, 50)])
  for (start, end) in [(Size(100), Size(110)), (110, 120), (200, 210)] {
    _ = again(edit ad, 1, start, end)
  }

  expect advice_on(ad) == ["Show Small print 1 again in frames 100–119 and 200–209"]
  _ = again(edit ad, 2, 105, 115)
  expect advice_on(ad)
    == ["Show Small print 1b in frames 100–119. Show Small print 1a again in frames 200–209"]
}

test "if the marked showing's place is taken, another showing is the one to show again" {
  var ad = ad_of([strip(:claim, "Free", 0, 50), terms(0, 25)])
  ad.update(TimedBox { ..again(edit ad, 2, 25, 50), area: strip(:claim, "", 0, 1, row: 5).area })
  ad.update(TimedBox { ..again(edit ad, 1, 200, 250), area: terms(0, 1).area })
  expect advice_on(ad) == ["Show Small print 1b again in frames 200–249"]
}

test "a condition that has 26 showings isn't shown again" {
  var ad = ad_of([strip(:claim, "Free", 0, 50), terms(0, 50)])
  _ = again(edit ad, 1, 200, 250)
  for _ in 0..25 { _ = again(edit ad, 2, 0, 50) }
  expect advice_on(ad) == []
}

test "only the showings that are at fault are enlarged or brought forward" {
  var ad = ad_of([strip(:claim, "Free", 0, 90), terms(0, 30)])
  for start in [Size(30), 60, 200] {
    ad.update(TimedBox { ..again(edit ad, 2, start, start + 30), size: 20 })
  }

  expect advice_on(ad) == ["Keep Small print 1b and Small print 1c at a font size of 30 px or more"]
  for id in [Size(3), 4] { ad.update(TimedBox { ..ad.boxes[id - 1], size: 60 }) }
  _ = ad.add(strip(:picture, "Logo", 40, 50, row: 1))
  expect advice_on(ad) == ["Bring Small print 1b to the front"]
}

test "a gap between cards is closed by one that's beside it, whichever card is flagged" {
  ad = ad_of([strip(:price, "£5", 0, 100), card(0, 30), card(30, 60), card(65, 100)])
  expect advice_on(ad) == [
    "Hold Small print 2 until frame 64",
    "Hold Small print 2 until frame 64",
    "Start Small print 3 at frame 60",
  ]
}

test "every gap that a card is flagged for is closed" {
  ad = ad_of([strip(:price, "£5", 0, 100), card(2, 30), card(35, 99)])
  expect advice_on(ad) == [
    "Show Small print 1 in frames 0–34. Hold Small print 2 until frame 99",
    "Start Small print 1 at frame 0. Show Small print 2 in frames 30–99",
  ]
}

test "a card whose turn is short by no more than the gap is lengthened by just the gap" {
  ad = ad_of([strip(:price, "£5", 0, 100), card(0, 80), card(85, 100)])
  expect advice_on(ad).last() == "Start Small print 2 at frame 80"
}

test "a card isn't shown again over the one that did return" {
  var ad = ad_of([strip(:price, "£5", 0, 100), card(0, 50), card(50, 100)])
  for id in [Size(1), 2] { _ = again(edit ad, id, 200, 250) }
  expect advice_on(ad) == []
  ad.update(TimedBox { ..ad.boxes[2], area: strip(:claim, "", 0, 1, row: 5).area })
  expect advice_on(ad) == ["Show Small print 2 again in frames 200–249"]
}

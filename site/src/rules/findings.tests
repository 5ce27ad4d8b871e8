import random
import ./ad { Ad, ad_of, again, strip }
import ./cards { card }
import ./examples { reviewed }
import ./office { Office }
import ./review { brisk, busy_sketches, review_of, review_of_sketches, terms }
import ./timed_box { Kind, TimedBox }
import ./verdict { summary, verdict }

test "a text that shrinks is told how long it's too small" {
  review = reviewed(:car_loan)
  expect about_overload(review, review.overloads[0])
    == "Small print 1 is legible only in frames 10–76."
  expect about_shortfall(review, 2)
    == "Small print 1 (“Requires a 40% deposit. Subject to…”) needs 31 more frames (1.24 s). "
      + "The reader finishes 9 of 14 words. It's smaller than 30 px (font size) for 83 frames."
}

test "a miss gives each of its reasons, and blames only what really covers it" {
  review = review_of([
    strip(:claim, "Free", 0, 50),
    terms(1, 60),
    strip(:picture, "Logo", 10, 15, row: 1),
    strip(:picture, "Later", 55, 60, row: 1),
  ])

  expect about_miss(review, review.misses[0])
    == "Small print 1 (“Subject to our terms”) qualifies Claim 1 (“Free”), but can't be read in 6 "
      + "of that line's 50 frames (frames 0 and 10–14). "
      + "It's off screen for 1 frame and covered by Picture 1 for 5 frames."
  expect (verdict(review), summary(review))
    == ("Readable, but a condition is adrift", "1 missed condition.")
}

test "an overload says when a text would fail even alone" {
  review = review_of([strip(:claim, "Free", 0, 10), terms(0, 19)])
  expect about_overload(review, review.overloads[0])
    == "Claim 1 and Small print 1 compete for frames 0–18. Small print 1 would fail even alone."
}

test "a text with just the frames that it needs would pass alone" {
  review = review_of([strip(:claim, "Free", 0, 5), terms(0, 20)])
  expect about_overload(review, review.overloads[0]).ends_with("Each would pass alone.")
}

test "a text that's never legible is an overload for as long as it's on screen" {
  review = review_of([TimedBox { ..strip(:price, "£5", 25, 75), size: 10 }])
  expect about_overload(review, review.overloads[0]) == "Price 1 is never legible."
  expect times(review, review.stretch_of(review.overloads[0])) == "1.00 s to 3.00 s"
}

test "a quotation stays on one line" {
  review = review_of([strip(:small_print, "Over\r\n18s\u{2028}only", 0, 99)])
  expect queries(review)[0].starts_with("Small print 1 (“Over 18s only”) isn't linked")
}

test "blank and unlinked boxes are queried, and don't fail the review" {
  review = review_of([strip(:claim, "", 0, 9), strip(:small_print, "18+", 0, 9, row: 1)])
  expect review.passes()
  expect queries(review) == [
    "Claim 1 has no words yet.",
    "Small print 1 (“18+”) isn't linked, so it wasn't checked against any claim.",
  ]
}

test "any kind of text is queried if it's blank, but a picture isn't" {
  kind = each(Kind.all)
  expected: List<Text> = if kind == :picture { [] } else { ["{kind.label} 1 has no words yet."] }
  expect queries(review_of([strip(kind, " ", 0, 9)])) == expected
}

type Length = Int where 1 <= it <= 25

// At 100 px, a box holds 18 Ws across the picture, and 8 lines down it.
test "a text of any kind is queried by name just if it's too wide or too tall for the picture" (
  drawn: [(Kind, Length, Length); 3],
) {
  boxes = drawn.map(((kind, letters, lines)) => {
    TimedBox { ..strip(kind, ("W".repeat(letters) + "\n").repeat(lines), 0, 9), size: 100 }
  })

  review = review_of(boxes)
  said = queries(review)
  for at, (kind, letters, lines) in drawn {
    expect said.any(it => it.starts_with("{name_of(review.ad, at)} won't fit"))
      == (kind != :picture and (letters > 18 or lines > 8))
  }
}

expect verdict(review_of([])) == "Nothing to read yet"

test "a condition in Japanese doesn't pass as one word without a query" {
  japanese = TimedBox { ..terms(0, 10), text: "新規のお客様のみ。在庫がなくなり次第終了します。" }
  expect queries(review_of([strip(:claim, "Free", 0, 10), japanese])) == [
    "Small print 1 was counted as 1 word, but its language has no spaces between words. "
      + "It may need more time than this review allows.",
  ]
}

test "a text of any kind is queried just if some of it is written without spaces" {
  kind = each(Kind.all)
  unspaced = [
    "仅限新客户", "おはよう", "セール", "ลูกค้าใหม่", "ລູກຄ້າໃໝ່", "អតិថិជនថ្មី", "ဖောက်သည်", "ཚོང་མགྲོན",
  ]
  spaced = ["Voilà", "Скидка", "신규 고객", "عرض خاص", "नए ग्राहक", "★ 🚀"]
  for words in unspaced[..] + spaced {
    said = queries(review_of([strip(kind, "£5 {words} 18+", 0, 99)]))
    expect said.any(it => it.contains("no spaces")) == (kind != :picture and unspaced.has(words))
    expect said.any(it => it.contains("isn't linked")) == (kind == :small_print)
  }
}

test "a text that goes short is told that its other runs weren't counted, if it has any" {
  var ad = ad_of([terms(0, 5)])
  _ = again(edit ad, 1, 5, 10)
  opening = "Small print 1 (“Subject to our terms”) needs 10 more frames (0.40 s). "
    + "The reader finishes 2 of 4 words."
  expect about_shortfall(Review(ad, brisk), 0) == opening

  _ = again(edit ad, 1, 11, 99)
  review = Review(ad, brisk)
  expect about_shortfall(review, 0)
    == "{opening} It's read in Small print 1a's run, frames 0–9, and its other runs weren't counted."
  expect about_overload(review, review.overloads[0])
    == "In its marked run, Small print 1 is legible only in frames 0–9."
}

test "a text that's legible only in a run where it isn't read isn't called never legible" {
  var ad = ad_of([TimedBox { ..strip(:price, "£5", 25, 50), size: 10 }])
  _ = again(edit ad, 1, 50, 75)
  last = again(edit ad, 1, 100, 125)
  expect verdict(Review(ad, brisk)) == "Some text is never legible"

  ad.update(TimedBox { ..last, size: 60 })
  review = Review(ad, brisk)
  expect verdict(review) == "Some text is never legible where it's read"
  expect about_overload(review, review.overloads[0])
    == "In its marked run, Price 1 is never legible."
  expect times(review, review.stretch_of(review.overloads[0])) == "1.00 s to 3.00 s"
}

test "a miss counts all of its headline's runs, and names the showings that really cover it" {
  var ad = ad_of([strip(:claim, "Free", 0, 50), terms(0, 50), strip(:price, "£5", 0, 50, row: 2)])
  _ = again(edit ad, 1, 100, 120)
  ad.update(TimedBox { ..again(edit ad, 2, 105, 120), area: ad.boxes[2].area })
  _ = again(edit ad, 3, 118, 130)
  _ = ad.add(strip(:picture, "Where the first showing was", 100, 120, row: 1))
  review = Review(ad, brisk)
  expect about_miss(review, review.misses[0])
    == "Small print 1 (“Subject to our terms”) qualifies Claim 1 (“Free”), but can't be read in 7 "
      + "of that line's 70 frames (frames 100–104 and 118–119). "
      + "It's off screen for 5 frames and covered by Price 1b for 2 frames."
}

test "a text is queried once, but a showing that won't fit is queried by its own name" {
  var ad = ad_of([strip(:small_print, "新規のお客様のみ", 0, 9), strip(:claim, "", 0, 9, row: 1)])
  ad.update(TimedBox { ..again(edit ad, 1, 50, 59), size: 400 })
  _ = again(edit ad, 2, 70, 79)
  expect queries(Review(ad, brisk)).map(it => it.words().list()[..4].join(" ")) == [
    "Small print 1 (“新規のお客様のみ”)",
    "Small print 1 was",
    "Claim 1 has no",
    "Small print 1b won't",
  ]
}

test "a card is told of each missed run in which its turn is too short, and of no other" {
  var ad = ad_of([strip(:price, "£5", 0, 50), card(0, 30), card(31, 40)])
  for (id, start, end) in [(Size(3), Size(42), Size(50)), (1, 100, 110), (3, 100, 110)] {
    _ = again(edit ad, id, start, end)
  }

  review = Review(ad, brisk)
  expect review.misses.map(miss => short_turns(review, miss).join(" ")) == [
    "In frames 100–109 its turn is too short: it had 0 frames with Price 1, and needed 20.",
    "In frames 0–49 its turn is too short: it had 9 frames with Price 1, and needed 20. "
      + "That's its best run there, since separate runs aren't added up.",
  ]
}

// Whether the showing that's nearest to being legible is covered, and whether it's too small. One
// that's only too small is nearer than one that's only covered.
fn faults_in_frame(ad: Ad, text: Size, least: Int, frame: Size) -> (Bool, Bool) {
  var faults = List<(Bool, Bool)>()
  for at, box in ad.boxes {
    if box.text_id() != ad.boxes[text].text_id() or not box.span.has(frame) { continue }
    is_covered = ad.boxes[at + 1..].any(it => it.span.has(frame) and it.area.overlaps(box.area))
    faults.push((is_covered, box.size_at(frame) < least))
  }

  faults.sorted().first() else (false, false)
}

// The number of frames that follows a reason, which is 0 if that reason isn't given.
fn frames_given(said: Str, reason: Str) -> Int? {
  rest = said.cut_text(reason).1 else return 0
  (try rest.cut_text(" for ").1).cut(' ').0.to_int()
}

test "a text is said to be covered, and to be too small, for all the frames in which it is" {
  office = Office { ..brisk, least_headline_size: 50, least_small_print_size: 50 }
  var rng = random.new(8), with_both = 0
  for _ in 0..300 {
    review = review_of_sketches(busy_sketches(edit rng), 25, office)
    ad = review.ad
    short = ad.positions().filter(at => review.schedule.shortfall(at) > 0)
    told = short.map(at => (at, run_of(ad, at).frames(), about_shortfall(review, at)))
      + review.misses.map(miss => (miss.condition, miss.apart, about_miss(review, miss)))
    for (text, frames, said) in told.filter(it => ad.boxes[it.0].word_count() > 0) {
      faults = frames.map(frame => faults_in_frame(ad, text, 50, frame))
      expect frames_given(said, "covered by") == faults.count(it => it.0)
      expect frames_given(said, "smaller than") == faults.count(it => it.1)
      if faults.has((true, true)) { with_both += 1 }
    }
  }

  expect with_both > 20
}

test "of two covered showings, the reasons are those of the one that's large enough" {
  var ad = ad_of([strip(:claim, "Free", 0, 50), TimedBox { ..terms(0, 50), size: 20 }])
  area = strip(:picture, "", 0, 1, row: 5).area
  ad.update(TimedBox { ..again(edit ad, 2, 0, 30), size: 60, area })
  for row in [Size(1), 5] { _ = ad.add(strip(:picture, "Logo", 0, 30, row: row)) }
  expect why_illegible(Review(ad, brisk), 1, Span { start: 0, end: 50 }.frames())
    == "It's covered by Picture 2 for 30 frames and smaller than 30 px (font size) for 20 frames."
}

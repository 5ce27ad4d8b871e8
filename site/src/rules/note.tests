import ./ad { ad_of, strip }
import ./examples { reviewed }
import ./office { FrameRate, Measure, Office }
import ./review { Sketch, review_of, review_of_sketches, tangled, terms }
import ./showings
import ./timed_box { TimedBox }

const caution =
  "Each suggestion was checked by itself. They may clash, so the new cut needs another review."

test "the note says which text needs more time, and which condition misses its claim" {
  review = reviewed(:broadband)
  expect draft("Zoomfibre", review, remedies.suggest(review)).lines() == [
    "Review of on-screen text: Zoomfibre",
    "",
    "Too much to read. 1 overloaded stretch and 1 missed condition.",
    "",
    "1. Overload, 4.40 s to 12.00 s: 190 frames available, 248 needed. Claim 2, Small print 1, "
      + "Price 1 and Small print 2 compete for frames 110–299. Each would pass alone.",
    "Small print 2 (“24-month contract. £35 set-up fee. Price…”) needs 58 more frames (2.32 s). "
      + "The reader finishes 1 of 11 words.",
    "Suggested: Hold Small print 2 until frame 357.",
    "",
    "2. Small print 3 (“New customers only. While stocks last.”) qualifies Claim 3 (“Free speaker "
      + "when you join”), but can't be read in 40 of that line's 130 frames (frames 460–499). "
      + "It's covered by Picture 2 for 40 frames.",
    "Suggested: Bring Small print 3 to the front.",
    "",
    caution,
    "",
    "Rules applied: one text at a time, at 240 words a minute, with 400 ms to find each. Text "
      + "counts while it's uncovered and the font size is at least 44 px, or 30 px for small print, "
      + "in a 1080 px picture. Frames are numbered from 0, at 25 a second.",
  ]
}

test "the findings and the rules say what a least size measures, and a suggestion is a font size" {
  (measure, noun, share, font_size) = each(
    (Measure.font_size, "font size", "", 30),
    (Measure.capitals, "height of a capital", ", taken as 70% of the font size,", 43),
    (Measure.small_x, "height of a small x", ", taken as 50% of the font size,", 60),
  )

  boxes = [
    TimedBox { ..strip(:claim, "Free", 0, 99), size: 88 },
    TimedBox { ..terms(0, 99), size: 29 },
  ]
  review = Review(ad_of(boxes), Office { measure })
  lines = draft("", review, remedies.suggest(review)).lines()
  expect lines.count(it => it.ends_with("It's smaller than 30 px ({noun}) for 99 frames.")) == 2
  expect lines.count(
    it => it == "Suggested: Keep Small print 1 at a font size of {font_size} px or more."
  ) == 2
  expect lines[lines.size - 1].contains(
    "and the {noun}{share} is at least 44 px, or 30 px for small"
  )
}

test "a note on an advertisement that passes has no points" {
  lines = draft(" ", reviewed(:bakery), Remedies {}).lines()
  expect lines.size == 5 and lines[0].ends_with("untitled advertisement")
  expect lines[2].starts_with("One reader can read it all.")
}

test "the note names each card once, and only those that are ticked" {
  var ad = examples.offer_on_two_cards()
  ad.set_takes_turns(3, true)
  _ = ad.show_again(3, ad.boxes[2].span)
  expect draft("", Review(ad, Office {}), Remedies {}).contains(
    "Cards that take turns: Small print 2 (“Price rises by £4 every April.”). A card is excused"
  )
}

test "the note has every fault, by this office's rules and at this advertisement's rate" {
  review = tangled()
  expect draft("Tangle", review, remedies.suggest(review)).split_text("\n\n").map(it => it.lines())
    == [
      ["Review of on-screen text: Tangle"],
      ["Too much to read. 3 overloaded stretches and 2 missed conditions."],
      [
        "1. Overload, 1.00 s to 2.20 s: 36 frames available, 60 needed. Price 1 and Claim 2 compete "
          + "for frames 30–65. Claim 2 would fail even alone.",
        "Price 1 (“Just £5 today”) needs 9 more frames (0.30 s). The reader finishes 2 of 3 words.",
        "Claim 2 (“Best in town”) needs 15 more frames (0.50 s). The reader finishes 1 of 3 words.",
        "Suggested: Hold Claim 2 until frame 89.",
      ],
      [
        "2. Overload, 4.00 s to 7.00 s: 0 frames available, 21 needed. Small print 2 is never legible.",
        "Small print 2 (“Over 18s”) needs 21 more frames (0.70 s). The reader finishes 0 of 2 words. "
          + "It's smaller than 25 px (font size) for 90 frames.",
        "Suggested: Keep Small print 2 at a font size of 25 px or more.",
      ],
      [
        "3. Overload, 8.00 s to 10.50 s: 65 frames available, 96 needed. Claim 1 and Small print 1 "
          + "compete for frames 240–259 and 270–314. Each would pass alone.",
        "Small print 1 (“Only with a new line rental”) needs 31 more frames (1.03 s). The reader "
          + "finishes 2 of 6 words. It's covered by Picture 1 for 10 frames.",
        "Suggested: Hold Small print 1 until frame 345.",
      ],
      [
        "4. Small print 1 (“Only with a new line rental”) qualifies Claim 1 (“Free for a year”), but "
          + "can't be read in 10 of that line's 75 frames (frames 260–269). It's covered by Picture 1 "
          + "for 10 frames.",
        "Suggested: Bring Small print 1 to the front.",
      ],
      [
        "5. Small print 1 (“Only with a new line rental”) qualifies Price 1 (“Just £5 today”), but "
          + "can't be read in any of that line's 36 frames (frames 30–65). It's off screen for 36 frames.",
        "Suggested: Show Small print 1 in frames 30–314.",
      ],
      [caution],
      ["Query: Small print 2 (“Over 18s”) isn't linked, so it wasn't checked against any claim."],
      [
        "Rules applied: one text at a time, at 200 words a minute, with 100 ms to find each. Text "
          + "counts while it's uncovered and the font size is at least 50 px, or 25 px for small "
          + "print, in a 1080 px picture. Frames are numbered from 0, at 30 a second.",
      ],
    ]
}

const punctuation = ascii_set("().:")

// The numbers in a sentence, in order, and in hundredths.
fn numbers_in(sentence: Str) -> List<Int> {
  sentence.replace(",", "").words().list().filter_map(word => {
    ((try word.trim_chars(punctuation).to_float()) * 100.0).round().to_int()
  })
}

fn is_time_of(hundredths: Int, frames: Int, rate: Int) -> Bool {
  2 * (hundredths * rate - frames * 100).abs() <= rate
}

test "the note's numbers are the review's, whatever the rules and the rate" (
  drawn: List<Sketch>,
  rate: FrameRate,
  office: Office,
) {
  review = review_of_sketches(drawn, rate, office)
  lines = draft("", review, Remedies {}).lines()
  headings = lines.filter(line => line.contains(". Overload, ")).map(line => numbers_in(line))
  for overload in review.overloads {
    stretch = review.stretch_of(overload)
    expect headings.any(numbers => {
      is_time_of(numbers[1], stretch.start, rate)
        and is_time_of(numbers[2], stretch.end, rate)
        and numbers[3..5] == [overload.available.size * 100, overload.needed * 100]
    })
  }

  for at in showings.marked_showings(review.ad) {
    opening = "{phrases.cited(review.ad, at)} needs "
    said = lines.filter_map(line => numbers_in(try line.strip_prefix(opening)))
    lack = review.schedule.shortfall(at)
    expect said.map(numbers => numbers[0] / 100) == [lack].filter(it => it > 0)
    expect said.all(numbers => is_time_of(numbers[1], lack, rate))
  }

  (headline, small_print) = (office.least_headline_size, office.least_small_print_size)
  expect numbers_in(lines[lines.size - 1]).map(number => number / 100)
    == [Int(office.words_a_minute), office.notice_ms, headline, small_print, 1080, 0, rate]
}

// Each text needs 20 frames, so 30 are too few for both.
test "a note whose suggestions want the same frames doesn't offer them as a cure" {
  review = review_of([strip(:claim, "a b c d", 0, 10), strip(:price, "a b c d", 0, 10, row: 1)])
  lines = draft("", review, remedies.suggest(review)).lines()
  expect lines.has("Suggested: Hold Claim 1 until frame 29.")
  expect lines.has("Suggested: Hold Price 1 until frame 29.")
  expect lines.has(caution)
}

test "a note has the caution just if it makes several suggestions" (
  drawn: List<Sketch>,
  office: Office,
) {
  review = review_of_sketches(drawn, 25, office)
  lines = draft("", review, remedies.suggest(review)).lines()
  expect lines.has(caution) == (lines.count(line => line.starts_with("Suggested: ")) > 1)
}

import random
import test_tabs { BrowserTab, becomes_true, css, open_tab, role }
import ../helpers {
  accept, are_over, enter, figures, flagged, open_offer, open_review, open_rules, passes,
  put_on_desk, set, share_of,
}
import ../rules/ad { strip }
import ../rules/examples { contract_offer }
import ../rules/geometry { Area, spans_of }
import ../rules/office { Office }
import ../rules/review { Review, Sketch, review_of_sketches, tangled }
import ../rules/timed_box { Kind, TimedBox }

with test_tabs

test "the overload names its frames, and the text that needs more time" {
  tab = open_tab("/")
  expect tab.is_visible("Too much to read")
  expect tab.is_visible("1 overloaded stretch and 1 missed condition.")
  expect tab.texts(css(".overload h3")) == ["Overload, 4.40 s to 12.00 s"]
  expect tab.texts(css(".overload .figure")) == ["190 frames", "248 frames"]
  expect tab.texts(css(".overload .scale i:not(.available)")) == ["42", "92", "35", "79"]
  expect tab.texts(css(".overload p")) == [
    "Claim 2, Small print 1, Price 1 and Small print 2 compete for frames 110–299. "
      + "Each would pass alone.",
    "Small print 2 (“24-month contract. £35 set-up fee. Price…”) needs 58 more frames (2.32 s). "
      + "The reader finishes 1 of 11 words.",
  ]
}

test "a missed condition leads to the frame where it goes missing" {
  tab = open_tab("/")
  expect tab.texts(css(".miss h3")) == ["A condition misses Claim 3"]
  expect tab.has_text(css(".miss p"), "in 40 of that line's 130 frames (frames 460–499)")
  tab.click("Go to frame 460")
  expect tab.texts(css(".tag.fault")) == ["Covered"]
  tab.click("Previous frame")
  expect tab.count(css(".tag.fault")) == 0
}

test "every overload and miss is listed, with its own figures and suggestion" {
  tab = open_review(tangled())
  expect tab.texts(css(".finding h3")) == [
    "Overload, 1.00 s to 2.20 s",
    "Overload, 4.00 s to 7.00 s",
    "Overload, 8.00 s to 10.50 s",
    "A condition misses Claim 1",
    "A condition misses Price 1",
  ]
  expect figures(tab)
    == ["36 frames", "60 frames", "0 frames", "21 frames", "65 frames", "96 frames"]
  expect tab.texts(css(".finding header button")).map(it => it.replace("Go to frame ", ""))
    == ["30", "120", "240", "260", "30"]
  expect tab.texts(css(".overload p:not(.muted)")).map(it => Text(it.cut_text(" (").0))
    == ["Price 1", "Claim 2", "Small print 2", "Small print 1"]

  expect becomes_true(10s, () => tab.count(css(".remedy")) > 0)
  expect tab.texts(css(".remedy")) == [
    "Hold Claim 2 until frame 89",
    "Keep Small print 2 at a font size of 25 px or more",
    "Hold Small print 1 until frame 345",
    "Bring Small print 1 to the front",
    "Show Small print 1 in frames 30–314",
  ]
}

// One tab is shown all of these in turn, so anything that's left over from the last would show up.
test "the findings and the timeline have all that the review found, in many advertisements" {
  set_time_limit(120s)
  tab = open_tab("/")
  var rng = random.new(1), most_overloads = 0, most_misses = 0
  for _ in 0..30 {
    drawn = List.filled_by(6, _ => Sketch {
      kind: [Kind.claim, :price, :small_print, :small_print, :picture][rng.below(5)],
      words: rng.below(7),
      start: rng.below(7),
      length: rng.below(4),
      row: rng.below(7),
      shrinks: rng.below(3) == 0,
      link: rng.below(7),
    })

    review =
      review_of_sketches(drawn, 1 + rng.below(60), Office { words_a_minute: 30 + rng.below(600) })
    put_on_desk(tab, review)
    expect_shown(tab, review)
    most_overloads = max(most_overloads, review.overloads.size)
    most_misses = max(most_misses, review.misses.size)
  }

  expect most_overloads >= 4 and most_misses >= 2
}

fn expect_shown(tab: BrowserTab, review: Review) {
  expect figures(tab).map(it => Text(it.cut(' ').0))
    == faults.overloads_in_order(review)
      .flat_map(it => [it.available.size.with_commas(), it.needed.with_commas()])
  expect_titles(tab, review)
  expect are_over(tab, ".band", review.overloads.flat_map(it => ranges(it.available)))
  expect tab.count(css(".miss")) == review.misses.size
  expect are_over(tab, ".box-row .gap", review.misses.flat_map(it => ranges(it.apart)))
  expect (tab.count(css(".verdict.failing")) == 0) == review.passes()
}

// Each overload's figures are on the timeline, in the findings' order, and clear of the others'.
fn expect_titles(tab: BrowserTab, review: Review) {
  expect tab.texts(css(".band-title"))
      .flat_map(title => title.replace(",", "").words().list().filter_map(it => it.to_int()))
    == faults.overloads_in_order(review).flat_map(it => [Int(it.needed), it.available.size])
  if review.overloads.is_empty() { return }
  titles = tab.bounding_boxes(css(".band-title"))
  expect titles.all(title => titles.count(other => other.overlaps(title)) == 1)
  expect not tab.overflows_horizontally(css(".band-title"))
}

fn ranges(frames: [Size]) -> List<Text> {
  spans_of(frames).map(span => "{span.start}–{span.end - 1}")
}

test "taking both suggestions makes the advertisement pass" {
  tab = open_tab("/")
  accept(tab, "Hold Small print 2 until frame 357")
  expect tab.is_visible("1 missed condition.")
  accept(tab, "Bring Small print 3 to the front")
  expect passes(tab)
  expect tab.has_text(css(".finding"), "busy for 380 of 500 frames")  // 42 + 248 + 42 + 48
  expect tab.count(css(".band, .gap:not(.swatch)")) == 0
}

test "a suggestion to enlarge letters that shrink changes only the size that's too small" {
  tab = open_offer(price: (100, 599), terms: (100, 599))
  set(tab, "Small print 1", "Font size (px)", "36")
  enter(tab, "Font size at the end", "20")
  expect flagged(tab) == ["Small print 1: frames 288–599"]
  accept(tab, "Keep Small print 1 at a font size of 30 px or more")
  expect (tab.value("Font size (px)"), tab.value("Font size at the end")) == ("36", "30")
  expect passes(tab)
}

test "a suggestion is withdrawn at a change, so that it can't overwrite that change" {
  tab = open_tab("/")
  advice = "Bring Small print 3 to the front"
  expect becomes_true(10s, () => tab.is_visible(advice))
  tab.click(role(:button, "Claim 1"))
  tab.type("Last frame", "80")
  tab.press("enter")
  expect not tab.is_visible(advice)
  accept(tab, advice)
  expect tab.value("Last frame") == "80" and tab.is_visible("1 overloaded stretch.")
}

test "a suggestion is withdrawn when the rules change, since it was checked under the old ones" {
  tab = open_rules()
  expect becomes_true(10s, () => tab.is_visible("Hold Small print 2 until frame 357"))
  enter(tab, "Words a minute", "300")
  expect not tab.is_visible("Hold Small print 2 until frame 357")
  accept(tab, "Hold Small print 2 until frame 314")  // It lacks 205 - 190 frames.
}

test "an overload's two bars are on one scale" {
  tab = open_tab("/")
  expect share_of(tab, ".budget .available", ".scale:has(.available)") == 77.0   // 190 of 248
  expect share_of(tab, ".budget .kind-price", ".scale:has(.available)") == 14.0  // 35 of 248
}

// The small print is too small in all of 100–599, and is covered from `start` up to `end`.
fn open_small_and_covered(start: Size, end: Size) -> BrowserTab {
  var ad = contract_offer(price_end: 600, terms_end: 600).ad
  ad.update(TimedBox { ..copy ad.boxes[1], size: 24 })
  area = Area { x: 0, y: 780, width: 1920, height: 120 }
  _ = ad.add(TimedBox { ..strip(:picture, "Logo", start, end), area })
  open_review(Review(ad, Office {}))
}

test "small print that's too small and covered is given both reasons, each with its frames" {
  (start, end) = each((Size(100), Size(600)), (Size(200), Size(300)))
  tab = open_small_and_covered(start, end)
  reasons = "It's covered by Picture 1 for {end - start} frames and smaller than 30 px (font size) "
    + "for 500 frames."
  for finding in [".overload", ".miss"] { expect tab.has_text(css(finding), reasons) }
  expect figures(tab) == ["0 frames", "60 frames"]
  expect tab.has_text(css(".miss"), "in any of that line's 500 frames (frames 100–599)")
  tab.type("Playhead", "250")
  expect tab.texts(css(".tag.fault")) == ["Covered and too small"]
  tab.click("Draft note")
  expect tab.texts(css(".note"))[0].split_text(reasons).list().size == 3
}

test "only a missed condition counts the frames in which its small print is off screen" {
  tab = open_small_and_covered(200, 300)
  set(tab, "Small print 1", "First frame", "150")
  reasons = "covered by Picture 1 for 100 frames and smaller than 30 px (font size) for 450 frames."
  expect tab.texts(css(".miss p"))[0].ends_with(". It's off screen for 50 frames, {reasons}")
  expect tab.texts(css(".overload p:not(.muted)"))[0].ends_with(". It's {reasons}")
}

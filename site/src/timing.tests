// A new frame rate or length. What a cut does to letters that change size is in cut_letters.tests.
import test_tabs { BrowserTab, css, open_tab }
import ./helpers {
  are_over, bar_of, enter, enter_length, expect_to_last, figures, flagged, length_field, open_offer,
  open_review, open_rules, passes, pick, put_on_desk, rows, saved_work, show_again, table_of,
  toggle_tick,
}
import ./rules/ad { strip }
import ./rules/examples { contract_offer }
import ./rules/geometry { Span }
import ./rules/office { Office }
import ./rules/review { Review, review_of, terms }
import ./rules/timed_box { TimedBox }

with test_tabs

test "a new frame rate keeps the times and the playhead" {
  tab = open_rules()
  tab.type("Playhead", "100")
  tab.type("Frames a second", "50")
  expect figures(tab) == ["380 frames", "494 frames"]  // 83 + 183 + 70 + 158
  expect tab.is_visible("frame 200")
  expect tab.has_text(css(".inspector"), "ten words need 145 frames.")
}

test "undoing a longer length keeps the playhead in the advertisement" {
  tab = open_rules()
  enter(tab, "Length (seconds)", "30")
  tab.type("Playhead", "749")
  tab.click("Undo")
  expect tab.is_visible("frame 499")
}

const rounding_notice =
  "Rounding to 24 frames a second has changed the findings. Undo puts every frame back."

test "a new frame rate doesn't clear a missed condition without a word" {
  tab = open_review(review_of([strip(:claim, "Free", 12, 100), terms(13, 100)]))
  tab.click("Rules")
  tab.type("Frames a second", "24")
  expect passes(tab) and tab.is_visible(rounding_notice)
  tab.click("Undo")
  expect tab.is_visible("1 missed condition.")
}

// What's at fault, without the frames, which any new rate changes.
fn faults(tab: BrowserTab) -> List<Text> {
  tab.texts(css(".overload p:not(.muted), .miss p"))
    .map(it => Text(it.cut_text(" needs ").0.cut_text(", but ").0))
}

// A text needs 5 frames a word at 25 frames a second, and 4.8 at 24. Frames 12 and 13 become one.
test "a new frame rate is announced just if it adds or clears a fault" {
  set_time_limit(120s)
  tab = open_tab("/")
  var announced = List<Bool>()
  for (claim_end, terms_start, terms_end) in [
    (100, 12, 100), (100, 13, 100), (100, 14, 100), (37, 12, 37), (36, 11, 36), (36, 12, 36),
    (38, 12, 37),
  ] {
    put_on_desk(tab, review_of([
      strip(:claim, "Free", 12, claim_end),
      terms(terms_start, terms_end),
    ]))
    tab.reload()
    before = faults(tab)
    tab.click("Rules")
    tab.type("Frames a second", "24")
    announced.push(tab.is_visible(rounding_notice))
    expect announced.last() == (faults(tab) != before)
  }

  expect announced == [false, true, false, true, true, false, true]
}

const notices = ".toast[data-kind=info]"

test "a shorter length cuts the boxes and moves the playhead, and a longer one does neither" {
  set_time_limit(120s)
  tab = open_offer(price: (100, 599), terms: (100, 599))
  tab.type("Playhead", "700")
  enter_length(tab, "20")
  expect are_over(tab, ".bar", ["100–499", "100–499"]) and passes(tab)
  expect table_of(tab) == "Price 1 | 35 | 400 | Small print 1 | 60 | 400"
  expect tab.is_visible("frame 499")
  expect tab.is_visible("Cut to 20 s: 2 boxes shortened and 0 left out. Undo brings them back.")

  tab.click("Undo")
  expect tab.value(length_field) == "30" and are_over(tab, ".bar", ["100–599", "100–599"])
  expect tab.is_disabled("Undo") and tab.is_visible("frame 499")
  tab.click("Redo")
  expect tab.value(length_field) == "20" and are_over(tab, ".bar", ["100–499", "100–499"])

  enter_length(tab, "30")
  expect are_over(tab, ".bar", ["100–499", "100–499"]) and tab.is_visible("frame 499")
  expect tab.count(css(notices)) == 1
}

test "a cut that changes no box has no notice, and moves only a playhead that's past the end" {
  tab = open_offer(price: (100, 299), terms: (100, 299))
  tab.type("Playhead", "400")
  enter_length(tab, "20")
  expect tab.is_visible("frame 400")
  for seconds in ["12", "30"] {
    enter_length(tab, seconds)
    expect tab.value(length_field) == seconds and tab.is_visible("frame 299")
  }

  expect tab.count(css(".toast")) == 0
}

fn expect_too_little_is_left(tab: BrowserTab) {
  tab.click("Rules")
  expect tab.value(length_field) == "10" and are_over(tab, ".bar", ["180–249", "180–249"])
  expect figures(tab) == ["70 frames", "95 frames"]
  expect tab.has_text(
    css(".overload"),
    "Small print 1 (“24-month contract. £35 set-up fee. New…”) needs 25 more",
  )
}

test "a cut that leaves too little is an overload, also after Open, Recent and a reload" {
  set_time_limit(120s)
  tab = open_offer(price: (180, 599), terms: (180, 599))
  expect passes(tab)
  enter_length(tab, "10")
  expect_too_little_is_left(tab)

  expect_to_last(tab, "Test (2 boxes)", () => expect_too_little_is_left(tab))
  tab.click("Draft note")
  expect tab.has_text(css(".note"), "frames 180–249")
}

test "a box that ends on the last frame stays, and one that starts on it keeps that frame" {
  var ad = contract_offer(price_end: 300, terms_end: 300).ad
  for (start, end) in [(400, 500), (499, 600), (500, 600)] {
    _ = ad.add(strip(:picture, "Logo", start, end))
  }

  tab = open_review(Review(ad, Office {}))
  for wrong in ["0", "181"] {
    enter_length(tab, wrong)
    expect tab.is_visible("Give a whole number of seconds, from 1 to 180.")
    expect tab.value(length_field) == "30" and saved_work(tab).submission.ad == ad
  }

  enter_length(tab, "20")
  expect rows(tab) == "Price 1, Small print 1, Picture 1, Picture 2"
  expect are_over(tab, ".bar", ["100–299", "100–299", "400–499", "499–499"])
  expect tab.is_visible("Cut to 20 s: 1 box shortened and 1 left out. Undo brings them back.")
}

test "an end card is left out with its mark, and Undo brings back both" {
  set_time_limit(120s)
  tab = open_offer(price: (100, 299), terms: (100, 299))
  for name in ["Small print 1", "Price 1"] { show_again(tab, name, "700") }
  tab.click("Read it here")
  before = saved_work(tab)
  enter_length(tab, "20")
  expect rows(tab) == "Price 1, Small print 1" and passes(tab)
  expect are_over(tab, "[data-name='Price 1'] .attention", ["100–134"])
  expect tab.is_visible("Cut to 20 s: 0 boxes shortened and 2 left out. Undo brings them back.")
  pick(tab, "Small print 1")
  expect tab.has_text(css(".links .chip"), "Price 1")

  tab.click("Undo")
  expect rows(tab) == "Price 1a, Small print 1a, Small print 1b, Price 1b"
  expect tab.count(css("[data-name='Price 1b'] .read-here")) == 1 and saved_work(tab) == before
}

// The price is in 100–599, its first card in 100–199 and 200–299, and its second in 300–599.
fn open_cards() -> BrowserTab {
  var ad = contract_offer(price_end: 600, terms_end: 200).ad
  _ = ad.show_again(2, Span { start: 200, end: 300 })
  (text, span) = ("Price rises by £4 every April.", Span { start: 300, end: 600 })
  ad.link(ad.add(TimedBox { ..copy ad.boxes[1], text, span }), [1])
  tab = open_review(Review(ad, Office {}))
  for name in ["Small print 1b", "Small print 2"] { toggle_tick(tab, name) }
  expect passes(tab)
  tab
}

test "a card that's cut short passes for as long as it has its turn" {
  set_time_limit(120s)
  tab = open_cards()
  before = saved_work(tab)
  enter_length(tab, "14")
  expect bar_of(tab, "Small print 2") == "300–349" and passes(tab)
  enter_length(tab, "13")
  expect figures(tab) == ["25 frames", "48 frames"]
  expect flagged(tab) == ["Small print 2: frames 100–299"]
  for _ in 0..2 { tab.click("Undo") }
  expect saved_work(tab) == before
}

test "a price can't be made to pass by cutting off the whole of its condition" {
  set_time_limit(120s)
  tab = open_cards()
  tab.type("Playhead", "700")
  before = saved_work(tab)
  enter_length(tab, "12")
  expect tab.texts(css(".toast")).size == 1
    and tab.is_visible(
      "A cut to 12 s would show Price 1 without its condition, Small print 2. "
        + "To cut it anyway, move, unlink or delete Small print 2 first."
    )
  expect tab.value(length_field) == "30" and tab.is_visible("frame 700")
  expect saved_work(tab) == before

  pick(tab, "Small print 2")
  tab.press_in("Is a condition of", "backspace")
  enter_length(tab, "12")
  expect rows(tab) == "Price 1, Small print 1a, Small print 1b"
}

test "small print whose price is left out is queried, until Undo links it again" {
  tab = open_offer(price: (600, 749), terms: (400, 749))
  before = saved_work(tab)
  enter_length(tab, "20")
  expect rows(tab) == "Small print 1" and bar_of(tab, "Small print 1") == "400–499"
  expect passes(tab) and tab.has_text(css(".query"), "isn't linked")
  tab.click("Undo")
  expect saved_work(tab) == before and tab.count(css(".query")) == 0
}

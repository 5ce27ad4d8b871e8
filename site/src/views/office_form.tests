import json
import test_tabs { BrowserTab, becomes_true, css, open_tab, role, wait }
import ../helpers {
  are_over, bar_of, enter, expect_to_last, figures, flagged, frames_of, length_field, open_file,
  open_offer, open_review, open_rules, passes, pick, pull, put_on_desk, rows, saved_work, set,
  show_again, table_of, toggle_tick,
}
import ../rules/ad { strip }
import ../rules/examples { contract_offer }
import ../rules/geometry { Area, Span }
import ../rules/office { Office }
import ../rules/review { Review, review_of, terms }
import ../rules/timed_box { TimedBox }

with test_tabs

test "the office's speed and finding time set the frames that are needed" {
  tab = open_rules()
  enter(tab, "Words a minute", "300")
  expect figures(tab) == ["190 frames", "205 frames"]  // 33 words at 5, and 4 texts at 10.
  expect tab.has_text(css(".inspector"), "ten words need 60 frames.")
  enter(tab, "Time to find (ms)", "0")
  expect figures(tab) == []
  expect tab.is_visible("Readable, but a condition is adrift")
}

test "each size rule applies to its own kind of text" {
  tab = open_rules()
  enter(tab, "Claims, prices (px)", "105")
  expect tab.is_visible("Claim 2 is never legible.")
  tab.click("Undo")
  enter(tab, "Small print (px)", "41")
  expect figures(tab) == ["0 frames", "92 frames", "0 frames", "79 frames", "0 frames", "48 frames"]
  expect tab.count(css(".miss")) == 3
}

const measure_field = "Least sizes measure"

fn measure_by(tab: BrowserTab, label: Str) {
  tab.click("Rules")
  tab.type(measure_field, label)
}

test "capitals of 30 px take a font size of 43" {
  tab = open_offer()
  measure_by(tab, "Capitals")
  expect tab.has_text(
    css(".inspector"),
    "The height of a capital is taken as 70% of the font size.",
  )
  set(tab, "Small print 1", "Font size (px)", "43")
  expect passes(tab)

  set(tab, "Small print 1", "Font size (px)", "42")
  expect tab.is_visible("Some text is never legible") and figures(tab) == ["0 frames", "60 frames"]
  expect tab.has_text(
    css(".miss"),
    "(frames 100–399). It's smaller than 30 px (height of a capital)",
  )
  advice = "Keep Small print 1 at a font size of 43 px or more"
  expect becomes_true(10s, () => tab.texts(css(".remedy")) == [advice, advice])
  tab.click(css(".overload .remedy"))
  expect passes(tab) and tab.value("Font size (px)") == "43"
}

test "a small x is half the font size, and the choice outlasts Open and a reload" {
  set_time_limit(120s)
  tab = open_offer()
  measure_by(tab, "Small x")
  set(tab, "Small print 1", "Font size (px)", "60")
  set(tab, "Price 1", "Font size (px)", "88")
  expect passes(tab)

  set(tab, "Price 1", "Font size (px)", "87")
  expect figures(tab) == ["0 frames", "35 frames"] and tab.count(css(".miss")) == 0
  expect becomes_true(10s, () => tab.is_visible("Keep Price 1 at a font size of 88 px or more"))
  tab.click("Draft note")
  expect tab.has_text(
    css(".note"),
    "the height of a small x, taken as 50% of the font size, is at least 44 px, or 30 px for small",
  )

  open_file(tab, json.encode(contract_offer()))
  tab.click("Rules")
  expect (tab.value("Advertisement's name"), tab.value(measure_field)) == ("Contract", "small_x")
  tab.reload()
  tab.click("Rules")
  expect tab.value(measure_field) == "small_x"
}

test "choosing a measure changes nothing else, and is one step to undo" {
  tab = open_offer()
  set(tab, "Small print 1", "Font size (px)", "60")
  enter(tab, "Font size at the end", "30")
  expect passes(tab)

  before = tab.stored(:unsent, "work") else ""
  measure_by(tab, "Capitals")
  expect tab.stored(:unsent, "work") == before.replace("font_size", "capitals")
  expect tab.is_visible("Readable, but a condition is adrift") and figures(tab) == []
  expect tab.has_text(css(".miss"), "(frames 270–399)")
  tab.click("Undo")
  expect tab.value(measure_field) == "font_size" and passes(tab)
}

test "work that was saved with no measure is measured by its font size" {
  tab = open_tab("/")
  office =
    `{"words_a_minute":240,"notice_ms":400,"least_headline_size":44,"least_small_print_size":40}`
  tab.store(
    :unsent,
    "work",
    "\{\"submission\":{json.encode(contract_offer())},\"office\":{office}}",
  )
  tab.reload()
  tab.click("Rules")
  expect (tab.value(measure_field), tab.value("Small print (px)")) == ("font_size", "40")
  expect passes(tab)
}

test "a speed that makes no sense is turned down" {
  tab = open_rules()
  enter(tab, "Words a minute", each("0", "", "2.5", "99999"))
  expect figures(tab) == ["190 frames", "248 frames"]
  expect tab.is_disabled("Undo")
}

test "a speed that's out of range is answered with the range" {
  tab = open_rules()
  enter(tab, "Words a minute", "5000")
  expect tab.is_visible("Give a whole number of words a minute, from 30 to 1000.")
  expect tab.value("Words a minute") == "240"
}

test "a new frame rate keeps the times and the playhead" {
  tab = open_rules()
  tab.type("Playhead", "100")
  tab.type("Frames a second", "50")
  expect figures(tab) == ["380 frames", "494 frames"]  // 83 + 183 + 70 + 158
  expect tab.is_visible("frame 200")
  expect tab.has_text(css(".inspector"), "ten words need 145 frames.")
}

test "undoing a longer length keeps the playhead in the advertisement" {
  tab = open_rules()
  enter(tab, "Length (seconds)", "30")
  tab.type("Playhead", "749")
  tab.click("Undo")
  expect tab.is_visible("frame 499")
}

const rounding_notice =
  "Rounding to 24 frames a second has changed the findings. Undo puts every frame back."

test "a new frame rate doesn't clear a missed condition without a word" {
  tab = open_review(review_of([strip(:claim, "Free", 12, 100), terms(13, 100)]))
  tab.click("Rules")
  tab.type("Frames a second", "24")
  expect passes(tab) and tab.is_visible(rounding_notice)
  tab.click("Undo")
  expect tab.is_visible("1 missed condition.")
}

// What's at fault, without the frames, which any new rate changes.
fn faults(tab: BrowserTab) -> List<Text> {
  tab.texts(css(".overload p:not(.muted), .miss p"))
    .map(it => Text(it.cut_text(" needs ").0.cut_text(", but ").0))
}

// A text needs 5 frames a word at 25 frames a second, and 4.8 at 24. Frames 12 and 13 become one.
test "a new frame rate is announced just if it adds or clears a fault" {
  set_time_limit(120s)
  tab = open_tab("/")
  var announced = List<Bool>()
  for (claim_end, terms_start, terms_end) in [
    (100, 12, 100), (100, 13, 100), (100, 14, 100), (37, 12, 37), (36, 11, 36), (36, 12, 36),
    (38, 12, 37),
  ] {
    put_on_desk(tab, review_of([
      strip(:claim, "Free", 12, claim_end),
      terms(terms_start, terms_end),
    ]))
    tab.reload()
    before = faults(tab)
    tab.click("Rules")
    tab.type("Frames a second", "24")
    announced.push(tab.is_visible(rounding_notice))
    expect announced.last() == (faults(tab) != before)
  }

  expect announced == [false, true, false, true, true, false, true]
}

const end_field = "Font size at the end"
const notices = ".toast[data-kind=info]"

fn set_length(tab: BrowserTab, seconds: Str) {
  tab.click("Rules")
  enter(tab, length_field, seconds)
}

test "a shorter length cuts the boxes and moves the playhead, and a longer one does neither" {
  set_time_limit(120s)
  tab = open_offer(price: (100, 599), terms: (100, 599))
  tab.type("Playhead", "700")
  set_length(tab, "20")
  expect are_over(tab, ".bar", ["100–499", "100–499"]) and passes(tab)
  expect table_of(tab) == "Price 1 | 35 | 400 | Small print 1 | 60 | 400"
  expect tab.is_visible("frame 499")
  expect tab.is_visible("Cut to 20 s: 2 boxes shortened and 0 left out. Undo brings them back.")

  tab.click("Undo")
  expect tab.value(length_field) == "30" and are_over(tab, ".bar", ["100–599", "100–599"])
  expect tab.is_disabled("Undo") and tab.is_visible("frame 499")
  tab.click("Redo")
  expect tab.value(length_field) == "20" and are_over(tab, ".bar", ["100–499", "100–499"])

  set_length(tab, "30")
  expect are_over(tab, ".bar", ["100–499", "100–499"]) and tab.is_visible("frame 499")
  expect tab.count(css(notices)) == 1
}

test "a cut that changes no box has no notice, and moves only a playhead that's past the end" {
  tab = open_offer(price: (100, 299), terms: (100, 299))
  tab.type("Playhead", "400")
  set_length(tab, "20")
  expect tab.is_visible("frame 400")
  for seconds in ["12", "30"] {
    set_length(tab, seconds)
    expect tab.value(length_field) == seconds and tab.is_visible("frame 299")
  }

  expect tab.count(css(".toast")) == 0
}

fn expect_too_little_is_left(tab: BrowserTab) {
  tab.click("Rules")
  expect tab.value(length_field) == "10" and are_over(tab, ".bar", ["180–249", "180–249"])
  expect figures(tab) == ["70 frames", "95 frames"]
  expect tab.has_text(
    css(".overload"),
    "Small print 1 (“24-month contract. £35 set-up fee. New…”) needs 25 more",
  )
}

test "a cut that leaves too little is an overload, also after Open, Recent and a reload" {
  set_time_limit(120s)
  tab = open_offer(price: (180, 599), terms: (180, 599))
  expect passes(tab)
  set_length(tab, "10")
  expect_too_little_is_left(tab)

  expect_to_last(tab, "Test (2 boxes)", () => expect_too_little_is_left(tab))
  tab.click("Draft note")
  expect tab.has_text(css(".note"), "frames 180–249")
}

test "a box that ends on the last frame stays, and one that starts on it keeps that frame" {
  var ad = contract_offer(price_end: 300, terms_end: 300).ad
  for (start, end) in [(400, 500), (499, 600), (500, 600)] {
    _ = ad.add(strip(:picture, "Logo", start, end))
  }

  tab = open_review(Review(ad, Office {}))
  for wrong in ["0", "181"] {
    set_length(tab, wrong)
    expect tab.is_visible("Give a whole number of seconds, from 1 to 180.")
    expect tab.value(length_field) == "30" and saved_work(tab).submission.ad == ad
  }

  set_length(tab, "20")
  expect rows(tab) == "Price 1, Small print 1, Picture 1, Picture 2"
  expect are_over(tab, ".bar", ["100–299", "100–299", "400–499", "499–499"])
  expect tab.is_visible("Cut to 20 s: 1 box shortened and 1 left out. Undo brings them back.")
}

test "an end card is left out with its mark, and Undo brings back both" {
  set_time_limit(120s)
  tab = open_offer(price: (100, 299), terms: (100, 299))
  for name in ["Small print 1", "Price 1"] { show_again(tab, name, "700") }
  tab.click("Read it here")
  before = saved_work(tab)
  set_length(tab, "20")
  expect rows(tab) == "Price 1, Small print 1" and passes(tab)
  expect are_over(tab, "[data-name='Price 1'] .attention", ["100–134"])
  expect tab.is_visible("Cut to 20 s: 0 boxes shortened and 2 left out. Undo brings them back.")
  pick(tab, "Small print 1")
  expect tab.has_text(css(".links .chip"), "Price 1")

  tab.click("Undo")
  expect rows(tab) == "Price 1a, Small print 1a, Small print 1b, Price 1b"
  expect tab.count(css("[data-name='Price 1b'] .read-here")) == 1 and saved_work(tab) == before
}

// The price is in 100–599, its first card in 100–199 and 200–299, and its second in 300–599.
fn open_cards() -> BrowserTab {
  var ad = contract_offer(price_end: 600, terms_end: 200).ad
  _ = ad.show_again(2, Span { start: 200, end: 300 })
  (text, span) = ("Price rises by £4 every April.", Span { start: 300, end: 600 })
  ad.link(ad.add(TimedBox { ..copy ad.boxes[1], text, span }), [1])
  tab = open_review(Review(ad, Office {}))
  for name in ["Small print 1b", "Small print 2"] { toggle_tick(tab, name) }
  expect passes(tab)
  tab
}

test "a card that's cut short passes for as long as it has its turn" {
  set_time_limit(120s)
  tab = open_cards()
  before = saved_work(tab)
  set_length(tab, "14")
  expect bar_of(tab, "Small print 2") == "300–349" and passes(tab)
  set_length(tab, "13")
  expect figures(tab) == ["25 frames", "48 frames"]
  expect flagged(tab) == ["Small print 2: frames 100–299"]
  for _ in 0..2 { tab.click("Undo") }
  expect saved_work(tab) == before
}

test "a price can't be made to pass by cutting off the whole of its condition" {
  set_time_limit(120s)
  tab = open_cards()
  tab.type("Playhead", "700")
  before = saved_work(tab)
  set_length(tab, "12")
  expect tab.texts(css(".toast")).size == 1
    and tab.is_visible(
      "A cut to 12 s would show Price 1 without its condition, Small print 2. "
        + "To cut it anyway, move, unlink or delete Small print 2 first."
    )
  expect tab.value(length_field) == "30" and tab.is_visible("frame 700")
  expect saved_work(tab) == before

  pick(tab, "Small print 2")
  tab.press_in("Is a condition of", "backspace")
  set_length(tab, "12")
  expect rows(tab) == "Price 1, Small print 1a, Small print 1b"
}

test "letters that grow are cut at the size that they had reached" {
  set_time_limit(120s)
  tab = open_offer(price: (199, 349), terms: (149, 349))
  set(tab, "Small print 1", "Font size (px)", "20")
  enter(tab, "Font size at the end", "60")
  expect passes(tab)
  before = saved_work(tab)
  set_length(tab, "10")
  expect bar_of(tab, "Small print 1") == "149–249" and flagged(tab) == []
  expect frames_of(tab, "[data-name='Small print 1'] .hatched") == "149–198"
  expect figures(tab) == ["51 frames", "95 frames"]
  expect tab.has_text(css(".overload"), "New…”) needs 44 more")
  tab.click("Box")
  expect ["Font size (px)", "Font size at the end", "Height"].map(field => tab.value(field))
    == ["20", "40", "162"]

  tab.click("Undo")
  expect saved_work(tab) == before
}

test "small print whose price is left out is queried, until Undo links it again" {
  tab = open_offer(price: (600, 749), terms: (400, 749))
  before = saved_work(tab)
  set_length(tab, "20")
  expect rows(tab) == "Small print 1" and bar_of(tab, "Small print 1") == "400–499"
  expect passes(tab) and tab.has_text(css(".query"), "isn't linked")
  tab.click("Undo")
  expect saved_work(tab) == before and tab.count(css(".query")) == 0
}

fn grow(tab: BrowserTab, size: Str, end_size: Str) {
  set(tab, "Small print 1", "Font size (px)", size)
  enter(tab, end_field, end_size)
}

// The small print starts at frame 0, so it's legible in all the frames after these.
fn expect_too_small_in(tab: BrowserTab, frames: Str, end_size: Str) {
  pick(tab, "Small print 1")
  expect frames_of(tab, "[data-name='Small print 1'] .hatched") == frames
  expect tab.value(end_field) == end_size and passes(tab)
}

test "letters keep their pace through a cut, Open, Recent, a reload and another cut" {
  set_time_limit(120s)
  tab = open_offer(price: (300, 599), terms: (0, 599))
  grow(tab, "24", "36")
  expect_too_small_in(tab, "0–299", "36")
  set_length(tab, "20")
  expect_too_small_in(tab, "0–299", "33")

  expect_to_last(tab, "Test (2 boxes)", () => expect_too_small_in(tab, "0–299", "33"))

  set_length(tab, "16")
  expect_too_small_in(tab, "0–299", "31")
  expect bar_of(tab, "Small print 1") == "0–399"
  enter(tab, end_field, "33")
  expect_too_small_in(tab, "0–265", "33")
}

// The small print grows from 30 to 70, and only the foot of its box is under the picture.
fn open_covered_at_foot() -> BrowserTab {
  var ad = contract_offer(terms_end: 750).ad
  ad.update(TimedBox { ..copy ad.boxes[0], span: Span { start: 200, end: 600 } })
  area = Area { x: 110, y: 890, width: 300, height: 100 }
  _ = ad.add(TimedBox { ..strip(:picture, "Logo", 200, 300), area })
  tab = open_review(Review(ad, Office {}))
  grow(tab, "30", "70")
  tab
}

test "a cut doesn't shrink a box out from under its cover" {
  set_time_limit(120s)
  tab = open_covered_at_foot()
  expect tab.value("Height") == "189" and flagged(tab) == ["Small print 1: frames 200–299"]
  set_length(tab, "20")
  for _ in 0..2 {
    pick(tab, "Small print 1")
    expect (tab.value("Height"), tab.value(end_field)) == ("189", "54")
    expect tab.has_text(css(".miss"), "(frames 200–299). It's covered by Picture 1 for 100 frames.")
    tab.reload()
  }
}

// Cut to 20 s, these letters go from 30 to 54 in frames 100–499. At their old pace their box is for
// 70 px, and has two lines.
fn open_cut_letters() -> BrowserTab {
  tab = open_covered_at_foot()
  tab.resize(1440, 1000)
  set_length(tab, "20")
  pick(tab, "Small print 1")
  tab
}

fn drag_bar(tab: BrowserTab, across: F64) {
  pull(tab, "[data-name='Small print 1'] .bar", across, 10.0)
  tab.pointer_up()
}

test "letters that were cut short keep their pace through any change but to frames or sizes" {
  set_time_limit(120s)
  tab = open_cut_letters()
  enter(tab, "Top", "700")
  enter(tab, "Width", "1650")
  enter(tab, "Last frame", "0499")
  tab.type("Wording", "Terms apply.")
  tab.click("Takes turns with other cards")
  drag_bar(tab, 0.0)
  pull(tab, "#stage [data-name='Small print 1']", 0.0, -20.0)
  tab.pointer_up()
  set_length(tab, "25")
  box = saved_work(tab).submission.ad.boxes[1]
  expect (box.size, box.end_size, box.uncut_length) == (30, 70, 650) and box.area.y < 700
}

// The newest small print's sizes in its first and last frames, and its height. These are then
// undone.
fn sizes_and_height(tab: BrowserTab) -> (Int, Int, Size) {
  box = saved_work(tab).submission.ad.boxes.last_where(it => it.kind == :small_print)
    else panic("there's small print")
  expect box.uncut_length is none
  tab.click("Undo")
  (box.size_at(box.span.start), box.size_at(box.span.end - 1), box.area.height)
}

test "new frames, sizes or a new rate work letters out afresh from the two sizes in their form" {
  set_time_limit(120s)
  tab = open_cut_letters()
  for (field, number, wanted) in [
    ("First frame", "101", (30, 54, Size(79))),
    ("Last frame", "498", (30, 54, 79)),
    ("Font size (px)", "31", (31, 54, 79)),
    (end_field, "70", (30, 70, 189)),
    (end_field, "", (30, 30, 44)),
  ] {
    enter(tab, field, number)
    expect sizes_and_height(tab) == wanted
  }

  drag_bar(tab, -50.0)
  expect sizes_and_height(tab) == (30, 54, 79)
  show_again(tab, "Small print 1", "450")
  expect sizes_and_height(tab) == (30, 54, 79)
  tab.click("Rules")
  tab.type("Frames a second", "50")
  expect sizes_and_height(tab) == (30, 54, 79)
}

import json
import test_tabs { BrowserTab, becomes_true, css, open_tab }
import ../desk { open_offer, open_review, put_on_desk }
import ../editor { pick }
import ../rules/ad { strip }
import ../rules/examples { contract_offer }
import ../rules/review { review_of, terms }
import ../submissions { open_file }

with test_tabs

pub fn open_rules() -> BrowserTab {
  tab = open_tab("/")
  tab.click("Rules")
  tab
}

pub fn enter(tab: BrowserTab, field: Str, text: Str) {
  tab.type(field, text)
  tab.press("enter")
}

// The frames available and the frames needed, for each overload in turn.
pub fn figures(tab: BrowserTab) -> List<Text> { tab.texts(css(".overload .figure")) }

test "the office's speed and finding time set the frames that are needed" {
  tab = open_rules()
  enter(tab, "Words a minute", "300")
  expect figures(tab) == ["190 frames", "205 frames"]  // 33 words at 5, and 4 texts at 10.
  expect tab.has_text(css(".inspector"), "ten words need 60 frames.")
  enter(tab, "Time to find (ms)", "0")
  expect figures(tab) == []
  expect tab.is_visible("Readable, but a condition is adrift")
}

test "each size rule applies to its own kind of text" {
  tab = open_rules()
  enter(tab, "Claims, prices (px)", "105")
  expect tab.is_visible("Claim 2 is never legible.")
  tab.click("Undo")
  enter(tab, "Small print (px)", "41")
  expect figures(tab) == ["0 frames", "92 frames", "0 frames", "79 frames", "0 frames", "48 frames"]
  expect tab.count(css(".miss")) == 3
}

const measure_field = "Least sizes measure"
const pass = "One reader can read it all"

fn measure_by(tab: BrowserTab, label: Str) {
  tab.click("Rules")
  tab.type(measure_field, label)
}

fn set_font_size(tab: BrowserTab, name: Str, size: Str) {
  pick(tab, name)
  enter(tab, "Font size (px)", size)
}

test "capitals of 30 px take a font size of 43" {
  tab = open_offer()
  measure_by(tab, "Capitals")
  expect tab.has_text(
    css(".inspector"),
    "The height of a capital is taken as 70% of the font size.",
  )
  set_font_size(tab, "Small print 1", "43")
  expect tab.is_visible(pass)

  set_font_size(tab, "Small print 1", "42")
  expect tab.is_visible("Some text is never legible") and figures(tab) == ["0 frames", "60 frames"]
  expect tab.has_text(
    css(".miss"),
    "(frames 100–399). It's smaller than 30 px (height of a capital)",
  )
  advice = "Keep Small print 1 at a font size of 43 px or more"
  expect becomes_true(10s, () => tab.texts(css(".remedy")) == [advice, advice])
  tab.click(css(".overload .remedy"))
  expect tab.is_visible(pass) and tab.value("Font size (px)") == "43"
}

test "a small x is half the font size, and the choice outlasts Open and a reload" {
  set_time_limit(120s)
  tab = open_offer()
  measure_by(tab, "Small x")
  set_font_size(tab, "Small print 1", "60")
  set_font_size(tab, "Price 1", "88")
  expect tab.is_visible(pass)

  set_font_size(tab, "Price 1", "87")
  expect figures(tab) == ["0 frames", "35 frames"] and tab.count(css(".miss")) == 0
  expect becomes_true(10s, () => tab.is_visible("Keep Price 1 at a font size of 88 px or more"))
  tab.click("Draft note")
  expect tab.has_text(
    css(".note"),
    "the height of a small x, taken as 50% of the font size, is at least 44 px, or 30 px for small",
  )

  open_file(tab, json.encode(contract_offer()))
  tab.click("Rules")
  expect (tab.value("Advertisement's name"), tab.value(measure_field)) == ("Contract", "small_x")
  tab.reload()
  tab.click("Rules")
  expect tab.value(measure_field) == "small_x"
}

test "choosing a measure changes nothing else, and is one step to undo" {
  tab = open_offer()
  set_font_size(tab, "Small print 1", "60")
  enter(tab, "Font size at the end", "30")
  expect tab.is_visible(pass)

  before = tab.stored(:unsent, "work") else ""
  measure_by(tab, "Capitals")
  expect tab.stored(:unsent, "work") == before.replace("font_size", "capitals")
  expect tab.is_visible("Readable, but a condition is adrift") and figures(tab) == []
  expect tab.has_text(css(".miss"), "(frames 270–399)")
  tab.click("Undo")
  expect tab.value(measure_field) == "font_size" and tab.is_visible(pass)
}

test "work that was saved with no measure is measured by its font size" {
  tab = open_tab("/")
  office =
    `{"words_a_minute":240,"notice_ms":400,"least_headline_size":44,"least_small_print_size":40}`
  tab.store(
    :unsent,
    "work",
    "\{\"submission\":{json.encode(contract_offer())},\"office\":{office}}",
  )
  tab.reload()
  tab.click("Rules")
  expect (tab.value(measure_field), tab.value("Small print (px)")) == ("font_size", "40")
  expect tab.is_visible(pass)
}

test "a speed that makes no sense is turned down" {
  tab = open_rules()
  enter(tab, "Words a minute", each("0", "", "2.5", "99999"))
  expect figures(tab) == ["190 frames", "248 frames"]
  expect tab.is_disabled("Undo")
}

test "a speed that's out of range is answered with the range" {
  tab = open_rules()
  enter(tab, "Words a minute", "5000")
  expect tab.is_visible("Give a whole number of words a minute, from 30 to 1000.")
  expect tab.value("Words a minute") == "240"
}

test "a new frame rate keeps the times and the playhead" {
  tab = open_rules()
  tab.type("Playhead", "100")
  tab.type("Frames a second", "50")
  expect figures(tab) == ["380 frames", "494 frames"]  // 83 + 183 + 70 + 158
  expect tab.is_visible("frame 200")
  expect tab.has_text(css(".inspector"), "ten words need 145 frames.")
}

test "the advertisement can't be cut shorter than its boxes" {
  tab = open_rules()
  enter(tab, "Length (seconds)", "10")
  expect tab.is_visible("A box runs past 10 s. Shorten or delete it first.")
  expect tab.value("Length (seconds)") == "20"

  enter(tab, "Length (seconds)", "30")
  tab.type("Playhead", "749")
  tab.click("Undo")
  expect tab.is_visible("frame 499")
}

const rounding_notice =
  "Rounding to 24 frames a second has changed the findings. Undo puts every frame back."

test "a new frame rate doesn't clear a missed condition without a word" {
  tab = open_review(review_of([strip(:claim, "Free", 12, 100), terms(13, 100)]))
  tab.click("Rules")
  tab.type("Frames a second", "24")
  expect tab.is_visible("One reader can read it all") and tab.is_visible(rounding_notice)
  tab.click("Undo")
  expect tab.is_visible("1 missed condition.")
}

// What's at fault, without the frames, which any new rate changes.
fn faults(tab: BrowserTab) -> List<Text> {
  tab.texts(css(".overload p:not(.muted), .miss p"))
    .map(it => Text(it.cut_text(" needs ").0.cut_text(", but ").0))
}

// A text needs 5 frames a word at 25 frames a second, and 4.8 at 24. Frames 12 and 13 become one.
test "a new frame rate is announced just if it adds or clears a fault" {
  set_time_limit(120s)
  tab = open_tab("/")
  var announced = List<Bool>()
  for (claim_end, terms_start, terms_end) in [
    (100, 12, 100), (100, 13, 100), (100, 14, 100), (37, 12, 37), (36, 11, 36), (36, 12, 36),
    (38, 12, 37),
  ] {
    put_on_desk(tab, review_of([
      strip(:claim, "Free", 12, claim_end),
      terms(terms_start, terms_end),
    ]))
    tab.reload()
    before = faults(tab)
    tab.click("Rules")
    tab.type("Frames a second", "24")
    announced.push(tab.is_visible(rounding_notice))
    expect announced.last() == (faults(tab) != before)
  }

  expect announced == [false, true, false, true, true, false, true]
}

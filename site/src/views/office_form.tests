import test_tabs { BrowserTab, css, open_tab }
import ../desk { open_review, put_on_desk }
import ../rules/ad { strip }
import ../rules/review { review_of, terms }

with test_tabs

pub fn open_rules() -> BrowserTab {
  tab = open_tab("/")
  tab.click("Rules")
  tab
}

pub fn enter(tab: BrowserTab, field: Str, text: Str) {
  tab.type(field, text)
  tab.press("enter")
}

// The frames available and the frames needed, for each overload in turn.
pub fn figures(tab: BrowserTab) -> List<Text> { tab.texts(css(".overload .figure")) }

test "the office's speed and finding time set the frames that are needed" {
  tab = open_rules()
  enter(tab, "Words a minute", "300")
  expect figures(tab) == ["190 frames", "205 frames"]  // 33 words at 5, and 4 texts at 10.
  expect tab.has_text(css(".inspector"), "ten words need 60 frames.")
  enter(tab, "Time to find (ms)", "0")
  expect figures(tab) == []
  expect tab.is_visible("Readable, but a condition is adrift")
}

test "each size rule applies to its own kind of text" {
  tab = open_rules()
  enter(tab, "Claims, prices (px)", "105")
  expect tab.is_visible("Claim 2 is never legible.")
  tab.click("Undo")
  enter(tab, "Small print (px)", "41")
  expect figures(tab) == ["0 frames", "92 frames", "0 frames", "79 frames", "0 frames", "48 frames"]
  expect tab.count(css(".miss")) == 3
}

test "a speed that makes no sense is turned down" {
  tab = open_rules()
  enter(tab, "Words a minute", each("0", "", "2.5", "99999"))
  expect figures(tab) == ["190 frames", "248 frames"]
  expect tab.is_disabled("Undo")
}

test "a new frame rate keeps the times and the playhead" {
  tab = open_rules()
  tab.type("Playhead", "100")
  tab.type("Frames a second", "50")
  expect figures(tab) == ["380 frames", "494 frames"]  // 83 + 183 + 70 + 158
  expect tab.is_visible("frame 200")
  expect tab.has_text(css(".inspector"), "ten words need 145 frames.")
}

test "the advertisement can't be cut shorter than its boxes" {
  tab = open_rules()
  enter(tab, "Length (seconds)", "10")
  expect tab.is_visible("A box runs past 10 s. Shorten or delete it first.")
  expect tab.value("Length (seconds)") == "20"

  enter(tab, "Length (seconds)", "30")
  tab.type("Playhead", "749")
  tab.click("Undo")
  expect tab.is_visible("frame 499")
}

const rounding_notice =
  "Rounding to 24 frames a second has changed the findings. Undo puts every frame back."

test "a new frame rate doesn't clear a missed condition without a word" {
  tab = open_review(review_of([strip(:claim, "Free", 12, 100), terms(13, 100)]))
  tab.click("Rules")
  tab.type("Frames a second", "24")
  expect tab.is_visible("One reader can read it all") and tab.is_visible(rounding_notice)
  tab.click("Undo")
  expect tab.is_visible("1 missed condition.")
}

// What's at fault, without the frames, which any new rate changes.
fn faults(tab: BrowserTab) -> List<Text> {
  tab.texts(css(".overload p:not(.muted), .miss p"))
    .map(it => Text(it.cut_text(" needs ").0.cut_text(", but ").0))
}

// A text needs 5 frames a word at 25 frames a second, and 4.8 at 24. Frames 12 and 13 become one.
test "a new frame rate is announced just if it adds or clears a fault" {
  set_time_limit(120s)
  tab = open_tab("/")
  var announced = List<Bool>()
  for (claim_end, terms_start, terms_end) in [
    (100, 12, 100), (100, 13, 100), (100, 14, 100), (37, 12, 37), (36, 11, 36), (36, 12, 36),
    (38, 12, 37),
  ] {
    put_on_desk(tab, review_of([
      strip(:claim, "Free", 12, claim_end),
      terms(terms_start, terms_end),
    ]))
    tab.reload()
    before = faults(tab)
    tab.click("Rules")
    tab.type("Frames a second", "24")
    announced.push(tab.is_visible(rounding_notice))
    expect announced.last() == (faults(tab) != before)
  }

  expect announced == [false, true, false, true, true, false, true]
}

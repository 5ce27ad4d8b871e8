// What the page's tests share: ways to open the page, steps to take on it, and what to read back.
import json
import test_tabs { BrowserTab, becomes_true, css, open_tab, role, wait }
import ./rules/examples { contract_offer }
import ./rules/geometry { Span }
import ./rules/office { Office }
import ./rules/review { Review }
import ./rules/submission { Submission }
import ./rules/timed_box { TimedBox }
import ./saving { Work }

pub const length_field = "Length (seconds)"
pub const tick = "Takes turns with other cards"
pub const warning = ".toast[data-kind=warning]"

// Opening the page.

pub fn open_rules() -> BrowserTab {
  tab = open_tab("/")
  tab.click("Rules")
  tab
}

pub fn open_at_start() -> BrowserTab {
  tab = open_tab("/")
  tab.click("Back to the start")
  tab
}

// Saves a review's advertisement and rules, as another tab would.
pub fn put_on_desk(tab: BrowserTab, review: Review) {
  work = Work { submission: Submission { title: "Test", ad: review.ad }, office: review.office }
  tab.store(:unsent, "work", json.encode(work))
}

pub fn open_review(review: Review) -> BrowserTab {
  tab = open_tab("/")
  put_on_desk(tab, review)
  tab.reload()
  tab
}

// The price and small print of `contract_offer`, each from its first frame to its last.
pub fn open_offer(
  price: (Size, Size) = (100, 399),
  terms: (Size, Size) = (100, 399),
) -> BrowserTab {
  var ad = contract_offer().ad
  for at, (start, last) in [price, terms] {
    ad.update(TimedBox { ..copy ad.boxes[at], span: Span { start, end: last + 1 } })
  }

  open_review(Review(ad, Office {}))
}

// Steps.

pub fn pick(tab: BrowserTab, name: Str) { tab.click(role(:button, name)) }

pub fn enter(tab: BrowserTab, field: Str, text: Str) {
  tab.type(field, text)
  tab.press("enter")
}

pub fn set(tab: BrowserTab, name: Str, field: Str, number: Str) {
  pick(tab, name)
  enter(tab, field, number)
}

pub fn enter_length(tab: BrowserTab, seconds: Str) {
  tab.click("Rules")
  enter(tab, length_field, seconds)
}

pub fn show_again(tab: BrowserTab, name: Str, frame: Str) {
  pick(tab, name)
  tab.type("Playhead", frame)
  tab.click("Show again")
}

pub fn toggle_tick(tab: BrowserTab, name: Str) {
  pick(tab, name)
  tab.click(tick)
}

// Waits for a suggestion to be found, and takes it.
pub fn accept(tab: BrowserTab, advice: Str) {
  expect becomes_true(10s, () => tab.is_visible(advice))
  tab.click(advice)
}

pub fn open_file(tab: BrowserTab, contents: [u8]) {
  tab.add_file("cut.json", "application/json", contents)
  tab.type(css(".masthead input[type=file]"), "cut.json")
  wait(100ms)
}

pub fn bring_back(tab: BrowserTab, label: Str) {
  tab.click("Recent")
  tab.click(role(:menuitem, label))
}

// Checks the advertisement after it's saved and opened, after a reload, and after it's brought back
// from Recent, where it has this label.
pub fn expect_to_last(tab: BrowserTab, label: Str, check: fn()) {
  tab.click("Save")
  tab.click("New")
  open_file(tab, tab.downloads()[0].body)
  check()

  tab.reload()
  check()

  tab.click("New")
  bring_back(tab, label)
  check()
}

// Where something's middle is, from the top left of the page.
pub fn middle_of(tab: BrowserTab, selector: Str) -> (F64, F64) {
  (area, page) = (tab.bounding_box(css(selector)), tab.bounding_box(css("body")))
  (area.x - page.x + area.width / 2.0, area.y - page.y + area.height / 2.0)
}

// Presses the middle of something, and moves the pointer without letting go.
pub fn pull(tab: BrowserTab, selector: Str, across: F64, down: F64) {
  (x, y) = middle_of(tab, selector)
  tab.point_at(css("body"), x, y)
  tab.pointer_down()

  // A row is only lifted by its first move.
  for share in [0.5, 1.0] {
    tab.point_at(css("body"), x + across * share, y + down * share)
  }

  wait(50ms)
}

// Reading the page back.

pub fn passes(tab: BrowserTab) -> Bool { tab.is_visible("One reader can read it all") }

// The frames available and the frames needed, for each overload in turn.
pub fn figures(tab: BrowserTab) -> List<Text> { tab.texts(css(".overload .figure")) }

// Each missed condition in the findings, as its name and its frames.
pub fn flagged(tab: BrowserTab) -> List<Text> {
  tab.texts(css(".miss p")).map(said => {
    frames = (said.cut_text(" frames (").1 else "").cut(')').0
    "{said.cut_text(" (").0}: {frames}"
  })
}

// Each text in the table, with the frames that it needs and those in which it's legible.
pub fn table_of(tab: BrowserTab) -> Text {
  tab.texts(css(".ledger tbody td:is(:nth-child(1), :nth-child(4), :nth-child(5))")).join(" | ")
}

pub fn rows(tab: BrowserTab) -> Text { tab.texts(css(".box-row .kind-name")).join(", ") }

// The frames that a strip of the timeline lies over, such as "0–99".
pub fn frames_of(tab: BrowserTab, selector: Str) -> Text? {
  tab.attribute(css(selector), "data-frames")
}

pub fn bar_of(tab: BrowserTab, name: Str) -> Text? { frames_of(tab, "[data-name='{name}'] .bar") }

// Whether the strips that match `selector` lie over just these frames, in any order.
pub fn are_over(tab: BrowserTab, selector: Str, frames: [Text]) -> Bool {
  tab.count(css(selector)) == frames.size
    and frames.all(
      it => tab.count(css("{selector}[data-frames='{it}']")) == frames.count(other => other == it)
    )
}

// How wide one element is, as a percentage of another.
pub fn share_of(tab: BrowserTab, part: Str, whole: Str) -> F64 {
  (tab.bounding_box(css(part)).width * 100.0 / tab.bounding_box(css(whole)).width).round()
}

pub fn saved_work(tab: BrowserTab) -> Work {
  json.decode<Work>(tab.stored(:unsent, "work") else "")
}

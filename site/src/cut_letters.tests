// Letters that grow or shrink, once a cut has shortened their showing.
import test_tabs { BrowserTab, css }
import ./helpers {
  are_over, bar_of, enter, enter_length, expect_to_last, figures, flagged, frames_of, open_offer,
  open_review, passes, pick, pull, saved_work, set, show_again,
}
import ./rules/ad { strip }
import ./rules/examples { contract_offer }
import ./rules/geometry { Area, Span }
import ./rules/office { Office }
import ./rules/review { Review }
import ./rules/timed_box { TimedBox }

with test_tabs

const end_field = "Font size at the end"

test "letters that grow are cut at the size that they had reached" {
  set_time_limit(120s)
  tab = open_offer(price: (199, 349), terms: (149, 349))
  set(tab, "Small print 1", "Font size (px)", "20")
  enter(tab, "Font size at the end", "60")
  expect passes(tab)
  before = saved_work(tab)
  enter_length(tab, "10")
  expect bar_of(tab, "Small print 1") == "149–249" and flagged(tab) == []
  expect frames_of(tab, "[data-name='Small print 1'] .hatched") == "149–198"
  expect figures(tab) == ["51 frames", "95 frames"]
  expect tab.has_text(css(".overload"), "New…”) needs 44 more")
  tab.click("Box")
  expect ["Font size (px)", "Font size at the end", "Height"].map(field => tab.value(field))
    == ["20", "40", "162"]

  tab.click("Undo")
  expect saved_work(tab) == before
}

fn grow(tab: BrowserTab, size: Str, end_size: Str) {
  set(tab, "Small print 1", "Font size (px)", size)
  enter(tab, end_field, end_size)
}

// The small print starts at frame 0, so it's legible in all the frames after these.
fn expect_too_small_in(tab: BrowserTab, frames: Str, end_size: Str) {
  pick(tab, "Small print 1")
  expect frames_of(tab, "[data-name='Small print 1'] .hatched") == frames
  expect tab.value(end_field) == end_size and passes(tab)
}

test "letters keep their pace through a cut, Open, Recent, a reload and another cut" {
  set_time_limit(120s)
  tab = open_offer(price: (300, 599), terms: (0, 599))
  grow(tab, "24", "36")
  expect_too_small_in(tab, "0–299", "36")
  enter_length(tab, "20")
  expect_too_small_in(tab, "0–299", "33")

  expect_to_last(tab, "Test (2 boxes)", () => expect_too_small_in(tab, "0–299", "33"))

  enter_length(tab, "16")
  expect_too_small_in(tab, "0–299", "31")
  expect bar_of(tab, "Small print 1") == "0–399"
  enter(tab, end_field, "33")
  expect_too_small_in(tab, "0–265", "33")
}

// The small print is in 0–499. It was on its way from 24 to 36, and has reached 33.
fn open_cut_at_33() -> BrowserTab {
  tab = open_offer(price: (300, 599), terms: (0, 599))
  grow(tab, "24", "36")
  enter_length(tab, "20")
  pick(tab, "Small print 1")
  tab
}

fn form_of(tab: BrowserTab) -> List<Text> {
  ["First frame", "Last frame", "Font size (px)", end_field, "Height"].map(it => tab.value(it))
}

test "the O key works letters out afresh only if it moves their last frame" {
  set_time_limit(120s)
  tab = open_cut_at_33()
  before = saved_work(tab)
  tab.type("Playhead", "499")
  tab.press("o")
  expect saved_work(tab) == before and tab.value("Height") == "53"

  tab.type("Playhead", "449")
  tab.press("o")
  expect form_of(tab) == ["0", "449", "24", "33", "48"]
  expect flagged(tab) == ["Small print 1: frames 450–499"]
}

test "letters that are shown again in the same frames keep their pace, even once they're separate" {
  set_time_limit(120s)
  tab = open_cut_at_33()
  show_again(tab, "Small print 1", "0")
  expect bar_of(tab, "Small print 1b") == "0–499" and tab.value("Height") == "53"
  enter(tab, "Top", "900")
  tab.click("Make separate")
  expect form_of(tab) == ["0", "499", "24", "33", "53"] and passes(tab)
  expect are_over(tab, ".kind-small_print .hatched", ["0–299", "0–299"])
}

test "letters that are shown again in other frames start afresh" {
  set_time_limit(120s)
  tab = open_cut_at_33()
  show_again(tab, "Small print 1", "400")
  expect bar_of(tab, "Small print 1b") == "400–499"
  expect form_of(tab) == ["400", "499", "24", "33", "48"]
  expect flagged(tab) == ["Small print 1: frames 400–465"]
  expect tab.texts(css(".miss p"))[0]
    .ends_with("). It's smaller than 30 px (font size) for 66 frames.")
}

// The small print grows from 30 to 70, and only the foot of its box is under the picture.
fn open_covered_at_foot() -> BrowserTab {
  var ad = contract_offer(terms_end: 750).ad
  ad.update(TimedBox { ..copy ad.boxes[0], span: Span { start: 200, end: 600 } })
  area = Area { x: 110, y: 890, width: 300, height: 100 }
  _ = ad.add(TimedBox { ..strip(:picture, "Logo", 200, 300), area })
  tab = open_review(Review(ad, Office {}))
  grow(tab, "30", "70")
  tab
}

test "a cut doesn't shrink a box out from under its cover" {
  set_time_limit(120s)
  tab = open_covered_at_foot()
  expect tab.value("Height") == "189" and flagged(tab) == ["Small print 1: frames 200–299"]
  enter_length(tab, "20")
  for _ in 0..2 {
    pick(tab, "Small print 1")
    expect (tab.value("Height"), tab.value(end_field)) == ("189", "54")
    expect tab.has_text(css(".miss"), "(frames 200–299). It's covered by Picture 1 for 100 frames.")
    tab.reload()
  }
}

// Cut to 20 s, these letters go from 30 to 54 in frames 100–499. At their old pace their box is for
// 70 px, and has two lines.
fn open_cut_letters() -> BrowserTab {
  tab = open_covered_at_foot()
  tab.resize(1440, 1000)
  enter_length(tab, "20")
  pick(tab, "Small print 1")
  tab
}

fn drag_bar(tab: BrowserTab, across: F64) {
  pull(tab, "[data-name='Small print 1'] .bar", across, 10.0)
  tab.pointer_up()
}

test "letters that were cut short keep their pace through any change but to frames or sizes" {
  set_time_limit(120s)
  tab = open_cut_letters()
  enter(tab, "Top", "700")
  enter(tab, "Width", "1650")
  enter(tab, "Last frame", "0499")
  tab.type("Wording", "Terms apply.")
  tab.click("Takes turns with other cards")
  drag_bar(tab, 0.0)
  pull(tab, "#stage [data-name='Small print 1']", 0.0, -20.0)
  tab.pointer_up()
  enter_length(tab, "25")
  box = saved_work(tab).submission.ad.boxes[1]
  expect (box.size, box.end_size, box.uncut_length) == (30, 70, 650) and box.area.y < 700
}

// The newest small print's sizes in its first and last frames, and its height. These are then
// undone.
fn sizes_and_height(tab: BrowserTab) -> (Int, Int, Size) {
  box = saved_work(tab).submission.ad.boxes.last_where(it => it.kind == :small_print)
    else panic("there's small print")
  expect box.uncut_length is none
  tab.click("Undo")
  (box.size_at(box.span.start), box.size_at(box.span.end - 1), box.area.height)
}

test "new frames, sizes or a new rate work letters out afresh from the two sizes in their form" {
  set_time_limit(120s)
  tab = open_cut_letters()
  for (field, number, wanted) in [
    ("First frame", "101", (30, 54, Size(79))),
    ("Last frame", "498", (30, 54, 79)),
    ("Font size (px)", "31", (31, 54, 79)),
    (end_field, "70", (30, 70, 189)),
    (end_field, "", (30, 30, 44)),
  ] {
    enter(tab, field, number)
    expect sizes_and_height(tab) == wanted
  }

  drag_bar(tab, -50.0)
  expect sizes_and_height(tab) == (30, 54, 79)
  show_again(tab, "Small print 1", "450")
  expect sizes_and_height(tab) == (30, 54, 79)
  tab.click("Rules")
  tab.type("Frames a second", "50")
  expect sizes_and_height(tab) == (30, 54, 79)
}

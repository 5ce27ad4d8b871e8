import random
import test_tabs { BrowserTab, css, role }
import ../helpers {
  accept, are_over, bar_of, enter, expect_to_last, figures, flagged, open_offer, open_review,
  passes, pick, rows, saved_work, set, show_again, table_of, tick, toggle_tick,
}
import ../rules/ad { ad_of, strip }
import ../rules/examples { contract_offer, offer_on_two_cards }
import ../rules/geometry { Area, Span }
import ../rules/office { Office }
import ../rules/review { Review }
import ../rules/timed_box { TimedBox }
import ../rules/typeset

with test_tabs

test "small print that moves at a cut is read once, until it's made separate" {
  set_time_limit(120s)
  tab = open_offer(price: (100, 219), terms: (100, 159))
  show_again(tab, "Small print 1", "160")
  enter(tab, "Top", "700")
  expect rows(tab) == "Price 1, Small print 1a, Small print 1b"
  expect bar_of(tab, "Small print 1b") == "160–219" and passes(tab)
  expect table_of(tab) == "Price 1 | 35 | 120 | Small print 1 | 60 | 120"
  expect are_over(tab, "[data-name='Small print 1a'] .attention", ["135–159"])
  expect are_over(tab, "[data-name='Small print 1b'] .attention", ["160–194"])
  expect tab.texts(css(".glance")) == ["Price 1", "Small print 1"]
  expect tab.is_visible("Reading Small print 1, word 3 of 8")
  expect tab.attribute(css(".box.being-read"), "data-name") == "Small print 1b"

  for name in ["Price 1", "Small print 1b"] { set(tab, name, "Last frame", "189") }
  expect figures(tab) == ["90 frames", "95 frames"]
  expect tab.has_text(
    css(".overload"),
    "Small print 1 (“24-month contract. £35 set-up fee. New…”) needs 5 more",
  )

  for _ in 0..2 { tab.click("Undo") }
  tab.click("Make separate")
  expect rows(tab) == "Price 1, Small print 1, Small print 2"
  expect figures(tab) == ["120 frames", "155 frames"]
  expect flagged(tab) == ["Small print 1: frames 160–219", "Small print 2: frames 100–159"]
}

test "one frame between showings makes two runs, and only the marked one is read" {
  set_time_limit(120s)
  tab = open_offer(price: (100, 219), terms: (100, 139))
  show_again(tab, "Small print 1", "141")
  enter(tab, "Last frame", "219")
  expect figures(tab) == ["40 frames", "60 frames"] and flagged(tab) == ["Small print 1: frame 140"]
  expect tab.is_visible(
    "8 words: needs 60 frames, legible for 40, read for 40. Only frames 100–139 counted."
  )
  tab.click("Draft note")
  expect tab.has_text(css(".note"), "its other runs weren't counted")
  tab.click("Findings")

  tab.click("Read it here")
  expect figures(tab) == [] and flagged(tab) == ["Small print 1: frame 140"]
  expect tab.count(css("[data-name='Small print 1b'] .read-here")) == 1
  tab.click("Undo")
  expect not tab.is_checked("Read it here") and figures(tab) == ["40 frames", "60 frames"]
  tab.click("Redo")

  pick(tab, "Small print 1a")
  tab.click("Read it here")
  set(tab, "Small print 1b", "First frame", "140")
  expect passes(tab) and not tab.is_checked("Read it here")
  enter(tab, "First frame", "120")
  enter(tab, "Top", "700")
  expect passes(tab) and table_of(tab).ends_with("Small print 1 | 60 | 120")
}

fn open_end_card() -> BrowserTab {
  tab = open_offer(price: (100, 299), terms: (100, 299))
  show_again(tab, "Price 1", "700")
  expect bar_of(tab, "Price 1b") == "700–749"
  expect figures(tab) == [] and flagged(tab) == ["Small print 1: frames 700–749"]
  accept(tab, "Show Small print 1 again in frames 700–749")
  tab
}

test "a price that returns at the end needs its condition there, but no more reading" {
  set_time_limit(120s)
  tab = open_end_card()
  expect passes(tab) and are_over(tab, ".glance", ["100–134", "135–194"])

  tab.type("Playhead", "740")
  tab.click("Add picture")
  expect not tab.is_visible("Show again")
  for (field, number) in [("Left", "0"), ("Width", "1920"), ("Height", "100"), ("Top", "800")] {
    enter(tab, field, number)
  }

  expect flagged(tab) == ["Small print 1: frames 740–749"]
  expect are_over(tab, ".box-row .gap", ["740–749"])
  expect are_over(tab, "[data-name='Small print 1b'] .gap", ["740–749"])
}

test "showings share a wording, and deleting one leaves the others and their links" {
  set_time_limit(120s)
  tab = open_end_card()
  pick(tab, "Small print 1b")
  tab.type("Wording", "Terms apply.")
  pick(tab, "Small print 1a")
  expect tab.value("Wording") == "Terms apply."
    and table_of(tab).ends_with("Small print 1 | 23 | 200")

  tab.click("Undo")
  tab.click("Delete")
  expect rows(tab) == "Price 1a, Price 1b, Small print 1"
  expect figures(tab) == ["50 frames", "60 frames"]
  expect flagged(tab) == ["Small print 1: frames 100–299"]

  tab.click("Undo")
  pick(tab, "Price 1a")
  tab.click("Delete")
  expect passes(tab) and are_over(tab, "[data-name='Price 1'] .attention", ["700–734"])
  pick(tab, "Small print 1b")
  expect tab.has_text(css(".links .chip"), "Price 1 (“Only £19 a month”)")
}

test "a link is to a whole text, and is made or dropped for all of a condition's showings" {
  set_time_limit(120s)
  tab = open_end_card()
  pick(tab, "Price 1a")
  tab.click("Delete")
  show_again(tab, "Price 1", "400")
  pick(tab, "Small print 1b")
  tab.press_in("Is a condition of", "backspace")
  expect tab.count(css(".query")) == 1 and passes(tab)

  pick(tab, "Small print 1a")
  tab.type("Is a condition of", "Price")
  expect tab.texts(css("[role=option]")) == ["Price 1 (“Only £19 a month”)"]
  tab.click(role(:option, "Price 1 (“Only £19 a month”)"))
  expect flagged(tab) == ["Small print 1: frames 400–449"]
}

test "a wording that won't fit one showing is refused in another's form" {
  tab = open_offer(price: (100, 299), terms: (100, 299))
  show_again(tab, "Price 1", "700")
  enter(tab, "Font size (px)", "200")
  pick(tab, "Price 1a")
  tab.type("Wording", "W".repeat(12))
  expect tab.value("Wording") == "W".repeat(9)
  expect tab.is_visible("That much text won't fit in the picture at that size.")
}

test "a text isn't shown again once it's lettered up to z" {
  var ad = contract_offer().ad
  for _ in 0..24 { _ = ad.show_again(1, ad.boxes[0].span) }
  tab = open_review(Review(ad, Office {}))
  show_again(tab, "Price 1a", "0")
  tab.click("Show again")
  expect rows(tab).ends_with("Price 1y, Price 1z")
  expect tab.is_visible("A text can have up to 26 showings, from a to z.")
}

fn open_two_cards() -> BrowserTab {
  tab = open_review(Review(offer_on_two_cards(), Office {}))
  for name in ["Small print 1", "Small print 2"] {
    expect flagged(tab) == ["Small print 1: frames 300–499", "Small print 2: frames 100–299"]
    toggle_tick(tab, name)
  }

  expect passes(tab)
  tab
}

test "two cards pass once both are ticked, and the note names them" {
  tab = open_two_cards()
  tab.click("Draft note")
  expect tab.has_text(
    css(".note"),
    "Cards that take turns: Small print 1 (“24-month contract. £35 set-up fee. New…”) and "
      + "Small print 2 (“Price rises by £4 every April.”).",
  )

  tab.click("Undo")
  expect not passes(tab) and not tab.is_checked(tick)
  pick(tab, "Price 1")
  expect not tab.is_visible(tick)
}

test "a gap between cards is flagged for both, and lengthening either one closes it" {
  set_time_limit(120s)
  tab = open_two_cards()
  set(tab, "Small print 2", "First frame", "305")
  for (advice, bars) in [
    ("Hold Small print 1 until frame 304", ["100–304", "305–499"]),
    ("Start Small print 2 at frame 300", ["100–299", "300–499"]),
  ] {
    expect flagged(tab) == ["Small print 1: frames 300–304", "Small print 2: frames 300–304"]
    accept(tab, advice)
    expect passes(tab) and are_over(tab, ".kind-small_print .bar", bars.map(it => Text(it)))
    tab.click("Undo")
  }
}

test "the space bar ticks a card or marks a showing, and doesn't play the advertisement" {
  tab = open_two_cards()
  tab.press_in(tick, "space")
  expect not tab.is_checked(tick) and tab.is_visible("Play")
  tab.press("ctrl+z")
  expect tab.is_checked(tick)

  tab.click("Show again")
  tab.press_in("Read it here", "space")
  expect tab.is_checked("Read it here") and tab.is_visible("Play")
}

test "a card whose turn is a frame too short is flagged, with what it had and needed" {
  tab = open_two_cards()
  set(tab, "Price 1", "Last frame", "347")
  expect passes(tab)
  enter(tab, "Last frame", "346")
  expect figures(tab) == [] and flagged(tab) == ["Small print 2: frames 100–299"]
  expect tab.has_text(css(".miss"), "it had 47 frames with Price 1, and needed 48.")
}

fn expect_one_card_returns(tab: BrowserTab) {
  expect rows(tab) == "Price 1a, Small print 1a, Small print 2, Price 1b, Small print 1b"
  expect figures(tab) == [] and flagged(tab) == ["Small print 2: frames 700–749"]
  for (name, is_marked) in [("Price 1a", false), ("Price 1b", true), ("Small print 1a", true)] {
    pick(tab, name)
    expect tab.is_checked("Read it here") == is_marked
  }

  for name in ["Small print 1b", "Small print 2"] {
    pick(tab, name)
    expect tab.is_checked(tick)
  }
}

test "a card that doesn't return with its price is flagged, also after Open, Recent and a reload" {
  set_time_limit(120s)
  tab = open_two_cards()
  for name in ["Price 1", "Small print 1"] { show_again(tab, name, "700") }
  expect figures(tab) == [] and flagged(tab) == ["Small print 2: frames 700–749"]
  pick(tab, "Price 1b")
  tab.click("Read it here")
  expect_to_last(tab, "Test (5 boxes)", () => expect_one_card_returns(tab))
}

// Both showings of the small print are at the foot of the picture, where a strip covers them.
fn open_covered_terms() -> BrowserTab {
  var ad = contract_offer(price_end: 600, terms_end: 600).ad
  ad.update(TimedBox { ..copy ad.boxes[1], area: Area { ..ad.boxes[1].area, y: 1000 } })
  _ = ad.show_again(2, Span { start: 650, end: 750 })
  area = Area { x: 0, y: 1040, width: 1920, height: 40 }
  _ = ad.add(TimedBox { ..strip(:picture, "Strip", 100, 750), area })
  tab = open_review(Review(ad, Office {}))
  pick(tab, "Small print 1a")
  tab
}

fn press_in_wording(tab: BrowserTab, keys: [Str]) {
  if not tab.is_focused("Wording") { tab.press_in("Wording", "ctrl+end") }
  for key in keys { tab.press(key) }
}

fn top_and_height(tab: BrowserTab) -> (Text, Text) { (tab.value("Top"), tab.value("Height")) }

test "a line that's typed and deleted leaves each showing under its cover" {
  tab = open_covered_terms()
  press_in_wording(tab, ["enter", "x"])
  expect top_and_height(tab) == ("972", "108")
  press_in_wording(tab, ["backspace", "backspace"])
  expect top_and_height(tab) == ("1000", "58") and tab.is_visible("Some text is never legible")
  pick(tab, "Small print 1b")
  expect top_and_height(tab) == ("1000", "58")
}

// Lines make a box rise, a long word makes it wider and pushes it left, and too many lines make it
// take the whole width. The last wording is refused.
test "while the cursor stays in the wording, each box depends only on the words that are there" {
  set_time_limit(120s)
  var ad = ad_of([strip(:small_print, "Terms", 0, 50)])
  _ = ad.show_again(1, Span { start: 100, end: 150 })
  for at, (x, y, size) in [(Size(1700), Size(1000), 40), (900, 500, 100)] {
    box = TimedBox { ..copy ad.boxes[at], size, area: Area { x, y, width: 200, height: 1 } }
    ad.update(typeset.fitted(box) else panic("one word fits"))
  }

  tab = open_review(Review(ad, Office {}))
  pick(tab, "Small print 1a")
  began = saved_work(tab).submission.ad
  slips: List<Text> = ["\nx", "\nx\nx\nx", "WWWWW", " apply".repeat(9), "W".repeat(20)]
  var rng = random.new(4)
  for _ in 0..12 {
    press_in_wording(tab, ["ctrl+end"])
    tab.paste("Wording", slips[rng.below(slips.size)])
    for keys in [
      ["backspace", "backspace"],
      ["ctrl+z", "ctrl+shift+z"],
      ["ctrl+end", "backspace"],
    ] {
      press_in_wording(tab, keys)
      text = tab.value("Wording")
      expect saved_work(tab).submission.ad.boxes
        == began.boxes.filter_map(box => typeset.fitted(TimedBox { ..box, text }))
    }

    if rng.below(2) == 0 {
      tab.type("Wording", "Terms")
      expect saved_work(tab).submission.ad == began
    }
  }
}

test "a box that a finished change of wording has moved stays there" {
  tab = open_covered_terms()
  press_in_wording(tab, ["enter", "x"])
  tab.focus("First frame")
  press_in_wording(tab, ["backspace", "backspace"])
  expect top_and_height(tab) == ("972", "58")
}

test "typing after an Undo in the wording starts from the box that the Undo left" {
  tab = open_covered_terms()
  enter(tab, "Top", "990")
  press_in_wording(tab, ["enter", "x", "ctrl+z", "ctrl+z"])
  expect top_and_height(tab) == ("1000", "58")
  press_in_wording(tab, ["ctrl+end", "enter", "x", "backspace", "backspace"])
  expect top_and_height(tab) == ("1000", "58")
}

import test_tabs { BrowserTab, becomes_true, css, open_tab, role, wait }
import ./desk { open_review }
import ./editor { bar_of, pick }
import ./rules/examples { contract_offer, contract_terms }
import ./rules/office { Office }
import ./rules/review { Review, tangled }
import ./views/box_form { flagged, open_until, passes, set }
import ./views/office_form { enter, figures, length_field, open_contract, saved_work }
import ./views/stage { open_at_start }
import ./views/timeline { are_over }

with test_tabs

test "the keys move the playhead and mark a box's ends" {
  tab = open_at_start()
  pick(tab, "Claim 1")
  for key in ["shift+right", "left", "i", "shift+right", "right", "o"] { tab.press(key) }
  expect bar_of(tab, "Claim 1") == "24–50"
  tab.press("delete")
  expect tab.count(css(".box-row")) == 8
  tab.press("ctrl+z")
  expect bar_of(tab, "Claim 1") == "24–50"
  tab.press("ctrl+shift+z")
  expect tab.count(css(".box-row")) == 8
  tab.press("shift+left")
  expect tab.is_visible("frame 25")
}

test "a second is as many frames as the advertisement has in one" {
  tab = open_review(tangled())
  tab.click("Back to the start")
  for key in ["shift+right", "shift+right", "shift+left"] { tab.press(key) }
  tab.click("Add price")
  expect bar_of(tab, "Price 2") == "30–119"
}

test "the space bar plays and pauses" {
  tab = open_tab("/")
  tab.press("space")
  expect tab.is_visible("Pause")
  tab.press("space")
  expect tab.is_visible("Play")
}

test "a button or a tab that has the focus keeps its own keys" {
  tab = open_at_start()
  tab.press_in("Add claim", "space")
  expect tab.count(css(".box-row")) == 10 and tab.is_visible("Play")
  tab.press_in(role(:tab, "Box"), "right")
  expect tab.is_visible("Words a minute") and tab.is_visible("frame 0")
}

test "keys that are typed in a field aren't shortcuts" {
  tab = open_tab("/")
  pick(tab, "Claim 1")
  for key in ["space", "delete", "o"] { tab.press_in("Wording", key) }
  expect bar_of(tab, "Claim 1") == "0–99" and tab.is_visible("Play")
}

test "the shortcuts are listed" {
  tab = open_tab("/")
  tab.press("?")
  expect tab.is_visible("Play or pause")
  tab.click("Close")
  expect not tab.is_visible("Play or pause")
}

test "the keyboard can scroll to the table's last column in a narrow window" {
  tab = open_tab("/")
  tab.resize(850, 800)
  last = css(".ledger th:last-child")
  expect tab.bounding_box(last).x > 850.0
  tab.focus(role(:region, "Each text's frames"))
  for _ in 0..10 { tab.press("right") }
  expect becomes_true(5s, () => tab.bounding_box(last).x < 700.0)
}

test "Backspace in a menu doesn't delete the selected box" {
  tab = open_tab("/")
  pick(tab, "Claim 1")
  tab.click("Examples")
  tab.press("backspace")
  expect tab.count(css(".box-row")) == 9
}

test "the keyboard can deselect a box, as a click beside it does" {
  tab = open_tab("/")
  pick(tab, "Claim 1")
  tab.press("escape")
  expect tab.has_text(css(".inspector"), "Could anyone read them all?")
}

fn state_of(tab: BrowserTab) -> List<Text> {
  tab.texts(css(".clock, .play, .box-row.selected .kind-name")) + tab.stored_keys(:unsent)
}

test "wherever a key has its own use, it isn't a shortcut too" {
  set_time_limit(120s)
  tab = open_tab("/")
  pick(tab, "Small print 1")
  before = state_of(tab)
  arrows: List<Text> = ["left", "right", "right"]
  others: List<Text> = ["i", "o", "delete", "backspace", "escape"]
  for key in arrows + others {
    tab.click("Examples")
    tab.press(key)
    expect state_of(tab) == before
    if key != "escape" { tab.press("escape") }
  }

  for (target, keys) in [
    (role(:region, "Each text's frames"), arrows),
    (css(".ledger th:first-child button"), arrows),
    (Text("First frame"), arrows + ["escape"]),
    (Text("Is a condition of"), arrows + ["escape"]),
  ] {
    for key in keys { tab.press_in(target, key) }
    expect state_of(tab) == before
  }
}

const speed_field = "Words a minute"

fn expect_uncut(tab: BrowserTab) {
  expect tab.value(length_field) == "30" and are_over(tab, ".bar", ["100–599", "100–549"])
  expect flagged(tab) == ["Small print 1: frames 550–599"]
}

test "Ctrl+Z takes back the whole of an entry, with the cursor still in its field" {
  set_time_limit(120s)
  tab = open_until(599, 549)
  tab.click("Rules")
  enter(tab, length_field, "20")
  tab.press("ctrl+z")
  expect_uncut(tab)
  tab.press("ctrl+shift+z")
  expect tab.value(length_field) == "20" and are_over(tab, ".bar", ["100–499", "100–499"])
  tab.press("ctrl+z")
  expect tab.is_focused(length_field)
  tab.click("Draft note")
  expect tab.has_text(css(".note"), "(frames 550–599)")
  tab.click("Findings")
  expect_uncut(tab)

  set(tab, "Price 1", "First frame", "700")
  tab.press("ctrl+z")
  tab.click("Draft note")
  expect bar_of(tab, "Price 1") == "100–599" and tab.value("First frame") == "100"
}

test "Ctrl+Z takes back a cut and not an earlier speed, and typing before either" {
  set_time_limit(120s)
  tab = open_contract((600, 749), (600, 749))
  tab.click("Rules")
  enter(tab, speed_field, "120")
  tab.click(length_field)
  tab.press("down")
  expect are_over(tab, ".bar", ["600–724", "600–724"])
  tab.press("ctrl+z")
  expect (tab.value(length_field), tab.value(speed_field)) == ("30", "120")
  expect are_over(tab, ".bar", ["600–749", "600–749"])
  expect figures(tab) == ["150 frames", "170 frames"]

  before = saved_work(tab)
  tab.type(speed_field, "90")
  tab.press("ctrl+z")
  expect tab.value(speed_field) == "120" and saved_work(tab) == before
  tab.press("ctrl+z")
  expect tab.value(speed_field) == "240" and passes(tab)
  tab.click("Draft note")
  expect tab.value(speed_field) == "240" and passes(tab)
}

test "Ctrl+Z takes back a link, and only then the wording that was pasted before it" {
  var ad = contract_offer(price_end: 600, terms_end: 600).ad
  ad.reword(2, "")
  ad.link(2, [])
  tab = open_review(Review(ad, Office {}))
  pick(tab, "Small print 1")
  tab.paste("Wording", contract_terms)
  tab.type("Is a condition of", "Price")
  tab.click(role(:option, "Price 1 (“Only £19 a month”)"))
  expect tab.count(css(".links .chip")) == 1
  tab.press("ctrl+z")
  expect tab.count(css(".links .chip")) == 0 and tab.value("Wording") == contract_terms
  tab.press("ctrl+z")
  expect tab.value("Wording") == ""
}

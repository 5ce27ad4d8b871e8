import random
import test_tabs { BrowserTab, becomes_true, css, open_tab, role }
import ./helpers {
  are_over, bar_of, enter, figures, flagged, length_field, open_at_start, open_offer, open_review,
  passes, pick, saved_work, set, warning,
}
import ./rules/examples { contract_offer, contract_terms }
import ./rules/office { Office }
import ./rules/review { Review, tangled }
import ./saving { Work }

with test_tabs

test "the keys move the playhead and mark a box's ends" {
  tab = open_at_start()
  pick(tab, "Claim 1")
  for key in ["shift+right", "left", "i", "shift+right", "right", "o"] { tab.press(key) }
  expect bar_of(tab, "Claim 1") == "24–50"
  tab.press("delete")
  expect tab.count(css(".box-row")) == 8
  tab.press("ctrl+z")
  expect bar_of(tab, "Claim 1") == "24–50"
  tab.press("ctrl+shift+z")
  expect tab.count(css(".box-row")) == 8
  tab.press("shift+left")
  expect tab.is_visible("frame 25")
}

test "a second is as many frames as the advertisement has in one" {
  tab = open_review(tangled())
  tab.click("Back to the start")
  for key in ["shift+right", "shift+right", "shift+left"] { tab.press(key) }
  tab.click("Add price")
  expect bar_of(tab, "Price 2") == "30–119"
}

test "the space bar plays and pauses" {
  tab = open_tab("/")
  tab.press("space")
  expect tab.is_visible("Pause")
  tab.press("space")
  expect tab.is_visible("Play")
}

test "a button or a tab that has the focus keeps its own keys" {
  tab = open_at_start()
  tab.press_in("Add claim", "space")
  expect tab.count(css(".box-row")) == 10 and tab.is_visible("Play")
  tab.press_in(role(:tab, "Box"), "right")
  expect tab.is_visible("Words a minute") and tab.is_visible("frame 0")
}

test "keys that are typed in a field aren't shortcuts" {
  tab = open_tab("/")
  pick(tab, "Claim 1")
  for key in ["space", "delete", "o"] { tab.press_in("Wording", key) }
  expect bar_of(tab, "Claim 1") == "0–99" and tab.is_visible("Play")
}

test "the shortcuts are listed" {
  tab = open_tab("/")
  tab.press("?")
  expect tab.is_visible("Play or pause")
  tab.click("Close")
  expect not tab.is_visible("Play or pause")
}

test "the keyboard can scroll to the table's last column in a narrow window" {
  tab = open_tab("/")
  tab.resize(850, 800)
  last = css(".ledger th:last-child")
  expect tab.bounding_box(last).x > 850.0
  tab.focus(role(:region, "Each text's frames"))
  for _ in 0..10 { tab.press("right") }
  expect becomes_true(5s, () => tab.bounding_box(last).x < 700.0)
}

test "Backspace in a menu doesn't delete the selected box" {
  tab = open_tab("/")
  pick(tab, "Claim 1")
  tab.click("Examples")
  tab.press("backspace")
  expect tab.count(css(".box-row")) == 9
}

test "the keyboard can deselect a box, as a click beside it does" {
  tab = open_tab("/")
  pick(tab, "Claim 1")
  tab.press("escape")
  expect tab.has_text(css(".inspector"), "Could anyone read them all?")
}

fn state_of(tab: BrowserTab) -> List<Text> {
  tab.texts(css(".clock, .play, .box-row.selected .kind-name")) + tab.stored_keys(:unsent)
}

test "wherever a key has its own use, it isn't a shortcut too" {
  set_time_limit(120s)
  tab = open_tab("/")
  pick(tab, "Small print 1")
  before = state_of(tab)
  arrows: List<Text> = ["left", "right", "right"]
  others: List<Text> = ["i", "o", "delete", "backspace", "escape"]
  for key in arrows + others {
    tab.click("Examples")
    tab.press(key)
    expect state_of(tab) == before
    if key != "escape" { tab.press("escape") }
  }

  for (target, keys) in [
    (role(:region, "Each text's frames"), arrows),
    (css(".ledger th:first-child button"), arrows),
    (Text("First frame"), arrows + ["escape"]),
    (Text("Is a condition of"), arrows + ["escape"]),
  ] {
    for key in keys { tab.press_in(target, key) }
    expect state_of(tab) == before
  }
}

const speed_field = "Words a minute"

fn expect_uncut(tab: BrowserTab) {
  expect tab.value(length_field) == "30" and are_over(tab, ".bar", ["100–599", "100–549"])
  expect flagged(tab) == ["Small print 1: frames 550–599"]
}

test "Ctrl+Z takes back the whole of an entry, with the cursor still in its field" {
  set_time_limit(120s)
  tab = open_offer(price: (100, 599), terms: (100, 549))
  tab.click("Rules")
  enter(tab, length_field, "20")
  tab.press("ctrl+z")
  expect_uncut(tab)
  tab.press("ctrl+shift+z")
  expect tab.value(length_field) == "20" and are_over(tab, ".bar", ["100–499", "100–499"])
  tab.press("ctrl+z")
  expect tab.is_focused(length_field)
  tab.click("Draft note")
  expect tab.has_text(css(".note"), "(frames 550–599)")
  tab.click("Findings")
  expect_uncut(tab)

  set(tab, "Price 1", "First frame", "700")
  tab.press("ctrl+z")
  tab.click("Draft note")
  expect bar_of(tab, "Price 1") == "100–599" and tab.value("First frame") == "100"
}

test "Ctrl+Z takes back a cut and not an earlier speed, and typing before either" {
  set_time_limit(120s)
  tab = open_offer(price: (600, 749), terms: (600, 749))
  tab.click("Rules")
  enter(tab, speed_field, "120")
  tab.click(length_field)
  tab.press("down")
  expect are_over(tab, ".bar", ["600–724", "600–724"])
  tab.press("ctrl+z")
  expect (tab.value(length_field), tab.value(speed_field)) == ("30", "120")
  expect are_over(tab, ".bar", ["600–749", "600–749"])
  expect figures(tab) == ["150 frames", "170 frames"]

  before = saved_work(tab)
  tab.type(speed_field, "90")
  tab.press("ctrl+z")
  expect tab.value(speed_field) == "120" and saved_work(tab) == before
  tab.press("ctrl+z")
  expect tab.value(speed_field) == "240" and passes(tab)
  tab.click("Draft note")
  expect tab.value(speed_field) == "240" and passes(tab)
}

test "Ctrl+Z takes back a link, and only then the wording that was pasted before it" {
  var ad = contract_offer(price_end: 600, terms_end: 600).ad
  ad.reword(2, "")
  ad.link(2, [])
  tab = open_review(Review(ad, Office {}))
  pick(tab, "Small print 1")
  tab.paste("Wording", contract_terms)
  tab.type("Is a condition of", "Price")
  tab.click(role(:option, "Price 1 (“Only £19 a month”)"))
  expect tab.count(css(".links .chip")) == 1
  tab.press("ctrl+z")
  expect tab.count(css(".links .chip")) == 0 and tab.value("Wording") == contract_terms
  tab.press("ctrl+z")
  expect tab.value("Wording") == ""
}

// The number fields of one panel, with what each should show of this work. The small print is the
// selected box.
fn numbers_in(panel: Str, work: Work) -> List<(Text, Text)> {
  (office, box) = (work.office, work.submission.ad.boxes[1])
  if panel == "Rules" {
    return [
      (speed_field, "{office.words_a_minute}"),
      ("Time to find (ms)", "{office.notice_ms}"),
      ("Claims, prices (px)", "{office.least_headline_size}"),
      ("Small print (px)", "{office.least_small_print_size}"),
      (length_field, "{work.submission.ad.seconds}"),
    ]
  }

  [
    ("First frame", "{box.span.start}"),
    ("Last frame", "{box.span.end - 1}"),
    ("Font size (px)", "{box.size}"),
    ("Font size at the end", box.end_size.map(size => "{size}") else ""),
    ("Left", "{box.area.x}"),
    ("Top", "{box.area.y}"),
    ("Width", "{box.area.width}"),
  ]
}

fn expect_on_desk(tab: BrowserTab, panel: Str, work: Work) {
  expect saved_work(tab) == work
  for (field, number) in numbers_in(panel, work) { expect tab.value(field) == number }
  expect tab.value("Advertisement's name") == work.submission.title
  if panel == "Box" {
    expect tab.value("Wording") == work.submission.ad.boxes[1].text
    expect tab.value("Is a condition of") == ""
  }
}

fn change_at_random(tab: BrowserTab, panel: Str, edit rng: random.Rng) {
  numbers = numbers_in(panel, saved_work(tab))
  (field, number) = numbers[rng.below(numbers.size)]
  match (rng.below(5), panel) {
    (0, _) => enter(tab, field, "{(number.to_int() else 40) - 1}")
    (1, _) => tab.press_in(field, "up")
    (2, _) => tab.press_in("Advertisement's name", "x")
    (3, "Box") => tab.paste("Wording", " Terms apply.")
    (_, "Box") => tab.click("Takes turns with other cards")
    else => enter(tab, length_field, "{saved_work(tab).submission.ad.seconds - 1}")
  }

  tab.click(panel)
}

test "wherever the cursor is, Ctrl+Z takes back what's typed there, and then just the last change" {
  set_time_limit(240s)
  (panel, other_places) = each(
    ("Box", ["Wording", "Is a condition of", "Takes turns with other cards", "Playhead"]),
    ("Rules", ["Least sizes measure", "Frames a second", "Examples", "Shortcuts"]),
  )

  tab = open_offer(price: (100, 749), terms: (100, 699))
  set(tab, "Small print 1", "Top", "700")
  tab.click(panel)
  fields = numbers_in(panel, saved_work(tab)).map(it => it.0)
  var rng = random.new(5)
  for place in fields + other_places.map(it => Text(it)) + ["Advertisement's name"] {
    before = saved_work(tab)
    change_at_random(tab, panel, edit rng)
    after = saved_work(tab)
    expect after != before

    is_opened = place is "Examples" | "Shortcuts"
    if is_opened { tab.click(place) } else { tab.focus(place) }
    if fields.has(place) or place == "Is a condition of" {
      for typed in ["77", "-", "99999"] {
        tab.type(place, typed)
        tab.press("ctrl+z")
        expect_on_desk(tab, panel, after)
      }
    }

    for (keys, work) in [("ctrl+z", before), ("ctrl+shift+z", after), ("ctrl+z", before)] {
      tab.press(keys)
      expect_on_desk(tab, panel, work)
    }

    // Nothing is left in a field, to be entered when the cursor leaves.
    if is_opened { tab.press("escape") } else { expect tab.is_focused(place) }
    tab.click(panel)
    expect_on_desk(tab, panel, before)
    expect tab.count(css(warning)) == 0
    tab.click("Redo")
  }
}

test "typing the number that a field already has leaves nothing to take back or to enter" {
  tab = open_offer(price: (100, 599), terms: (100, 599))
  tab.click("Rules")
  enter(tab, speed_field, "120")
  for (keys, typed, speed) in [("ctrl+z", "120", "240"), ("ctrl+shift+z", "240", "120")] {
    tab.type(speed_field, typed)
    tab.press(keys)
    expect tab.value(speed_field) == speed
  }

  tab.click("Draft note")
  expect saved_work(tab).office.words_a_minute == 120
}

test "Ctrl+Z takes back an entry that was left in its field as not valid, and nothing else" {
  tab = open_offer(price: (100, 599), terms: (100, 599))
  set(tab, "Price 1", "Last frame", "549")
  enter(tab, "First frame", "2.5")
  tab.press("ctrl+z")
  expect tab.value("First frame") == "100" and bar_of(tab, "Price 1") == "100–549"
}

test "Ctrl+Shift+Z first enters what's typed, as a click on Redo does" {
  (typed, speed) = each(("90", 90), ("5000", 120))
  tab = open_offer(price: (100, 599), terms: (100, 599))
  tab.click("Rules")
  enter(tab, speed_field, "120")
  tab.click("Undo")
  tab.type(speed_field, typed)
  if each(true, false) { tab.press("ctrl+shift+z") } else { tab.click("Redo") }
  expect saved_work(tab).office.words_a_minute == speed and tab.value(speed_field) == "{speed}"
  expect tab.is_disabled("Redo")
  expect tab.is_visible("Give a whole number of words a minute, from 30 to 1000.") == (speed == 120)
}

import test_tabs { BrowserTab, css, open_blank_tab, open_tab, wait }
import ./helpers {
  bar_of, figures, flagged, middle_of, pick, pull, put_on_desk, saved_work, warning,
}
import ./rules/examples { contract_offer }
import ./rules/office { Office }
import ./rules/review { Review, tangled }
import ./saving { Work }

with test_tabs

fn open_wide() -> BrowserTab {
  tab = open_blank_tab()
  tab.resize(1440, 1000)
  tab.visit("/")
  tab
}

fn pull_bar(tab: BrowserTab, name: Str, part: Str, frames: Int) {
  frame_width = tab.bounding_box(css("#ruler")).width / 500.0
  pull(tab, "[data-name='{name}'] {part}", F64(frames) * frame_width, 0.0)
}

test "the review follows a dragged edge, and the whole drag is one step to undo" {
  tab = open_wide()
  pull_bar(tab, "Small print 2", ".edge.last", 20)
  expect figures(tab) == ["210 frames", "248 frames"]
  tab.pointer_up()
  expect bar_of(tab, "Small print 2") == "150–319"
  tab.click("Undo")
  expect bar_of(tab, "Small print 2") == "150–299" and tab.is_disabled("Undo")
}

test "a row stays under the pointer when its drag clears the overload" {
  tab = open_wide()
  top = tab.bounding_box(css(".rows")).y
  pull_bar(tab, "Small print 2", ".edge.last", 60)
  expect figures(tab) == [] and tab.bounding_box(css(".rows")).y == top
}

test "a dragged bar keeps its length, and snaps to another's edge" {
  tab = open_wide()
  pull_bar(tab, "Claim 1", ".bar", 9)
  tab.pointer_up()
  expect bar_of(tab, "Claim 1") == "10–109"
}

test "a drag is measured against the advertisement's own length" {
  tab = open_wide()
  put_on_desk(tab, tangled())
  pull(tab, "[data-name='Small print 2'] .bar", tab.bounding_box(css("#ruler")).width / 4.0, 0.0)
  tab.pointer_up()
  expect bar_of(tab, "Small print 2") == "210–299"
}

test "Escape puts a dragged bar back" {
  tab = open_wide()
  pull_bar(tab, "Claim 1", ".edge.first", 30)
  expect bar_of(tab, "Claim 1") == "30–99"
  tab.press("escape")
  tab.pointer_up()
  expect bar_of(tab, "Claim 1") == "0–99" and tab.is_disabled("Undo")
}

test "a drag gives way to a change from another tab" {
  (tab, other) = (open_wide(), open_tab("/"))
  pull_bar(tab, "Claim 1", ".bar", 30)
  pick(other, "Price 1")
  other.click("Delete")
  tab.pointer_up()
  expect bar_of(tab, "Claim 1") == "0–99" and tab.count(css(".box-row")) == 8
}

test "a box that's dragged over another in the picture covers it" {
  tab = open_wide()
  tab.type("Playhead", "200")
  scale = tab.bounding_box(css("#stage")).width / 1920.0
  pull(tab, "#stage [data-name='Price 1']", 0.0, -200.0 * scale)
  tab.pointer_up()
  expect tab.texts(css("[data-name='Claim 2'] .tag.fault")) == ["Covered"]
}

test "a text's box gets taller as its corner makes it narrower" {
  tab = open_wide()
  pick(tab, "Price 1")
  expect tab.value("Height") == "169"
  pull(tab, ".corner", -100.0, 0.0)
  tab.pointer_up()
  expect (tab.value("Left"), tab.value("Height")) == ("110", "314")
}

test "a finger drags a bar once it has rested on it, unless the touch is interrupted" {
  tab = open_blank_tab()
  tab.add_touch_screen()
  tab.resize(1440, 1000)
  tab.visit("/")
  bar = css("[data-name='Claim 1'] .bar")
  across = tab.bounding_box(css("#ruler")).width / 500.0 * 30.0
  for (rest, is_interrupted, frames) in [
    (0ms, false, "0–99"),
    (600ms, true, "0–99"),
    (600ms, false, "30–129"),
  ] {
    tab.finger_down(bar, 50.0, 10.0)
    wait(rest)
    tab.finger_move(bar, 50.0 + across, 10.0)
    wait(50ms)
    if is_interrupted { tab.cancel_touch() } else { tab.finger_up() }
    expect bar_of(tab, "Claim 1") == frames
  }
}

// A price and its small print, both in 100–599, with the small print selected.
fn open_offer_by_touch() -> BrowserTab {
  tab = open_blank_tab()
  tab.add_touch_screen()
  tab.resize(1440, 1000)
  tab.visit("/")
  put_on_desk(tab, Review(contract_offer(price_end: 600, terms_end: 600).ad, Office {}))
  tab.type("Playhead", "200")
  pick(tab, "Small print 1")
  tab
}

// Rests a finger on the middle of something, drags it and lets go.
fn pull_by_finger(tab: BrowserTab, selector: Str, across: F64, down: F64) {
  (x, y) = middle_of(tab, selector)
  tab.finger_down(css("body"), x, y)
  wait(600ms)
  tab.finger_move(css("body"), x + across, y + down)
  wait(50ms)
  tab.finger_up()
}

const price_box = "#stage [data-name='Price 1']"
const price_bar = "[data-name='Price 1'] .bar"

test "a finger that drags the price first enters the small print's last frame" {
  tab = open_offer_by_touch()
  tab.type("Last frame", "549")
  pull_by_finger(tab, price_box, 0.0, 20.0)
  expect saved_work(tab).submission.ad.boxes[0].area.y > 100
  expect bar_of(tab, "Small print 1") == "100–549"
  expect flagged(tab) == ["Small print 1: frames 550–599"]
}

test "a finger that drags a bar first enters what's typed, or refuses it with a warning" {
  (typed, frames) = each(("549", "100–549"), ("900", "100–599"))
  tab = open_offer_by_touch()
  tab.type("Last frame", typed)
  pull_by_finger(tab, price_bar, tab.bounding_box(css("#ruler")).width / 750.0 * 30.0, 0.0)
  expect (bar_of(tab, "Price 1"), bar_of(tab, "Small print 1")) == ("130–629", frames)
  expect tab.is_visible("Give a frame from 0 to 749.") == (typed == "900")
}

// The warnings, the playhead, and the saved work after each Undo that there is.
fn outcome_of(tab: BrowserTab) -> (List<Text>, List<Work>) {
  // After its button, a warning names a key, unless the screen was last touched.
  said = tab.texts(css("{warning}, .clock")).map(it => Text(it.cut_text(" OK").0))
  if tab.is_visible("OK") { tab.click("OK") }
  var steps: List<Work> = [saved_work(tab)]
  while tab.is_enabled("Undo") {
    tab.click("Undo")
    steps.push(saved_work(tab))
  }

  (said, steps)
}

test "whatever a finger drags, what was typed is entered first, just as it is for a mouse" {
  set_time_limit(240s)
  (selector, across, down) = each(
    (price_box, 0.0, 20.0),
    ("#stage [data-name='Small print 1']", 0.0, -20.0),
    (".corner", -200.0, 0.0),
    (price_bar, 40.0, 0.0),
    ("[data-name='Small print 1'] .edge.first", 40.0, 0.0),
    ("[aria-label='Move Price 1']", 0.0, 40.0),
    ("[aria-label=Playhead]", 40.0, 0.0),
  )

  tab = open_offer_by_touch()
  for (panel, field, typed) in [
    ("Box", "Last frame", "549"), ("Box", "Font size (px)", "0"),
    ("Rules", "Length (seconds)", "29"),
  ] {
    outcomes = [true, false].map(is_finger => {
      tab.type("Playhead", "200")
      pick(tab, "Small print 1")
      if panel == "Rules" { tab.click(panel) }
      tab.type(field, typed)
      if is_finger {
        pull_by_finger(tab, selector, across, down)
      } else {
        pull(tab, selector, across, down)
        tab.pointer_up()
      }

      outcome_of(tab)
    })

    expect outcomes[0] == outcomes[1]
  }
}

test "a finger that only scrolls past a box leaves a half-typed number alone" {
  tab = open_offer_by_touch()
  tab.resize(1440, 700)
  tab.type("Last frame", "54")
  tab.finger_down(css(price_box), 50.0, 10.0)
  tab.finger_move(css(price_box), 50.0, -60.0)
  tab.finger_up()
  wait(1s)
  expect tab.value("Last frame") == "54" and tab.is_disabled("Undo")
}

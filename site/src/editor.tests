import test_tabs { BrowserTab, css, open_tab, role, wait }
import ./helpers { bar_of, enter, figures, frames_of, open_offer, passes, pick, warning }

with test_tabs

test "the overload clears with the last frame that's needed, and not before" {
  tab = open_tab("/")
  pick(tab, "Small print 2")
  expect tab.is_visible("11 words: needs 79 frames, legible for 150, read for 21.")
  enter(tab, "Last frame", "356")
  expect figures(tab) == ["247 frames", "248 frames"]
  enter(tab, "Last frame", "357")
  expect figures(tab) == []
}

test "new small print is added at the playhead, worded, linked and checked" {
  tab = open_tab("/")
  tab.type("Playhead", "10")
  tab.click("Add small print")
  expect tab.is_focused("Wording") and tab.is_visible("Small print 4 has no words yet.")
  expect bar_of(tab, "Small print 4") == "10–84"

  tab.type("Wording", "Not really.")
  expect tab.has_text(css(".query"), "isn't linked")
  tab.type("Is a condition of", "wi-fi")
  tab.click(role(:option, "Claim 1 (“Still waiting for the wi-fi?”)"))
  expect tab.count(css(".query")) == 0
  expect tab.texts(css(".miss h3")) == ["A condition misses Claim 3", "A condition misses Claim 1"]
  expect tab.has_text(css(".report"), "in 25 of that line's 100 frames (frames 0–9 and 85–99)")
}

fn add_link(tab: BrowserTab, typed: Str, label: Str) {
  tab.type("Is a condition of", typed)
  tab.click(role(:option, label))
}

// Small print 3 is Claim 3's condition, and this makes it Price 1's and Claim 1's too.
fn open_with_three_links() -> BrowserTab {
  tab = open_tab("/")
  pick(tab, "Small print 3")
  add_link(tab, "£19", "Price 1 (“Only £19 a month”)")
  add_link(tab, "wi-fi", "Claim 1 (“Still waiting for the wi-fi?”)")
  tab
}

fn missed(tab: BrowserTab) -> List<Text> {
  tab.texts(css(".miss h3")).map(title => title.replace("A condition misses ", ""))
}

test "a condition is checked against each claim and price that's chosen, until one is dropped" {
  tab = open_with_three_links()
  expect missed(tab) == ["Claim 1", "Price 1", "Claim 3"]

  // Backspace removes the last of the chips, which are in the order of the boxes.
  tab.press_in("Is a condition of", "backspace")
  expect missed(tab) == ["Claim 1", "Price 1"]
  for _ in 0..2 { tab.press_in("Is a condition of", "backspace") }
  expect missed(tab) == [] and tab.has_text(css(".query"), "isn't linked")
}

test "no other edit loses a link, and nor does a reload" {
  tab = open_with_three_links()
  tab.type("Wording", "Terms apply.")
  enter(tab, "Font size (px)", "36")
  enter(tab, "First frame", "360")
  expect missed(tab) == ["Claim 1", "Price 1", "Claim 3"]

  pick(tab, "Price 1")
  tab.type("Wording", "Only £21")
  pick(tab, "Claim 2")
  tab.click("Delete")
  renumbered: List<Text> = ["Claim 1", "Price 1", "Claim 2"]
  expect missed(tab) == renumbered

  tab.click("Rules")
  enter(tab, "Length (seconds)", "25")
  tab.type("Frames a second", "30")
  expect missed(tab) == renumbered
  tab.reload()
  expect missed(tab) == renumbered
}

test "deleting a claim unlinks its condition, and Undo links it again" {
  tab = open_tab("/")
  pick(tab, "Claim 3")
  tab.click("Delete")
  expect tab.count(css(".miss")) == 0 and tab.has_text(css(".query"), "isn't linked")
  tab.click("Undo")
  expect tab.count(css(".miss")) == 1 and tab.count(css(".query")) == 0
}

test "undoing an addition puts its form away" {
  tab = open_tab("/")
  tab.click("Add price")
  expect tab.is_visible("First frame")
  tab.click("Undo")
  expect not tab.is_visible("First frame")
}

test "moving the logo off the small print uncovers it" {
  tab = open_tab("/")
  pick(tab, "Picture 2")
  enter(tab, "Top", "757")
  expect tab.value("Top") == "740" and tab.count(css(".miss")) == 1
  enter(tab, "Height", "300")
  enter(tab, "Top", "758")
  expect tab.count(css(".miss")) == 0
}

test "letters can shrink, and a blank end size keeps them the same" {
  tab = open_tab("/")
  pick(tab, "Small print 1")
  enter(tab, "Font size at the end", "20")
  expect frames_of(tab, "[data-name='Small print 1'] .hatched") == "180–249"
  enter(tab, "Font size at the end", "")
  expect tab.count(css("[data-name='Small print 1'] .hatched")) == 0
}

test "small print that's reworded onto a second line covers what's below it" {
  tab = open_tab("/")
  pick(tab, "Small print 2")
  enter(tab, "Top", "730")
  expect tab.count(css("[data-name='Small print 1'] .hatched")) == 0
  tab.type("Wording", "Terms and conditions apply. ".repeat(4))
  expect frames_of(tab, "[data-name='Small print 1'] .hatched") == "150–249"
}

test "small print that's typed on three lines is covered by a logo over the third" {
  tab = open_offer()
  tab.type("Playhead", "100")
  pick(tab, "Small print 1")
  expect tab.value("Height") == "58"
  tab.type("Wording", "24-month contract.\n£35 set-up fee.\nNew customers only.")
  expect tab.texts(css(".box.kind-small_print .words > div"))
    == ["24-month contract.", "£35 set-up fee.", "New customers only."]
  expect tab.value("Height") == "158"
  expect tab.is_visible("8 words: needs 60 frames, legible for 300, read for 60.")

  tab.click("Add picture")
  for (field, number) in [
    ("First frame", "0"), ("Last frame", "749"), ("Left", "0"), ("Width", "1920"),
    ("Height", "100"), ("Top", "958"),
  ] {
    enter(tab, field, number)
  }

  expect passes(tab)
  enter(tab, "Top", "957")
  expect tab.is_visible("Some text is never legible")
  expect figures(tab) == ["0 frames", "60 frames"]
  expect tab.has_text(css(".miss"), "in any of that line's 300 frames (frames 100–399)")
}

test "a frame or a size that can't be is refused, with a reason" {
  tab = open_tab("/")
  pick(tab, "Small print 1")
  enter(tab, "Last frame", "500")
  expect tab.is_visible("Give a frame from 0 to 499.") and tab.value("Last frame") == "249"
  enter(tab, "Font size (px)", "400")
  expect tab.is_visible("That much text won't fit in the picture at that size.")
  expect tab.is_disabled("Undo")
}

test "typing past what fits shows one warning" {
  tab = open_offer()
  pick(tab, "Price 1")
  tab.type("Wording", "W".repeat(30))
  expect tab.value("Wording") == "W".repeat(17)
  expect tab.count(css(warning)) == 1 and tab.has_text(css(warning), "won't fit")
}

test "whichever entries are refused, only the last one's reason shows, and it then goes" {
  set_time_limit(120s)
  tab = open_offer()
  pick(tab, "Small print 1")
  enter(tab, "First frame", "200")
  for (panel, field, entry, reason) in [
    ("Box", "Font size (px)", "400", "won't fit"),
    ("Box", "Font size at the end", "400", "won't fit"),
    ("Box", "First frame", "750", "from 0 to 749"),
    ("Box", "Last frame", "-1", "from 0 to 749"),
    ("Rules", "Length (seconds)", "5", "A cut to 5 s would show"),
    ("Rules", "Length (seconds)", "6", "A cut to 6 s would show"),
  ] {
    tab.click(panel)
    enter(tab, field, entry)
    expect tab.count(css(warning)) == 1 and tab.has_text(css(warning), reason)
  }

  wait(6s)
  expect tab.count(css(warning)) == 0
  enter(tab, "Length (seconds)", "6")
  expect tab.count(css(warning)) == 1
}

test "a half-typed number goes to the box that it was typed for" {
  tab = open_tab("/")
  pick(tab, "Claim 1")
  tab.type("Last frame", "80")
  pick(tab, "Price 1")
  expect (bar_of(tab, "Claim 1"), bar_of(tab, "Price 1")) == ("0–80", "150–299")
}

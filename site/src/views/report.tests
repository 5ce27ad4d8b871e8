import test_tabs { BrowserTab, becomes_true, css, open_tab, role }
import ./timeline { share_of }

with test_tabs

// Waits for a suggestion to be found, and takes it.
pub fn accept(tab: BrowserTab, advice: Str) {
  expect becomes_true(10s, () => tab.is_visible(advice))
  tab.click(advice)
}

test "the overload names its frames, and the text that needs more time" {
  tab = open_tab("/")
  expect tab.is_visible("Too much to read")
  expect tab.is_visible("1 overloaded stretch and 1 missed condition.")
  expect tab.texts(css(".overload h3")) == ["Overload, 4.40 s to 12.00 s"]
  expect tab.texts(css(".overload .figure")) == ["190 frames", "248 frames"]
  expect tab.texts(css(".overload .scale i:not(.available)")) == ["42", "92", "35", "79"]
  expect tab.texts(css(".overload p")) == [
    "Claim 2, Small print 1, Price 1 and Small print 2 compete for frames 110–299. "
      + "Each would pass alone.",
    "Small print 2 (“24-month contract. £35 set-up fee. Price…”) needs 58 more frames (2.32 s). "
      + "The reader finishes 1 of 11 words.",
  ]
}

test "a missed condition leads to the frame where it goes missing" {
  tab = open_tab("/")
  expect tab.texts(css(".miss h3")) == ["A condition misses Claim 3"]
  expect tab.has_text(css(".miss p"), "in 40 of that line's 130 frames (frames 460–499)")
  tab.click("Go to frame 460")
  expect tab.texts(css(".tag.fault")) == ["Covered"]
  tab.click("Previous frame")
  expect tab.count(css(".tag.fault")) == 0
}

test "taking both suggestions makes the advertisement pass" {
  tab = open_tab("/")
  accept(tab, "Hold Small print 2 until frame 357")
  expect tab.is_visible("1 missed condition.")
  accept(tab, "Bring Small print 3 to the front")
  expect tab.is_visible("One reader can read it all")
  expect tab.has_text(css(".finding"), "busy for 380 of 500 frames")  // 42 + 248 + 42 + 48
  expect tab.count(css(".band, .gap:not(.swatch)")) == 0
}

test "a suggestion is withdrawn at a change, so that it can't overwrite that change" {
  tab = open_tab("/")
  advice = "Bring Small print 3 to the front"
  expect becomes_true(10s, () => tab.is_visible(advice))
  tab.click(role(:button, "Claim 1"))
  tab.type("Last frame", "80")
  tab.press("enter")
  expect not tab.is_visible(advice)
  accept(tab, advice)
  expect tab.value("Last frame") == "80" and tab.is_visible("1 overloaded stretch.")
}

test "an overload's two bars are on one scale" {
  tab = open_tab("/")
  expect share_of(tab, ".budget .available", ".scale:has(.available)") == 77.0   // 190 of 248
  expect share_of(tab, ".budget .kind-price", ".scale:has(.available)") == 14.0  // 35 of 248
}

import test_tabs { css, open_tab, role }
import ./helpers { accept, figures, passes }

with test_tabs

test "README.md's example runs as it's shown" {
  set_time_limit(120s)
  tab = open_tab("/")
  tab.click("New")
  tab.click("Add price")
  tab.type("Wording", "Only £19 a month")
  tab.click("Add small print")
  tab.type("Wording", "24-month contract. £35 set-up fee. New customers only.")
  tab.type("Is a condition of", "Price")
  tab.click(role(:option, "Price 1 (“Only £19 a month”)"))
  expect tab.is_visible("Too much to read") and figures(tab) == ["75 frames", "95 frames"]
  expect tab.is_visible("Price 1 and Small print 1 compete for frames 0–74. Each would pass alone.")

  accept(tab, "Hold Small print 1 until frame 94")
  expect passes(tab)
}

test "the page fits a phone, a tablet and a laptop" {
  tab = open_tab("/")
  tab.click(role(:button, "Small print 2"))
  for width in [360, 820, 1280] {
    tab.resize(width, 800)
    expect not tab.overflows_horizontally(css("html"))
  }
}

test "the example with showings and cards passes, and its controls fit a phone" {
  tab = open_tab("/")
  tab.resize(360, 800)
  tab.click("Examples")
  expect not tab.overflows_horizontally(css("html"))
  tab.click("Mobile: a cut, two cards and an end card")
  tab.click(role(:button, "Small print 1b"))
  expect passes(tab) and tab.is_visible("Make separate")
  expect not tab.overflows_horizontally(css("html"))
}

test "nothing that's clicked or typed at random makes the page panic" {
  set_time_limit(120s)
  open_tab("/").run_random_steps(80)
}

import test_tabs { css, open_tab, role }
import ./helpers { passes }

with test_tabs

test "the page fits a phone, a tablet and a laptop" {
  tab = open_tab("/")
  tab.click(role(:button, "Small print 2"))
  for width in [360, 820, 1280] {
    tab.resize(width, 800)
    expect not tab.overflows_horizontally(css("html"))
  }
}

test "the example with showings and cards passes, and its controls fit a phone" {
  tab = open_tab("/")
  tab.resize(360, 800)
  tab.click("Examples")
  expect not tab.overflows_horizontally(css("html"))
  tab.click("Mobile: a cut, two cards and an end card")
  tab.click(role(:button, "Small print 1b"))
  expect passes(tab) and tab.is_visible("Make separate")
  expect not tab.overflows_horizontally(css("html"))
}

test "nothing that's clicked or typed at random makes the page panic" {
  set_time_limit(120s)
  open_tab("/").run_random_steps(80)
}

import test_tabs { css, open_tab, role }

with test_tabs

test "the page fits a phone, a tablet and a laptop" {
  tab = open_tab("/")
  tab.click(role(:button, "Small print 2"))
  for width in [360, 820, 1280] {
    tab.resize(width, 800)
    expect not tab.overflows_horizontally(css("html"))
  }
}

test "nothing that's clicked or typed at random makes the page panic" {
  set_time_limit(120s)
  open_tab("/").run_random_steps(80)
}

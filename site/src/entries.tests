import test_tabs { BrowserTab, css, open_tab }
import ./helpers { enter, open_offer, pick, saved_work, set, warning }

with test_tabs

// One blank claim in the first second, which has room to be any size.
fn open_blank_claim() -> BrowserTab {
  tab = open_tab("/")
  tab.click("New")
  tab.click("Add claim")
  enter(tab, "Last frame", "24")
  tab
}

fn expect_refused(tab: BrowserTab, field: Str, entry: Str, range: Str) {
  before = tab.value(field)
  enter(tab, field, entry)
  expect tab.has_text(css(warning), range) and tab.value(field) == before
  tab.click("OK")
}

test "each speed, time, size and length takes just the range that its refusal gives" {
  set_time_limit(120s)
  tab = open_blank_claim()
  for (panel, field, least, most) in [
    ("Box", "Font size (px)", 1, 400),
    ("Box", "Font size at the end", 1, 400),
    ("Rules", "Words a minute", 30, 1000),
    ("Rules", "Time to find (ms)", 0, 10_000),
    ("Rules", "Claims, prices (px)", 1, 400),
    ("Rules", "Small print (px)", 1, 400),
    ("Rules", "Length (seconds)", 1, 180),
  ] {
    tab.click(panel)
    for right in ["{most}", "{least}"] {
      enter(tab, field, right)
      expect tab.value(field) == right and not tab.is_visible("OK")
    }

    for wrong in ["{least - 1}", "{most + 1}", "9".repeat(20), "-"] {
      expect_refused(tab, field, wrong, "from {least} to {most}.")
    }
  }
}

test "a place or a side that's negative is answered with the range" {
  tab = open_tab("/")
  pick(tab, "Picture 2")  // It's 620 by 340.
  for (field, range) in [
    ("Left", "0 to 1300"), ("Top", "0 to 740"), ("Width", "1 to 1920"), ("Height", "1 to 1080"),
  ] {
    expect_refused(tab, field, "-1", "from {range}.")
  }
}

test "a place or a side that's outside the picture gives the nearest box inside, with no warning" {
  (field, entry, place) = each(
    ("Left", "5000", ["220", "800", "1700", "58"]),
    ("Top", "5000", ["110", "1022", "1700", "58"]),
    ("Width", "5000", ["0", "800", "1920", "58"]),
    ("Width", "0", ["110", "772", "228", "308"]),
  )

  tab = open_offer(price: (100, 599), terms: (100, 599))
  set(tab, "Small print 1", field, entry)
  expect ["Left", "Top", "Width", "Height"].map(it => tab.value(it)) == place.map(it => Text(it))
  expect tab.count(css(".toast")) == 0
}

test "a fraction is refused with the range in a size's field, and stays in a place's" {
  (field, shown, is_refused) = each(("Font size (px)", "40", true), ("Left", "2.5", false))
  tab = open_offer(price: (100, 599), terms: (100, 599))
  before = saved_work(tab)
  set(tab, "Small print 1", field, "2.5")
  expect tab.value(field) == shown and tab.count(css(warning)) == Int(is_refused)
  expect tab.is_visible("Give a whole number of pixels, from 1 to 400.") == is_refused
  expect saved_work(tab) == before and tab.is_disabled("Undo")
}

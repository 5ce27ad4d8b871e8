import test_tabs { BrowserTab, css, open_tab }

with test_tabs

// The frames that a strip of the timeline lies over, such as "0–99".
pub fn frames_of(tab: BrowserTab, selector: Str) -> Text? {
  tab.attribute(css(selector), "data-frames")
}

test "the reader's lane has each text in turn, for the frames that it gets" {
  tab = open_tab("/")
  expect tab.texts(css(".glance")) == [
    "Claim 1", "Claim 2", "Small print 1", "Price 1", "Small print 2", "Small print 3", "Claim 3",
  ]

  // The third scene's condition goes first, since the logo is going to cover it.
  for (name, frames) in [
    ("Claim 1", "0–41"),
    ("Claim 2", "110–151"),
    ("Small print 1", "152–243"),
    ("Price 1", "244–278"),
    ("Small print 2", "279–299"),
    ("Small print 3", "370–417"),
    ("Claim 3", "418–459"),
  ] {
    expect frames_of(tab, ".box-row[data-name='{name}'] .attention") == frames
  }
}

test "the overload, the covering and the missing condition are drawn where they happen" {
  tab = open_tab("/")
  expect tab.texts(css(".band-title .long")) == ["248 frames needed, 190 available"]
  expect frames_of(tab, ".band") == "110–299"
  expect frames_of(tab, "[data-name='Small print 3'] .hatched") == "460–499"
  expect frames_of(tab, "[data-name='Small print 3'] .gap") == "460–499"

  (track, band) = (tab.bounding_box(css(".reader .track")), tab.bounding_box(css(".band")))
  expect ((band.x - track.x) / track.width * 500.0).round() == 110.0
  expect (band.width / track.width * 500.0).round() == 190.0
}

test "each row counts the words that have been read by the playhead" {
  tab = open_tab("/")
  tab.type("Playhead", "200")
  expect tab.texts(css(".tally")).map(text => text.replace(" words read", ""))
    == ["5/5", "5/5", "0/4", "6/13", "0/11", "0/5", "0/6"]
  expect tab.count(css(".word-never_reached")) == 10
}

test "moving the logo's row above the small print puts it behind" {
  tab = open_tab("/")
  tab.focus("Move Picture 2")
  for key in ["space", "up", "space"] { tab.press(key) }
  expect tab.texts(css(".box-row .kind-name"))[6..] == ["Claim 3", "Picture 2", "Small print 3"]
  expect tab.count(css(".box-row .hatched")) == 0
}

// How wide one element is, as a percentage of another.
pub fn share_of(tab: BrowserTab, part: Str, whole: Str) -> F64 {
  (tab.bounding_box(css(part)).width * 100.0 / tab.bounding_box(css(whole)).width).round()
}

test "a row's meter has the words read so far, and those that are never reached" {
  tab = open_tab("/")
  tab.type("Playhead", "200")
  expect share_of(tab, "[data-name='Small print 1'] .read", "[data-name='Claim 1'] .meter") == 46.0
  expect share_of(tab, "[data-name='Small print 2'] .lost", "[data-name='Claim 1'] .meter") == 91.0
}

test "the playhead and the ruler's ticks are on the same scale as the bars" {
  tab = open_tab("/")
  tab.type("Playhead", "150")
  start = tab.bounding_box(css("[data-name='Price 1'] .bar")).x
  expect (tab.bounding_box(css(".playhead")).x - start).abs() < 0.5
  expect (tab.bounding_box(css(".tick", text: "6 s")).x - start).abs() < 0.5
}

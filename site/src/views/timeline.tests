import test_tabs { BrowserTab, css, open_tab }
import ../helpers { are_over, enter, frames_of, open_review, open_rules, share_of }
import ../rules/review { tangled }

with test_tabs

test "the reader's lane has each text in turn, for the frames that it gets" {
  tab = open_tab("/")
  expect tab.texts(css(".glance")) == [
    "Claim 1", "Claim 2", "Small print 1", "Price 1", "Small print 2", "Small print 3", "Claim 3",
  ]

  // The third scene's condition goes first, since the logo is going to cover it.
  for (name, frames) in [
    ("Claim 1", "0–41"),
    ("Claim 2", "110–151"),
    ("Small print 1", "152–243"),
    ("Price 1", "244–278"),
    ("Small print 2", "279–299"),
    ("Small print 3", "370–417"),
    ("Claim 3", "418–459"),
  ] {
    expect frames_of(tab, ".box-row[data-name='{name}'] .attention") == frames
  }
}

test "the overload, the covering and the missing condition are drawn where they happen" {
  tab = open_tab("/")
  expect tab.texts(css(".band-title .long")) == ["248 frames needed, 190 available"]
  expect frames_of(tab, ".band") == "110–299"
  expect frames_of(tab, "[data-name='Small print 3'] .hatched") == "460–499"
  expect frames_of(tab, "[data-name='Small print 3'] .gap") == "460–499"

  (track, band) = (tab.bounding_box(css(".reader .track")), tab.bounding_box(css(".band")))
  expect ((band.x - track.x) / track.width * 500.0).round() == 110.0
  expect (band.width / track.width * 500.0).round() == 190.0
}

test "every overload has its own figures, and a band for each part of it that's available" {
  tab = open_review(tangled())
  expect are_over(tab, ".band", ["30–65", "240–259", "270–314"])
  expect tab.count(css(".band-title")) == 3

  // The figures are abridged on a phone.
  for (frames, long, short) in [
    ("30–65", "60 frames needed, 36 available", "Needs 60, has 36"),
    ("120–209", "21 frames needed, 0 available", "Needs 21, has 0"),
    ("240–314", "96 frames needed, 65 available", "Needs 96, has 65"),
  ] {
    for (width, title) in [(1600, long), (360, short)] {
      tab.resize(width, 1000)
      expect tab.texts(css(".overload-lane:has([data-frames='{frames}'])")) == [title]
    }
  }
}

test "each row marks its own illegible frames, and those of every headline that it misses" {
  tab = open_review(tangled())
  expect are_over(tab, ".box-row .gap", ["30–65", "260–269"])
  expect are_over(tab, "[data-name='Small print 1'] .gap", ["30–65", "260–269"])
  expect are_over(tab, ".box-row .hatched", ["120–209", "260–269", "260–269"])
  expect frames_of(tab, "[data-name='Small print 2'] .hatched") == "120–209"
}

test "a text that's interrupted is drawn in each of its turns" {
  tab = open_review(tangled())
  expect tab.texts(css(".glance"))
    == ["Price 1", "Claim 2", "Price 1", "Claim 1", "Claim 1", "Small print 1"]
  expect are_over(tab, ".glance", ["30–44", "45–59", "60–65", "240–259", "270–288", "289–314"])
  expect are_over(tab, "[data-name='Price 1'] .attention", ["30–44", "60–65"])
}

test "the ruler and the clock count seconds at the advertisement's own rate" {
  tab = open_review(tangled())
  tab.type("Playhead", "240")
  expect tab.texts(css(".clock b")) == ["8.00 s"]
  start = tab.bounding_box(css("[data-name='Claim 1'] .bar")).x
  expect (tab.bounding_box(css(".tick", text: "8 s")).x - start).abs() < 0.5
}

test "each row counts the words that have been read by the playhead" {
  tab = open_tab("/")
  tab.type("Playhead", "200")
  expect tab.texts(css(".tally")).map(text => text.replace(" words read", ""))
    == ["5/5", "5/5", "0/4", "6/13", "0/11", "0/5", "0/6"]
  expect tab.count(css(".word-never_reached")) == 10
}

test "moving the logo's row above the small print puts it behind" {
  tab = open_tab("/")
  tab.focus("Move Picture 2")
  for key in ["space", "up", "space"] { tab.press(key) }
  expect tab.texts(css(".box-row .kind-name"))[6..] == ["Claim 3", "Picture 2", "Small print 3"]
  expect tab.count(css(".box-row .hatched")) == 0
}

test "a row's meter has the words read so far, and those that are never reached" {
  tab = open_tab("/")
  tab.type("Playhead", "200")
  expect share_of(tab, "[data-name='Small print 1'] .read", "[data-name='Claim 1'] .meter") == 46.0
  expect share_of(tab, "[data-name='Small print 2'] .lost", "[data-name='Claim 1'] .meter") == 91.0
}

test "the playhead and the ruler's ticks are on the same scale as the bars" {
  tab = open_tab("/")
  tab.type("Playhead", "150")
  start = tab.bounding_box(css("[data-name='Price 1'] .bar")).x
  expect (tab.bounding_box(css(".playhead")).x - start).abs() < 0.5
  expect (tab.bounding_box(css(".tick", text: "6 s")).x - start).abs() < 0.5
}

test "two overloads at the same time don't hide each other's figures" {
  tab = open_rules()
  enter(tab, "Small print (px)", "41")
  titles = tab.bounding_boxes(css(".band-title .long"))
  expect titles.size == 3 and not titles[0].overlaps(titles[1])
}

test "the overloads' lanes are between the reader's lane and the boxes' rows" {
  tab = open_review(tangled())
  (reader, rows) = (tab.bounding_box(css(".reader")), tab.bounding_box(css(".rows")))
  lanes = tab.bounding_boxes(css(".overload-lane"))
  expect lanes.size == 3 and lanes.all(lane => reader.y < lane.y and lane.y + lane.height <= rows.y)
}

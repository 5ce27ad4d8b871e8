import test_tabs { BrowserTab, css, open_tab, wait }

with test_tabs

pub fn open_at_start() -> BrowserTab {
  tab = open_tab("/")
  tab.click("Back to the start")
  tab
}

test "the page opens in the middle of the overload" {
  tab = open_tab("/")
  expect tab.is_visible("frame 205") and tab.is_visible("Reading Small print 1, word 8 of 13")
}

test "playing shows the reader going through the words" {
  tab = open_at_start()
  expect tab.texts(css(".reader-status")) == ["Finding Claim 1"]
  tab.click("Play")
  wait(1s)
  tab.click("Pause")

  // Finding the line takes 0.4 s and each word takes 0.25 s, so this is the third word.
  expect tab.texts(css(".reader-status")) == ["Reading Claim 1, word 3 of 5"]
  expect tab.texts(css(".word-read")) == ["Still", "waiting"]
  expect tab.texts(css(".word-current")) == ["for"]
  expect tab.texts(css(".word-unread")) == ["the", "wi-fi?"]
}

test "playing stops on the last frame, and then starts again from the first" {
  tab = open_at_start()
  tab.set_frame_rate(10)
  tab.click("Play")
  wait(21s)
  tab.click("Next frame")
  expect tab.is_visible("frame 499") and tab.is_visible("19.96 s")
  expect tab.texts(css(".tag.fault")) == ["Covered"]

  tab.click("Half speed")
  tab.click("Play")
  wait(2150ms)
  expect tab.is_visible("frame 26")  // That is half of 2.15 s, at 25 frames a second.
}

test "stepping pauses, and stays inside the advertisement" {
  tab = open_at_start()
  tab.click("Play")
  tab.click("Previous frame")
  wait(1s)
  expect tab.is_visible("frame 0") and tab.is_visible("Play")
  tab.click("Next frame")
  expect tab.is_visible("frame 1")
}

test "a box is drawn where it's checked, and its words stay inside it" {
  tab = open_tab("/")
  (stage, box) = (tab.bounding_box(css("#stage")), tab.bounding_box(css(".box.kind-price")))
  pixels = [box.x - stage.x, box.y - stage.y, box.width, box.height]
  expect pixels.map(length => (length * 1920.0 / stage.width).round())
    == [110.0, 490.0, 1120.0, 169.0]

  tab.click(css(".box.kind-price"))
  tab.type("Wording", "WOW! Mammoth 50% markdowns on WOOD & GOLD, £1,999.99 down — buy by Monday")
  (grown, words) =
    (tab.bounding_box(css(".box.kind-price")), tab.bounding_box(css(".box.kind-price .words")))
  expect box.height < words.height <= grown.height and words.width <= grown.width
}

test "letters that shrink are drawn at each frame's size" {
  tab = open_tab("/")
  tab.click("Examples")
  tab.click("Car loan: shrinking, late conditions")
  for (frame, size) in [("10", 38.0), ("76", 30.0), ("159", 20.0)] {
    tab.type("Playhead", frame)
    line = tab.bounding_box(css(".box.kind-small_print .words"))
    expect (line.height / 1.25 * 1920.0 / tab.bounding_box(css("#stage")).width).round() == size
  }
}

// A letter that stuck out of its box could be covered without the review knowing.
test "wide letters and signs stay inside the narrowest box" {
  tab = open_tab("/")
  tab.click(css(".box.kind-price"))
  for word in [
    "ÖÖÖÖÖÖ", "ŒÆ™ŒÆ™", "œæ½œæ½", "©®©®©®", "ЖШЩЮЫФ", "мышьющ", "ΩΨΦΜωπ", "✔️✔️✔️", "★★★★★", "☎☎☎",
    "شمس",
  ] {
    tab.type("Wording", word)
    tab.type("Width", "1")
    tab.press("enter")
    (box, words) =
      (tab.bounding_box(css(".box.kind-price")), tab.bounding_box(css(".box.kind-price .words")))
    expect box.width / 2.0 < words.width <= box.width
  }
}

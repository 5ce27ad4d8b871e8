import test_tabs { BrowserTab, css, open_tab, wait }
import unicode
import ../helpers { open_at_start, put_on_desk }
import ../rules/ad { strip }
import ../rules/geometry { Area }
import ../rules/review { review_of }

with test_tabs

test "the page opens in the middle of the overload" {
  tab = open_tab("/")
  expect tab.is_visible("frame 205") and tab.is_visible("Reading Small print 1, word 8 of 13")
}

test "playing shows the reader going through the words" {
  tab = open_at_start()
  expect tab.texts(css(".reader-status")) == ["Finding Claim 1"]
  tab.click("Play")
  wait(1s)
  tab.click("Pause")

  // Finding the line takes 0.4 s and each word takes 0.25 s, so this is the third word.
  expect tab.texts(css(".reader-status")) == ["Reading Claim 1, word 3 of 5"]
  expect tab.texts(css(".word-read")) == ["Still", "waiting"]
  expect tab.texts(css(".word-current")) == ["for"]
  expect tab.texts(css(".word-unread")) == ["the", "wi-fi?"]
}

test "playing stops on the last frame, and then starts again from the first" {
  tab = open_at_start()
  tab.set_frame_rate(10)
  tab.click("Play")
  wait(21s)
  tab.click("Next frame")
  expect tab.is_visible("frame 499") and tab.is_visible("19.96 s")
  expect tab.texts(css(".tag.fault")) == ["Covered"]

  tab.click("Half speed")
  tab.click("Play")
  wait(2150ms)
  expect tab.is_visible("frame 26")  // That is half of 2.15 s, at 25 frames a second.
}

test "stepping pauses, and stays inside the advertisement" {
  tab = open_at_start()
  tab.click("Play")
  tab.click("Previous frame")
  wait(1s)
  expect tab.is_visible("frame 0") and tab.is_visible("Play")
  tab.click("Next frame")
  expect tab.is_visible("frame 1")
}

test "a box is drawn where it's checked, and its words stay inside it" {
  tab = open_tab("/")
  (stage, box) = (tab.bounding_box(css("#stage")), tab.bounding_box(css(".box.kind-price")))
  pixels = [box.x - stage.x, box.y - stage.y, box.width, box.height]
  expect pixels.map(length => (length * 1920.0 / stage.width).round())
    == [110.0, 490.0, 1120.0, 169.0]

  tab.click(css(".box.kind-price"))
  tab.type("Wording", "WOW! Mammoth 50% markdowns on WOOD & GOLD, £1,999.99 down — buy by Monday")
  (grown, words) =
    (tab.bounding_box(css(".box.kind-price")), tab.bounding_box(css(".box.kind-price .words")))
  expect box.height < words.height <= grown.height and words.width <= grown.width
}

test "typed lines that can't be fitted are drawn where they're checked" {
  tab = open_tab("/")
  (stage, area) = (tab.bounding_box(css("#stage")), Area { x: 1300, y: 900, width: 10, height: 58 })
  box = TimedBox { ..strip(:claim, "Women\n".repeat(22), 0, 250), size: 40, area }
  put_on_desk(tab, review_of([box]))
  (words, taken) = (tab.bounding_box(css(".words")), typeset.area_taken(box))
  scale = 1920.0 / stage.width
  (x, y) = ((words.x - stage.x) * scale, (words.y - stage.y) * scale)
  right = x + words.width * scale
  margins = [x - F64(taken.x), y - F64(taken.y), F64(taken.x + taken.width) - right]
  expect margins.all(margin => 0.0 <= margin <= 20.0) and taken.y + taken.height == 1080
}

test "letters that shrink are drawn at each frame's size" {
  tab = open_tab("/")
  tab.click("Examples")
  tab.click("Car loan: shrinking, late conditions")
  for (frame, size) in [("10", 38.0), ("76", 30.0), ("159", 20.0)] {
    tab.type("Playhead", frame)
    line = tab.bounding_box(css(".box.kind-small_print .words"))
    expect (line.height / 1.25 * 1920.0 / tab.bounding_box(css("#stage")).width).round() == size
  }
}

// A letter that stuck out of its box could be covered without the review knowing.
test "wide letters and signs stay inside the narrowest box" {
  tab = open_tab("/")
  tab.click(css(".box.kind-price"))
  for word in [
    "ÖÖÖÖÖÖ", "ŒÆ™ŒÆ™", "œæ½œæ½", "©®©®©®", "ЖШЩЮЫФ", "мышьющ", "ΩΨΦΜωπ", "✔️✔️✔️", "★★★★★", "☎☎☎",
    "شمس",
  ] {
    tab.type("Wording", word)
    tab.type("Width", "1")
    tab.press("enter")
    (box, words) =
      (tab.bounding_box(css(".box.kind-price")), tab.bounding_box(css(".box.kind-price .words")))
    expect box.width / 2.0 < words.width <= box.width
  }
}

// Latin, Vietnamese, Greek, Cyrillic, Armenian, Hebrew, Georgian, and all the punctuation and
// signs.
const swept = [
  (0x21, 0x17F), (0x1EA0, 0x1EF9), (0x384, 0x3CE), (0x400, 0x45F), (0x531, 0x587), (0x5D0, 0x5EA),
  (0x10D0, 0x10F0), (0x2010, 0x2BFF),
]

fn fitted_at(size: Int, text: Str, width: Size) -> TimedBox {
  box = TimedBox {
    ..strip(:claim, text, 0, 250),
    size,
    area: Area { x: 0, y: 0, width, height: 1 },
  }

  typeset.fitted(box) else panic("it fits")
}

test "no letter or sign is drawn wider than the room that's made for it" {
  set_time_limit(120s)
  tab = open_tab("/")
  tab.resize(1680, 1000)
  letters = swept
    .flat_map(((first, last)) => List.filled_by(last - first + 1, at => first + at))
    .filter_map(code => Char.of(code))
    .filter(it => unicode.is_printable(it) and unicode.mark_category(it) is none)
    .map(it => "{it}")

  // Sizes are in hundredths of the letters', of which a box has 40 to spare.
  scale = 1920.0 / tab.bounding_box(css("#stage")).width * 100.0 / 50.0
  var too_wide = ""
  for chunk in letters.chunks(300) {
    put_on_desk(tab, review_of([fitted_at(50, chunk.join(" "), 1920)]))
    drawn = tab.bounding_boxes(css(".words span"))
    expect drawn.size == chunk.size
    for at, letter in chunk {
      room = fitted_at(100, letter, 1).area.width - 40
      if (drawn[at].width * scale).round() > F64(room) { too_wide += letter }
    }
  }

  expect too_wide == ""
}

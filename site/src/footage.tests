import test_tabs { BrowserTab, becomes_true, css, open_tab }

with test_tabs

// A silent WAV file, which a video element plays, and which is simple enough to write here.
fn recording(seconds: Size) -> List<u8> {
  samples = seconds * 8000
  var wave = concat(["RIFF"])
  wave.put_le32(u32(samples + 36))
  wave.extend("WAVEfmt ")
  for word in [u32(16), 0x1_0001, 8000, 8000, 0x8_0001] { wave.put_le32(word) }
  wave.extend("data")
  wave.put_le32(u32(samples))
  wave.grow_by(samples, 128)
  wave
}

fn open_with(contents: [u8]) -> BrowserTab {
  tab = open_tab("/")
  _ = tab.bounding_box(css("#stage"))  // Measuring moves the test to Chromium, which has media.
  tab.add_file("cut.wav", "audio/wav", contents)
  tab.type(css(".footage input[type=file]"), "cut.wav")
  tab
}

test "the timeline takes a video's length" {
  tab = open_with(recording(22))
  expect becomes_true(10s, () => tab.attribute("Playhead", "max") == "549")
  tab.click("Remove video")
  expect tab.count(css("video")) == 0
}

test "a short video doesn't cut off any boxes" {
  tab = open_with(recording(2))
  notice = "The video lasts 2 s, but the timeline stays at 20 s."
  expect becomes_true(10s, () => tab.is_visible(notice))
}

test "a file that can't be played is taken away again" {
  tab = open_with("This isn't a video.")
  expect becomes_true(10s, () => tab.is_visible("This browser can't play that file."))
  expect tab.is_visible("Choose a video")
}

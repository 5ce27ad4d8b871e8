import test_tabs { BrowserTab, becomes_true, css, open_tab }
import ./helpers { open_offer, saved_work }

with test_tabs

// A silent WAV file, which a video element plays, and which is simple enough to write here.
fn recording(length: Duration) -> List<u8> {
  samples = Size(length.ms() * 8)
  var wave = concat(["RIFF"])
  wave.put_le32(u32(samples + 36))
  wave.extend("WAVEfmt ")
  for word in [u32(16), 0x1_0001, 8000, 8000, 0x8_0001] { wave.put_le32(word) }
  wave.extend("data")
  wave.put_le32(u32(samples))
  wave.grow_by(samples, 128)
  wave
}

fn choose_video(tab: BrowserTab, contents: [u8]) {
  _ = tab.bounding_box(css("#stage"))  // Measuring moves the test to Chromium, which has media.
  tab.add_file("cut.wav", "audio/wav", contents)
  tab.type(css(".footage input[type=file]"), "cut.wav")
}

test "the timeline takes a video's length" {
  tab = open_tab("/")
  choose_video(tab, recording(22s))
  expect becomes_true(10s, () => tab.attribute("Playhead", "max") == "549")
  tab.click("Remove video")
  expect tab.count(css("video")) == 0
}

test "a short video doesn't cut off any boxes" {
  tab = open_tab("/")
  choose_video(tab, recording(2s))
  notice = "The video lasts 2 s, but the timeline stays at 20 s."
  expect becomes_true(10s, () => tab.is_visible(notice))
}

test "a video's length is rounded up, unless it's only padding, and changes no box" {
  (length, last_frame) = each((6520ms, "174"), (6020ms, "149"))
  tab = open_offer(price: (0, 149), terms: (0, 149))
  before = saved_work(tab)
  choose_video(tab, recording(length))
  expect becomes_true(10s, () => tab.attribute("Playhead", "max") == last_frame)
  expect saved_work(tab).submission.ad.boxes == before.submission.ad.boxes
  expect tab.count(css(".toast")) == 0
  tab.click("Undo")
  expect saved_work(tab) == before
}

test "a video that's too long leaves the length as it is" {
  tab = open_offer(price: (0, 149), terms: (0, 149))
  choose_video(tab, recording(181s))
  notice = "The video lasts 181 s, but the timeline stays at 30 s."
  expect becomes_true(10s, () => tab.is_visible(notice))
  expect tab.is_disabled("Undo")
}

test "a file that can't be played is taken away again" {
  tab = open_tab("/")
  choose_video(tab, "This isn't a video.")
  expect becomes_true(10s, () => tab.is_visible("This browser can't play that file."))
  expect tab.is_visible("Choose a video")
}

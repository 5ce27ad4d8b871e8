test "a text needs its notice time and its words, rounded up to a whole frame" {
  office = Office { words_a_minute: 240, notice_ms: 400 }
  expect office.frames_to_read(4, 25) == 35  // 0.4 s + 1 s
  expect office.frames_to_read(5, 25) == 42  // 0.4 s + 1.25 s is 41.25 frames.
  expect office.frames_to_read(5, 60) == 99
  expect office.frames_to_read(0, 25) == 0
}

test "no word is read while the reader is still finding the text" {
  office = Office { words_a_minute: 300, notice_ms: 2000 }
  expect [0, 50, 54, 55, 60].map(frames => office.words_read_in(frames, 25)) == [0, 0, 0, 1, 2]
}

test "the last word is finished on the last frame that's needed" (
  office: Office,
  rate: FrameRate,
  count: u8,
) {
  words = Size(count) + 1
  frames = office.frames_to_read(words, rate)
  expect office.words_read_in(frames, rate) >= words
  expect office.words_read_in(frames - 1, rate) < words
}

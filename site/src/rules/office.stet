// An office's rules for text on screen, and how long they say that a text takes to read.
import json { Json }

pub type WordsAMinute = Int where 30 <= it <= 1000
pub type NoticeTime = Int where 0 <= it <= 10_000
pub type LetterSize = Int where 1 <= it <= 400
pub type FrameRate = Int where 1 <= it <= 60

// What an office's least sizes measure, and how much of the font size that's taken to be.
pub table Measure | label: Str  | noun: Str             | percent: Int {
  font_size       | "Font size" | "font size"           | 100
  capitals        | "Capitals"  | "height of a capital" | 70
  small_x         | "Small x"   | "height of a small x" | 50
}

pub data Office is Json {
  words_a_minute: WordsAMinute = 240,
  // The milliseconds that a reader spends finding each text, before its first word.
  notice_ms: NoticeTime = 400,
  least_headline_size: LetterSize = 44,
  least_small_print_size: LetterSize = 30,
  measure: Measure = :font_size,
}

// Whether `frames` last long enough to find a text and read `words` of it. That's
// frames / rate >= notice_ms / 1000 + words * 60 / words_a_minute, without the fractions.
spec fn is_long_enough(office: Office, rate: Int, frames: Int, words: Int) -> Bool {
  frames * 1000 * office.words_a_minute
    >= (office.notice_ms * office.words_a_minute + words * 60_000) * rate
}

// Whether `frames` are the fewest in which a text can be read.
pub spec fn is_just_enough(office: Office, rate: Int, frames: Int, words: Int) -> Bool {
  if words == 0 { return frames == 0 }
  is_long_enough(office, rate, frames, words)
    and not is_long_enough(office, rate, frames - 1, words)
}

pub fn Office.frames_to_read(self, words: Size, rate: FrameRate) -> Size {
  claim is_just_enough(self, rate, result, words)

  if words == 0 { return 0 }
  ((@notice_ms * @words_a_minute + words * 60_000) * rate).ceil_div(1000 * @words_a_minute)
}

// How many whole words of a text fit in `frames`, however long the text is.
pub fn Office.words_read_in(self, frames: Size, rate: FrameRate) -> Size {
  claim result == 0 or is_long_enough(self, rate, frames, result)
  claim not is_long_enough(self, rate, frames, result + 1)

  max(0, frames * 1000 - @notice_ms * rate) * @words_a_minute / (60_000 * rate)
}

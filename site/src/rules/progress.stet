// How far the reader has got with each text at the playhead.
import ./review { Review }
import ./sight { is_legible }

// `read` counts the words that are finished by the end of a frame, and `reached` those that ever
// are.
pub data Progress { words: Size, read: Size, reached: Size, is_being_read: Bool, is_found: Bool }

pub type WordState = read | current | unread | never_reached

pub fn progress_of(review: Review, at: Size, frame: Size) -> Progress {
  claim if result.is_being_read { is_legible(review.ad, review.office, at, frame) }
  claim result.is_being_read == (review.schedule.attention[frame] == some(at))
  claim result.read <= result.reached

  (office, rate, schedule) = (review.office, review.ad.rate, review.schedule)
  words = review.ad.boxes[at].word_count()
  spent = schedule.attention[..frame + 1].count(held => held == some(at))
  Progress {
    words,
    read: min(words, office.words_read_in(spent, rate)),
    reached: words_reached(review, at),
    is_being_read: schedule.attention[frame] == some(at),
    is_found: spent * 1000 > office.notice_ms * rate,
  }
}

// How many of a text's words the reader has finished when the advertisement ends.
pub fn words_reached(review: Review, at: Size) -> Size {
  // So a text has red words just if the review says that it needs more time.
  claim (result < review.ad.boxes[at].word_count()) == (review.schedule.shortfall(at) > 0)

  words = review.ad.boxes[at].word_count()
  min(words, review.office.words_read_in(review.schedule.given[at], review.ad.rate))
}

// The word that the reader's eye is on, counting from 0.
pub fn Progress.current_word(self) -> Size? {
  if @is_being_read and @is_found { min(@read, @words - 1) } else { none }
}

pub fn Progress.state_of(self, word: Size) -> WordState {
  if word == @current_word() { return :current }
  if word < @read { :read } else if word < @reached { :unread } else { :never_reached }
}

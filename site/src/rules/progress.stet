// How far the reader has got with each text at the playhead.
import ./review { Review }
import ./showings { is_same_text, marked_of, showings_of }
import ./sight { is_legible }

// `read` counts the words that are finished by the end of a frame, and `reached` those that ever
// are.
pub data Progress { words: Size, read: Size, reached: Size, is_being_read: Bool, is_found: Bool }

pub type WordState = read | current | unread | never_reached

// The showing that the reader's eye is on. It's the marked one, as long as that's legible.
pub fn showing_read(review: Review, frame: Size) -> Size? {
  claim if review.schedule.attention[frame] is some(text) {
    result is some(at)
      and is_same_text(review.ad, at, text)
      and is_legible(review.ad, review.office, at, frame)
  } else {
    result is none
  }

  text = try review.schedule.attention[frame]
  if review.sights[text][frame] == :legible { return text }
  places = showings_of(review.ad, text)
  prove sight.is_text_legible(review.ad, review.office, text, frame)
  proof sight.a_legible_text_is_seen(review.ad, review.office, review.sights, places, text, frame)
  places.first_where(at => review.sights[at][frame] == :legible)
}

// All of a text's showings have the same words read, but only one is being read.
pub fn progress_of(review: Review, at: Size, frame: Size) -> Progress {
  claim if result.is_being_read { is_legible(review.ad, review.office, at, frame) }
  claim result.is_being_read == (showing_read(review, frame) == some(at))
  claim result.read <= result.reached

  (office, rate, schedule) = (review.office, review.ad.rate, review.schedule)
  text = marked_of(review.ad, at)
  words = review.ad.boxes[text].word_count()
  spent = schedule.attention[..frame + 1].count(held => held == some(text))
  prove spent <= schedule.given[text]
  prove office.words_read_in(spent, rate) <= office.words_read_in(schedule.given[text], rate)
  Progress {
    words,
    read: min(words, office.words_read_in(spent, rate)),
    reached: words_reached(review, text),
    is_being_read: showing_read(review, frame) == some(at),
    is_found: spent * 1000 > office.notice_ms * rate,
  }
}

// How many of a text's words the reader has finished when the advertisement ends.
pub fn words_reached(review: Review, at: Size) -> Size {
  require review.ad.is_marked(at)

  // So a text has red words just if the review says that it needs more time.
  claim (result < review.ad.boxes[at].word_count()) == (review.schedule.shortfall(at) > 0)

  words = review.ad.boxes[at].word_count()
  min(words, review.office.words_read_in(review.schedule.given[at], review.ad.rate))
}

// The word that the reader's eye is on, counting from 0.
pub fn Progress.current_word(self) -> Size? {
  if @is_being_read and @is_found { min(@read, @words - 1) } else { none }
}

pub fn Progress.state_of(self, word: Size) -> WordState {
  if word == @current_word() { return :current }
  if word < @read { :read } else if word < @reached { :unread } else { :never_reached }
}

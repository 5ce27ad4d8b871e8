// A review's faults and queries in sentences, which the page and the note share.
import ./cards
import ./faults { texts_of }
import ./geometry { Span, spans_of }
import ./links { Miss }
import ./overload { Overload }
import ./phrases { cited, frame_count, frame_ranges, listed, name_of, name_of_showing, seconds }
import ./progress
import ./reasons
import ./review { Review }
import ./showings { has_several_runs, run_of }
import ./sight
import ./typeset
import ./wording

pub fn times(review: Review, span: Span) -> Text {
  "{seconds(review.ad, span.start)} to {seconds(review.ad, span.end)}"
}

// Says who is competing, and for which frames.
pub fn about_overload(review: Review, overload: Overload) -> Text {
  names = listed(texts_of(review, overload).map(at => name_of(review.ad, at)))
  frames = frame_ranges(spans_of(overload.available))
  if overload.texts.size == 1 {
    scope = if has_several_runs(review.ad, overload.texts[0]) { "In its marked run, " } else { "" }
    how_legible = if overload.available.is_empty() {
      "never legible"
    } else {
      "legible only in {frames}"
    }

    return "{scope}{names} is {how_legible}."
  }

  too_brief = texts_of(review, overload).filter(at => not review.fits_alone(at))
  alone = if too_brief.is_empty() {
    "Each would pass alone."
  } else {
    "{listed(too_brief.map(at => name_of(review.ad, at)))} would fail even alone."
  }

  "{names} compete for {frames}. {alone}"
}

// Says how much more time a text needs, and what has kept it from being read.
pub fn about_shortfall(review: Review, at: Size) -> Text {
  (box, lack) = (review.ad.boxes[at], review.schedule.shortfall(at))
  more = "{lack.with_noun("more frame", "more frames")} ({seconds(review.ad, lack)})"
  reached = "{progress.words_reached(review, at)} of {box.word_count().with_noun("word", "words")}"
  run = run_of(review.ad, at)
  var sentences: List<Text> = [
    "{cited(review.ad, at)} needs {more}.",
    "The reader finishes {reached}.",
  ]
  if why_illegible(review, at, run.frames()) is some(why) { sentences.push(why) }
  if has_several_runs(review.ad, at) {
    sentences.push(
      "It's read in {name_of_showing(review.ad, at)}'s run, {frame_ranges([run])}, and its other "
        + "runs weren't counted."
    )
  }

  sentences.join(" ")
}

pub fn about_miss(review: Review, miss: Miss) -> Text {
  (condition, headline) = (cited(review.ad, miss.condition), cited(review.ad, miss.headline))
  shown = showings.frames_on_screen(review.ad, miss.headline).size
  how_long = if miss.apart.size == shown { "any" } else { "{miss.apart.size}" }
  frames = frame_ranges(spans_of(miss.apart))
  var sentences: List<Text> = [
    "{condition} qualifies {headline}, but can't be read in {how_long} of that line's "
      + "{frame_count(shown)} ({frames}).",
  ]

  if why_illegible(review, miss.condition, miss.apart) is some(why) { sentences.push(why) }
  sentences += short_turns(review, miss)
  sentences.join(" ")
}

// The sentences on each missed run in which a card's turn is too short.
fn short_turns(review: Review, miss: Miss) -> List<Text> {
  (ad, card) = (review.ad, miss.condition)
  if not ad.boxes[card].takes_turns { return [] }
  needed = review.schedule.demands[card].needed
  var sentences = List<Text>()
  for run in showings.all_runs_of(ad, miss.headline) {
    had = cards.turn_during(ad, review.in_all_runs, card, run)
    if had >= needed or not miss.apart.any(frame => run.has(frame)) { continue }
    sentences.push(
      "In {frame_ranges([run])} its turn is too short: it had {frame_count(had)} with "
        + "{name_of(ad, miss.headline)}, and needed {needed}."
    )

    if showings.all_runs_of(ad, card).count(own => own.overlaps(run)) > 1 {
      sentences.push("That's its best run there, since separate runs aren't added up.")
    }
  }

  sentences
}

// It's none if the text is legible in all of these frames.
fn why_illegible(review: Review, at: Size, frames: [Size]) -> Text? {
  found = reasons.counted(review, at, frames)
  covers = listed(found.covers.map(cover => name_of_showing(review.ad, cover)))
  least = sight.least_size(review.office, review.ad.boxes[at].kind)
  counts: List<(Text, Size)> = [
    ("off screen", found.off_screen),
    ("blank", found.blank),
    ("covered by {covers}", found.covered),
    ("smaller than {least} px ({review.office.measure.noun})", found.too_small),
  ]

  given = counts.filter_map(((reason, count)) => {
    if count > 0 { "{reason} for {frame_count(count)}" } else { none }
  })

  if given.is_empty() { none } else { "It's {listed(given)}." }
}

// What the review couldn't check. These aren't faults, since some small print qualifies nothing.
pub fn queries(review: Review) -> List<Text> {
  var found = List<Text>()
  for at, box in review.ad.boxes {
    // What a text's showings share is queried once.
    is_text = box.kind != :picture and review.ad.is_marked(at)
    if is_text and box.word_count() == 0 {
      found.push("{name_of(review.ad, at)} has no words yet.")
    } else if is_text and box.kind == :small_print and box.qualifies.is_empty() {
      found.push("{cited(review.ad, at)} isn't linked, so it wasn't checked against any claim.")
    }

    if typeset.fitted(box) is none {
      found.push(
        "{name_of_showing(review.ad, at)} won't fit in the picture, so some of it may be cut off or "
          + "covered."
      )
    }

    if is_text and wording.has_unspaced_words(box.text) {
      found.push(
        "{name_of(review.ad, at)} was counted as {box.word_count().with_noun("word", "words")}, but its "
          + "language has no spaces between words. It may need more time than this review allows."
      )
    }
  }

  found
}

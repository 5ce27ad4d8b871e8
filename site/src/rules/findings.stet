// A review's results in sentences, which the page and the note share.
import ./geometry { Span, spans_of }
import ./links { Miss }
import ./overload { Overload, is_overload }
import ./phrases { cited, frame_count, frame_ranges, listed, name_of, seconds }
import ./progress
import ./review { Review }
import ./sight { Sight }
import ./typeset
import ./wording

pub fn verdict(review: Review) -> Text {
  claim (result == "One reader can read it all") == (review.passes() and has_text(review))

  spec some_has_frames = any overload in review.overloads { not overload.available.is_empty() }
  claim (result == "Too much to read") == some_has_frames
  claim (result == "Some text is never legible")
    == (not review.overloads.is_empty() and not some_has_frames)

  // The harm would be to tell an advertiser that a text can never be read when it can.
  claim if result == "Some text is never legible" { is_some_text_never_legible(review) }

  if review.passes() {
    return if has_text(review) { "One reader can read it all" } else { "Nothing to read yet" }
  }

  if review.overloads.is_empty() {
    "Readable, but a condition is adrift"
  } else if review.overloads.all(overload => overload.available.is_empty()) {
    proof has_illegible_text(review, review.overloads[0])
    "Some text is never legible"
  } else {
    "Too much to read"
  }
}

spec fn is_some_text_never_legible(review: Review) -> Bool {
  any at, box in review.ad.boxes {
    box.word_count() > 0 and every seen in review.sights[at] { seen != :legible }
  }
}

proof fn has_illegible_text(review: Review, overload: Overload) {
  require review.overloads.has(overload), overload.available.is_empty()
  claim is_some_text_never_legible(review)

  demands = review.schedule.demands
  prove is_overload(overload, demands, review.ad.frames())
  prove any text in overload.texts { demands[text].needed > 0 }
  at = overload.texts.first_where(text => demands[text].needed > 0) else return
  prove review.ad.boxes[at].word_count() > 0
  prove every frame in 0..review.ad.frames() { not demands[at].is_legible(frame) }
  prove every seen in review.sights[at] { seen != :legible }
}

pub fn has_text(review: Review) -> Bool {
  claim result == any box in review.ad.boxes { box.word_count() > 0 }

  review.schedule.demands.any(it => it.needed > 0)
}

pub fn summary(review: Review) -> Text {
  if review.passes() and not has_text(review) { return "Add the lines that appear on screen." }
  if review.passes() {
    return "Every text gets its time, and no linked condition misses its claim."
  }

  var counts = List<Text>()
  (overloads, misses) = (review.overloads.size, review.misses.size)
  if overloads > 0 {
    counts.push(overloads.with_noun("overloaded stretch", "overloaded stretches"))
  }

  if misses > 0 {
    counts.push(misses.with_noun("missed condition", "missed conditions"))
  }

  "{listed(counts)}."
}

// Whether two reviews of the same boxes find fault with the same texts and links.
pub fn have_same_faults(a: Review, b: Review) -> Bool { faults_of(a) == faults_of(b) }

fn faults_of(review: Review) -> (List<Size>, List<(Size, Size)>) {
  short = review.ad.positions().filter(at => review.schedule.shortfall(at) > 0)
  (short, review.misses.map(miss => (miss.condition, miss.headline)))
}

pub fn overloads_in_order(review: Review) -> List<Overload> {
  claim is_permutation(result, review.overloads)

  review.overloads.sorted_by(overload => review.stretch_of(overload).start)
}

// An overload's texts, in the order that they appear.
pub fn texts_of(review: Review, overload: Overload) -> List<Size> {
  claim is_permutation(result, overload.texts)

  overload.texts.sorted_by(at => (review.ad.boxes[at].span.start, at))
}

pub fn short_texts_of(review: Review, overload: Overload) -> List<Size> {
  claim every at in 0..review.ad.boxes.size {
    result.has(at) == (overload.texts.has(at) and review.schedule.shortfall(at) > 0)
  }

  texts_of(review, overload).filter(at => review.schedule.shortfall(at) > 0)
}

pub fn times(review: Review, span: Span) -> Text {
  "{seconds(review.ad, span.start)} to {seconds(review.ad, span.end)}"
}

// Says who is competing, and for which frames.
pub fn about_overload(review: Review, overload: Overload) -> Text {
  names = listed(texts_of(review, overload).map(at => name_of(review.ad, at)))
  if overload.available.is_empty() { return "{names} is never legible." }
  frames = frame_ranges(spans_of(overload.available))
  if overload.texts.size == 1 { return "{names} is legible only in {frames}." }

  too_brief = texts_of(review, overload).filter(at => not fits_alone(review, at))
  alone = if too_brief.is_empty() {
    "Each would pass alone."
  } else {
    "{listed(too_brief.map(at => name_of(review.ad, at)))} would fail even alone."
  }

  "{names} compete for {frames}. {alone}"
}

pub fn legible_frames(review: Review, at: Size) -> Size {
  review.sights[at].count(it => it == :legible)
}

pub fn fits_alone(review: Review, at: Size) -> Bool {
  legible_frames(review, at) >= review.schedule.demands[at].needed
}

// Says how much more time a text needs, and what has kept it from being read.
pub fn about_shortfall(review: Review, at: Size) -> Text {
  (box, lack) = (review.ad.boxes[at], review.schedule.shortfall(at))
  more = "{lack.with_noun("more frame", "more frames")} ({seconds(review.ad, lack)})"
  reached = "{progress.words_reached(review, at)} of {box.word_count().with_noun("word", "words")}"
  lost = obstacles(review, at, List<Size>.filled_by(box.span.length(), it => box.span.start + it))
  "{cited(review.ad, at)} needs {more}. The reader finishes {reached}.{lost}"
}

pub fn about_miss(review: Review, miss: Miss) -> Text {
  (condition, headline) = (cited(review.ad, miss.condition), cited(review.ad, miss.headline))
  shown = review.ad.boxes[miss.headline].span.length()
  how_long = if miss.apart.size == shown { "any" } else { "{miss.apart.size}" }
  frames = frame_ranges(spans_of(miss.apart))
  "{condition} qualifies {headline}, but can't be read in {how_long} of that line's "
    + "{frame_count(shown)} ({frames}).{obstacles(review, miss.condition, miss.apart)}"
}

// A sentence on why a text is illegible in some of these frames, after a space. It may be empty.
fn obstacles(review: Review, at: Size, frames: [Size]) -> Text {
  reasons = Sight.all.filter_map(look => {
    affected = frames.filter(frame => review.sights[at][frame] == look)
    if affected.is_empty() { return none }
    "{try obstacle(review, at, look, affected)} for {frame_count(affected.size)}"
  })

  if reasons.is_empty() { "" } else { " It's {listed(reasons)}." }
}

fn obstacle(review: Review, at: Size, look: Sight, frames: [Size]) -> Text? {
  match look {
    :legible => none
    :off_screen => "off screen"
    :wordless => "blank"
    :too_small => {
      least = sight.least_size(review.office, review.ad.boxes[at].kind)
      "smaller than {least} px ({review.office.measure.noun})"
    }
    :covered => "covered by {listed(coverers(review, at, frames))}"
  }
}

fn coverers(review: Review, at: Size, frames: [Size]) -> List<Text> {
  sight.boxes_over(sight.areas_of(review.ad), at)
    .filter(cover => frames.any(frame => review.ad.boxes[cover].span.has(frame)))
    .map(cover => name_of(review.ad, cover))
}

// What the review couldn't check. These aren't faults, since some small print qualifies nothing.
pub fn queries(review: Review) -> List<Text> {
  var found = List<Text>()
  for at, box in review.ad.boxes {
    if box.kind != :picture and box.word_count() == 0 {
      found.push("{name_of(review.ad, at)} has no words yet.")
    } else if box.kind == :small_print and box.qualifies.is_empty() {
      found.push("{cited(review.ad, at)} isn't linked, so it wasn't checked against any claim.")
    }

    if typeset.fitted(box) is none {
      found.push(
        "{name_of(review.ad, at)} won't fit in the picture, so some of it may be cut off or covered."
      )
    }

    if box.kind != :picture and wording.has_unspaced_words(box.text) {
      found.push(
        "{name_of(review.ad, at)} was counted as {box.word_count().with_noun("word", "words")}, but its "
          + "language has no spaces between words. It may need more time than this review allows."
      )
    }
  }

  found
}

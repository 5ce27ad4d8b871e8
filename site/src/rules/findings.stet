// A review's results in sentences, which the page and the note share.
import ./cards
import ./geometry { Span, spans_of }
import ./links { Miss }
import ./overload { Overload, is_overload }
import ./phrases { cited, frame_count, frame_ranges, listed, name_of, name_of_showing, seconds }
import ./progress
import ./review { Review }
import ./showings { has_several_runs, run_of, showings_of }
import ./sight { Sight, is_text_legible }
import ./typeset
import ./wording

const never_legible_there = "Some text is never legible where it's read"

pub fn verdict(review: Review) -> Text {
  claim (result == "One reader can read it all") == (review.passes() and has_text(review))

  spec some_has_frames = any overload in review.overloads { not overload.available.is_empty() }
  claim (result == "Too much to read") == some_has_frames
  spec none_has_frames = not review.overloads.is_empty() and not some_has_frames
  claim (result == "Some text is never legible" or result == never_legible_there) == none_has_frames

  // The harm would be to tell an advertiser that a text can never be read when it can.
  claim (result == "Some text is never legible")
    == (none_has_frames and is_some_text_never_legible(review))
  claim if result == never_legible_there { is_some_run_never_legible(review) }

  if review.passes() {
    return if has_text(review) { "One reader can read it all" } else { "Nothing to read yet" }
  }

  if review.overloads.is_empty() {
    "Readable, but a condition is adrift"
  } else if review.overloads.all(overload => overload.available.is_empty()) {
    proof has_illegible_text(review, review.overloads[0])
    if has_unseen_text(review) { "Some text is never legible" } else { never_legible_there }
  } else {
    "Too much to read"
  }
}

spec fn is_some_text_never_legible(review: Review) -> Bool {
  any at, box in review.ad.boxes {
    review.ad.is_marked(at) and box.word_count() > 0 and every frame in 0..review.ad.frames() {
      not is_text_legible(review.ad, review.office, at, frame)
    }
  }
}

spec fn is_some_run_never_legible(review: Review) -> Bool {
  any at, box in review.ad.boxes {
    review.ad.is_marked(at) and box.word_count() > 0 and every frame in 0..review.ad.frames() {
      not (run_of(review.ad, at).has(frame)
        and is_text_legible(review.ad, review.office, at, frame))
    }
  }
}

fn has_unseen_text(review: Review) -> Bool {
  claim result == is_some_text_never_legible(review)

  review.in_all_runs.any(demand => demand.needed > 0 and not demand.legible.has(true))
}

proof fn has_illegible_text(review: Review, overload: Overload) {
  require review.overloads.has(overload), overload.available.is_empty()
  claim is_some_run_never_legible(review)

  demands = review.schedule.demands
  prove is_overload(overload, demands, review.ad.frames())
  prove any text in overload.texts { demands[text].needed > 0 }
  at = overload.texts.first_where(text => demands[text].needed > 0) else return
  prove review.ad.boxes[at].word_count() > 0
  prove every frame in 0..review.ad.frames() { not demands[at].is_legible(frame) }
}

pub fn has_text(review: Review) -> Bool {
  claim result == any box in review.ad.boxes { box.word_count() > 0 }

  prove every at, box in review.ad.boxes {
    box.word_count() == review.ad.boxes[showings.marked_of(review.ad, at)].word_count()
  } by {
    showings.showings_have_the_same_words(review.ad, at, showings.marked_of(review.ad, at))
  }

  review.schedule.demands.any(it => it.needed > 0)
}

pub fn summary(review: Review) -> Text {
  if review.passes() and not has_text(review) { return "Add the lines that appear on screen." }
  if review.passes() {
    return "Every text gets its time, and no linked condition misses its claim."
  }

  var counts = List<Text>()
  (overloads, misses) = (review.overloads.size, review.misses.size)
  if overloads > 0 {
    counts.push(overloads.with_noun("overloaded stretch", "overloaded stretches"))
  }

  if misses > 0 {
    counts.push(misses.with_noun("missed condition", "missed conditions"))
  }

  "{listed(counts)}."
}

// Whether two reviews of the same boxes find fault with the same texts and links.
pub fn have_same_faults(a: Review, b: Review) -> Bool { faults_of(a) == faults_of(b) }

fn faults_of(review: Review) -> (List<Size>, List<(Size, Size)>) {
  short = review.ad.positions().filter(at => review.schedule.shortfall(at) > 0)
  (short, review.misses.map(miss => (miss.condition, miss.headline)))
}

pub fn overloads_in_order(review: Review) -> List<Overload> {
  claim is_permutation(result, review.overloads)

  review.overloads.sorted_by(overload => review.stretch_of(overload).start)
}

// An overload's texts, in the order that they appear.
pub fn texts_of(review: Review, overload: Overload) -> List<Size> {
  claim is_permutation(result, overload.texts)

  overload.texts.sorted_by(at => (run_of(review.ad, at).start, at))
}

pub fn short_texts_of(review: Review, overload: Overload) -> List<Size> {
  claim every at in 0..review.ad.boxes.size {
    result.has(at) == (overload.texts.has(at) and review.schedule.shortfall(at) > 0)
  }

  texts_of(review, overload).filter(at => review.schedule.shortfall(at) > 0)
}

pub fn times(review: Review, span: Span) -> Text {
  "{seconds(review.ad, span.start)} to {seconds(review.ad, span.end)}"
}

// Says who is competing, and for which frames.
pub fn about_overload(review: Review, overload: Overload) -> Text {
  names = listed(texts_of(review, overload).map(at => name_of(review.ad, at)))
  frames = frame_ranges(spans_of(overload.available))
  if overload.texts.size == 1 {
    scope = if has_several_runs(review.ad, overload.texts[0]) { "In its marked run, " } else { "" }
    how_legible = if overload.available.is_empty() {
      "never legible"
    } else {
      "legible only in {frames}"
    }

    return "{scope}{names} is {how_legible}."
  }

  too_brief = texts_of(review, overload).filter(at => not fits_alone(review, at))
  alone = if too_brief.is_empty() {
    "Each would pass alone."
  } else {
    "{listed(too_brief.map(at => name_of(review.ad, at)))} would fail even alone."
  }

  "{names} compete for {frames}. {alone}"
}

// These are the frames in the text's marked run.
pub fn legible_frames(review: Review, at: Size) -> Size {
  review.schedule.demands[at].legible.count(it => it)
}

pub fn fits_alone(review: Review, at: Size) -> Bool {
  legible_frames(review, at) >= review.schedule.demands[at].needed
}

// Says how much more time a text needs, and what has kept it from being read.
pub fn about_shortfall(review: Review, at: Size) -> Text {
  (box, lack) = (review.ad.boxes[at], review.schedule.shortfall(at))
  more = "{lack.with_noun("more frame", "more frames")} ({seconds(review.ad, lack)})"
  reached = "{progress.words_reached(review, at)} of {box.word_count().with_noun("word", "words")}"
  run = run_of(review.ad, at)
  lost = obstacles(review, at, run.frames())
  uncounted = if has_several_runs(review.ad, at) {
    " It's read in {name_of_showing(review.ad, at)}'s run, {frame_ranges([run])}, and its other "
      + "runs weren't counted."
  } else {
    ""
  }

  "{cited(review.ad, at)} needs {more}. The reader finishes {reached}.{lost}{uncounted}"
}

pub fn about_miss(review: Review, miss: Miss) -> Text {
  (condition, headline) = (cited(review.ad, miss.condition), cited(review.ad, miss.headline))
  shown = showings.frames_on_screen(review.ad, miss.headline).size
  how_long = if miss.apart.size == shown { "any" } else { "{miss.apart.size}" }
  frames = frame_ranges(spans_of(miss.apart))
  "{condition} qualifies {headline}, but can't be read in {how_long} of that line's "
    + "{frame_count(shown)} ({frames}).{obstacles(review, miss.condition, miss.apart)}"
    + short_turns(review, miss)
}

// A sentence for each of the missed runs in which a card's turn is too short, each after a space.
fn short_turns(review: Review, miss: Miss) -> Text {
  (ad, card) = (review.ad, miss.condition)
  if not ad.boxes[card].takes_turns { return "" }
  needed = review.schedule.demands[card].needed
  var said = ""
  for run in showings.all_runs_of(ad, miss.headline) {
    had = cards.turn_during(ad, review.in_all_runs, card, run)
    if had >= needed or not miss.apart.any(frame => run.has(frame)) { continue }
    said += " In {frame_ranges([run])} its turn is too short: it had {frame_count(had)} with "
      + "{name_of(ad, miss.headline)}, and needed {needed}."
    if showings.all_runs_of(ad, card).count(own => own.overlaps(run)) > 1 {
      said += " That's its best run there, since separate runs aren't added up."
    }
  }

  said
}

// A sentence on why a text is illegible in some of these frames, after a space. It may be empty.
// In each frame it goes by the showing that comes nearest to being legible.
fn obstacles(review: Review, at: Size, frames: [Size]) -> Text {
  places = showings_of(review.ad, at)
  looks = frames.map(frame => (frame, sight.best_of(review.sights, places, frame)))
  covered = looks.filter(it => it.1.is_covered())
  least = sight.least_size(review.office, review.ad.boxes[at].kind)
  counted: List<(Text, Size)> = [
    ("off screen", looks.count(it => it.1 == :off_screen)),
    ("blank", looks.count(it => it.1 == :wordless)),
    ("covered by {listed(coverers(review, at, covered))}", covered.size),
    (
      "smaller than {least} px ({review.office.measure.noun})",
      looks.count(it => it.1.is_too_small()),
    ),
  ]

  reasons =
    counted.filter(it => it.1 > 0).map(((reason, count)) => "{reason} for {frame_count(count)}")
  if reasons.is_empty() { "" } else { " It's {listed(reasons)}." }
}

// What covers the showings that have these looks in these frames.
fn coverers(review: Review, at: Size, looks: [(Size, Sight)]) -> List<Text> {
  if looks.is_empty() { return [] }
  (boxes, areas) = (review.ad.boxes, sight.areas_of(review.ad))
  covers = showings_of(review.ad, at).flat_map(showing => {
    sight.boxes_over(areas, showing).filter(cover => {
      looks.any(
        ((frame, look)) => review.sights[showing][frame] == look and boxes[cover].span.has(frame)
      )
    })
  })

  Set.of(covers).keys().sorted().map(cover => name_of_showing(review.ad, cover))
}

// What the review couldn't check. These aren't faults, since some small print qualifies nothing.
pub fn queries(review: Review) -> List<Text> {
  var found = List<Text>()
  for at, box in review.ad.boxes {
    // What a text's showings share is queried once.
    is_text = box.kind != :picture and review.ad.is_marked(at)
    if is_text and box.word_count() == 0 {
      found.push("{name_of(review.ad, at)} has no words yet.")
    } else if is_text and box.kind == :small_print and box.qualifies.is_empty() {
      found.push("{cited(review.ad, at)} isn't linked, so it wasn't checked against any claim.")
    }

    if typeset.fitted(box) is none {
      found.push(
        "{name_of_showing(review.ad, at)} won't fit in the picture, so some of it may be cut off or "
          + "covered."
      )
    }

    if is_text and wording.has_unspaced_words(box.text) {
      found.push(
        "{name_of(review.ad, at)} was counted as {box.word_count().with_noun("word", "words")}, but its "
          + "language has no spaces between words. It may need more time than this review allows."
      )
    }
  }

  found
}

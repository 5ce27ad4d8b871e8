// A review's result in one line, and a count of its faults to go under that.
import ./overload { Overload, is_overload }
import ./phrases { listed }
import ./review { Review }
import ./showings { run_of }
import ./sight { is_text_legible }

part proofs/verdict

const never_legible_there = "Some text is never legible where it's read"

pub fn verdict(review: Review) -> Text {
  claim (result == "One reader can read it all") == (review.passes() and has_text(review))

  spec some_has_frames = any overload in review.overloads { not overload.available.is_empty() }
  claim (result == "Too much to read") == some_has_frames
  spec none_has_frames = not review.overloads.is_empty() and not some_has_frames
  claim (result == "Some text is never legible" or result == never_legible_there) == none_has_frames

  // The harm would be to tell an advertiser that a text can never be read when it can.
  claim (result == "Some text is never legible")
    == (none_has_frames and is_some_text_never_legible(review))
  claim if result == never_legible_there { is_some_run_never_legible(review) }

  if review.passes() {
    return if has_text(review) { "One reader can read it all" } else { "Nothing to read yet" }
  }

  if review.overloads.is_empty() {
    "Readable, but a condition is adrift"
  } else if review.overloads.all(overload => overload.available.is_empty()) {
    proof has_illegible_text(review, review.overloads[0])
    if has_unseen_text(review) { "Some text is never legible" } else { never_legible_there }
  } else {
    "Too much to read"
  }
}

spec fn is_some_text_never_legible(review: Review) -> Bool {
  any at, box in review.ad.boxes {
    review.ad.is_marked(at) and box.word_count() > 0 and every frame in 0..review.ad.frames() {
      not is_text_legible(review.ad, review.office, at, frame)
    }
  }
}

spec fn is_some_run_never_legible(review: Review) -> Bool {
  any at, box in review.ad.boxes {
    review.ad.is_marked(at) and box.word_count() > 0 and every frame in 0..review.ad.frames() {
      not (run_of(review.ad, at).has(frame)
        and is_text_legible(review.ad, review.office, at, frame))
    }
  }
}

fn has_unseen_text(review: Review) -> Bool {
  claim result == is_some_text_never_legible(review)

  review.in_all_runs.any(demand => demand.needed > 0 and not demand.legible.has(true))
}

pub fn has_text(review: Review) -> Bool {
  claim result == any box in review.ad.boxes { box.word_count() > 0 }

  prove every at, box in review.ad.boxes {
    box.word_count() == review.ad.boxes[showings.marked_of(review.ad, at)].word_count()
  } by {
    showings.showings_have_the_same_words(review.ad, at, showings.marked_of(review.ad, at))
  }

  review.schedule.demands.any(it => it.needed > 0)
}

pub fn summary(review: Review) -> Text {
  if review.passes() and not has_text(review) { return "Add the lines that appear on screen." }
  if review.passes() {
    return "Every text gets its time, and no linked condition misses its claim."
  }

  var counts = List<Text>()
  (overloads, misses) = (review.overloads.size, review.misses.size)
  if overloads > 0 {
    counts.push(overloads.with_noun("overloaded stretch", "overloaded stretches"))
  }

  if misses > 0 {
    counts.push(misses.with_noun("missed condition", "missed conditions"))
  }

  "{listed(counts)}."
}

// A text across all of its showings: which one is marked, and its runs. A run is an unbroken
// stretch of frames with the text on screen. The text is known by the place of any of its showings.
import ./ad { Ad }
import ./geometry { Span, is_ascending }

pub fn is_same_text(ad: Ad, a: Size, b: Size) -> Bool {
  a < ad.boxes.size and b < ad.boxes.size and ad.boxes[a].text_id() == ad.boxes[b].text_id()
}

// The places of a text's showings, from back to front.
pub fn showings_of(ad: Ad, at: Size) -> List<Size> {
  claim every showing: Size { result.has(showing) == is_same_text(ad, showing, at) }

  var showings = List<Size>()
  for showing in 0..ad.boxes.size {
    invariant every it: Size {
      showings.has(it) == (it < showing and is_same_text(ad, it, at))
    }

    if is_same_text(ad, showing, at) { showings.push(showing) }
  }

  showings
}

// The place of the showing that's marked "Read it here". A review knows the text by this place.
pub fn marked_of(ad: Ad, at: Size) -> Size {
  require at < ad.boxes.size
  claim every showing in 0..ad.boxes.size {
    (showing == result) == (is_same_text(ad, showing, at) and ad.is_marked(showing))
  }

  claim is_same_text(ad, result, at)

  // It's the one that the reviewer chose, and the oldest if there's none.
  claim every showing, box in ad.boxes {
    if is_same_text(ad, showing, at) and not ad.boxes[result].is_chosen {
      not box.is_chosen and ad.boxes[result].id <= box.id
    }
  }

  var marked = at
  for showing, box in ad.boxes {
    invariant is_same_text(ad, marked, at)
    invariant every other in ad.boxes[..showing] { not other.is_marked_before(ad.boxes[marked]) }

    if box.is_marked_before(ad.boxes[marked]) { marked = showing }
  }

  marked
}

pub proof fn showings_have_the_same_words(ad: Ad, a: Size, b: Size) {
  require is_same_text(ad, a, b)
  claim ad.boxes[a].word_count() == ad.boxes[b].word_count()
}

// One place for each text and each picture.
pub fn marked_showings(ad: Ad) -> List<Size> { ad.positions().filter(at => ad.is_marked(at)) }

pub spec fn is_on_screen(ad: Ad, at: Size, frame: Int) -> Bool {
  any box in ad.boxes {
    box.text_id() == ad.boxes[at].text_id() and box.span.has(frame)
  }
}

pub fn frames_on_screen(ad: Ad, at: Size) -> List<Size> {
  require at < ad.boxes.size
  claim is_ascending(result)
  claim every frame: Size { result.has(frame) == is_on_screen(ad, at, frame) }

  spans = spans_of_text(ad, at)
  (first, last) = (spans.map(it => it.start).min() else 0, spans.map(it => it.end).max() else 0)
  var frames = List<Size>()
  for frame in first..last {
    if spans.any(span => span.has(frame)) { frames.push(frame) }
  }

  frames
}

fn spans_of_text(ad: Ad, at: Size) -> List<Span> {
  require at < ad.boxes.size
  claim every span in result { span.end <= ad.frames() }
  claim every frame: Int {
    is_on_screen(ad, at, frame) == any span in result { span.has(frame) }
  }

  showings_of(ad, at).map(showing => ad.boxes[showing].span)
}

pub spec fn is_run(ad: Ad, at: Size, run: Span) -> Bool {
  (every frame in run.start..run.end { is_on_screen(ad, at, frame) })
    and not is_on_screen(ad, at, run.start - 1)
    and not is_on_screen(ad, at, run.end)
}

// The run that this showing is part of.
pub fn run_of(ad: Ad, at: Size) -> Span {
  require at < ad.boxes.size
  claim is_run(ad, at, result)
  claim result.start <= ad.boxes[at].span.start
    and ad.boxes[at].span.end <= result.end <= ad.frames()

  spans = spans_of_text(ad, at)
  var run = ad.boxes[at].span
  loop {
    decreases ad.frames() - run.length()
    invariant run.start <= ad.boxes[at].span.start
      and ad.boxes[at].span.end <= run.end <= ad.frames()

    next = spans.first_where(span => span.has(Int(run.start) - 1) or span.has(run.end))
    run = run.joined(next else return run)
  }
}

// No frame is in two of a text's runs.
pub proof fn runs_that_meet_are_one(ad: Ad, at: Size, a: Span, b: Span) {
  require at < ad.boxes.size
  claim if is_run(ad, at, a) and is_run(ad, at, b) and a.overlaps(b) { a == b }
}

// Each of a text's runs, in order.
pub fn all_runs_of(ad: Ad, at: Size) -> List<Span> {
  require at < ad.boxes.size
  claim every run: Span { result.has(run) == is_run(ad, at, run) }

  runs = showings_of(ad, at).map(showing => run_of(ad, showing))
  prove every run in runs { is_run(ad, at, run) }
  prove every frame: Int {
    if is_on_screen(ad, at, frame) {
      any run in runs { run.has(frame) }
    }
  }

  Set.of(runs).keys().sorted_by(run => run.start)
}

pub fn has_several_runs(ad: Ad, at: Size) -> Bool { all_runs_of(ad, at).size > 1 }

// Which of these showings would be lengthened least to take in `span`. A tie goes to the one that's
// first in `places`.
pub fn nearest_to(ad: Ad, places: [Size], span: Span) -> Size {
  nearest = places.min_by(at => {
    shown = ad.boxes[at].span
    shown.joined(span).length() - shown.length()
  })

  nearest else panic("every text has a showing")
}

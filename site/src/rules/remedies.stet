// Suggests one change that would mend a fault. Finding it is guesswork, so each guess is reviewed
// in full, and is only offered if it mends that fault and makes nothing else worse.
import ./ad { Ad, has_same_format, has_same_links }
import ./cards
import ./geometry { Span, spans_of }
import ./links { Miss }
import ./office { LetterSize }
import ./pace
import ./phrases { frame_ranges, name_of_showing }
import ./review { Review }
import ./showings { has_several_runs, run_of, showings_of }
import ./sight { Sight }
import ./timed_box { TimedBox }
import ./typeset

// `advice` is an instruction or several, such as "Hold Price 1 until frame 80".
pub data Remedy { advice: Text, ad: Ad }

// The remedies for one review, by a text's place in the list of boxes, or by a miss's two places.
pub data Remedies {
  for_texts: Map<Size, Remedy> = Map(),
  for_misses: Map<(Size, Size), Remedy> = Map(),
}

// The harm would be to clear a fault by dropping the words or the link that show it up, or by
// moving a mark. So a remedy only retimes, moves and resizes boxes, and adds showings.
spec fn says_the_same(ad: Ad, changed: Ad) -> Bool {
  has_same_format(changed, ad)
    and has_same_links(changed, ad)
    and (every was in ad.boxes {
      any box in changed.boxes { is_same_showing(box, was) }
    })
    and every box in changed.boxes {
      any was in ad.boxes { is_same_showing(box, was) or is_new_showing(ad, box, was) }
    }
}

spec fn is_same_showing(box: TimedBox, was: TimedBox) -> Bool {
  box == TimedBox {
    ..was,
    span: box.span,
    area: box.area,
    size: box.size,
    end_size: box.end_size,
    uncut_length: box.uncut_length,
  }
}

spec fn is_new_showing(ad: Ad, box: TimedBox, was: TimedBox) -> Bool {
  box.text_id() == was.text_id()
    and not box.is_chosen
    and every other in ad.boxes { other.id < box.id }
}

// So each mark stays on the showing that had it.
pub proof fn keeps_each_mark(ad: Ad, changed: Ad, was_at: Size, at: Size) {
  require says_the_same(ad, changed), was_at < ad.boxes.size, at < changed.boxes.size
  require changed.boxes[at].id == ad.boxes[was_at].id
  claim changed.is_marked(at) == ad.is_marked(was_at)
}

pub fn suggest(review: Review) -> Remedies {
  claim every _, remedy in result.for_texts { says_the_same(review.ad, remedy.ad) }
  claim every _, remedy in result.for_misses { says_the_same(review.ad, remedy.ad) }

  var found = Remedies {}
  for at in review.ad.positions().filter(it => review.schedule.shortfall(it) > 0) {
    if for_shortfall(review, at) is some(remedy) { found.for_texts[at] = remedy }
  }

  for miss in review.misses {
    if for_miss(review, miss) is some(remedy) {
      found.for_misses[(miss.condition, miss.headline)] = remedy
    }
  }

  found
}

fn for_shortfall(review: Review, at: Size) -> Remedy? {
  claim if result is some(remedy) { says_the_same(review.ad, remedy.ad) }

  id = review.ad.boxes[at].id
  guesses = made_legible(review, at, run_of(review.ad, at).frames())
  if guesses.first_where(it => gives_time(review, it, id)) is some(remedy) { return remedy }
  if lengthened(review, at, :later) is some(held) { held } else { lengthened(review, at, :earlier) }
}

fn for_miss(review: Review, miss: Miss) -> Remedy? {
  claim if result is some(remedy) { says_the_same(review.ad, remedy.ad) }

  (condition, headline) = (review.ad.boxes[miss.condition].id, review.ad.boxes[miss.headline].id)
  guesses = in_turns_with_headline(review, miss)
    + kept_with_headline(review, miss, [])
    + made_legible(review, miss.condition, miss.apart)
  guesses.first_where(remedy => {
    after = Review(remedy.ad, review.office)
    frames_apart(after, condition, headline) == 0 and is_no_worse(review, after)
  })
}

fn gives_time(review: Review, remedy: Remedy, id: Size) -> Bool {
  after = Review(remedy.ad, review.office)
  shortfall(after, id) == 0 and is_no_worse(review, after)
}

// A remedy may restack the boxes, so two reviews are compared by the marked showings' ids.
fn is_no_worse(before: Review, after: Review) -> Bool {
  boxes = after.ad.boxes
  before.ad.boxes.all(box => shortfall(after, box.id) <= shortfall(before, box.id))
    and after.misses.all(miss => {
      miss.apart.size <= frames_apart(before, boxes[miss.condition].id, boxes[miss.headline].id)
    })
}

fn shortfall(review: Review, id: Size) -> Size {
  review.schedule.shortfall(review.ad.position_of(id) else panic("a remedy keeps every box"))
}

fn frames_apart(review: Review, condition: Size, headline: Size) -> Size {
  boxes = review.ad.boxes
  review.misses
    .filter(miss => boxes[miss.condition].id == condition and boxes[miss.headline].id == headline)
    .sum(miss => miss.apart.size)
}

// A guess starts from this, and adds its changes one at a time.
fn no_change(review: Review) -> Remedy { Remedy { advice: "", ad: review.ad } }

fn Remedy.advise(edit self, instruction: Str) {
  @advice.add(if @advice.is_empty() { instruction } else { ". {instruction}" })
}

fn changes_size(box: TimedBox) -> Bool { (pace.last_size(box) else box.size) != box.size }

// Letters change size over the whole of a box's span, so a longer one slows them down.
fn Remedy.lengthen(edit self, box: TimedBox, span: Span, instruction: Str) {
  claim says_the_same(old @ad, @ad)

  slowing = if changes_size(box) { ", and slow its change of size to match" } else { "" }
  @ad.update(pace.in_frames(box, span))
  @advise("{instruction}{slowing}")
}

fn showing_in(name: Str, span: Span) -> Text { "Show {name} in {frame_ranges([span])}" }

fn moving_ends(name: Str, was: Span, span: Span) -> Text {
  if span.start == was.start { return "Hold {name} until frame {span.end - 1}" }
  if span.end == was.end { "Start {name} at frame {span.start}" } else { showing_in(name, span) }
}

fn names_of(review: Review, places: [Size]) -> Text {
  phrases.listed(places.map(at => name_of_showing(review.ad, at)))
}

// Guesses that would make a text legible in those of these frames where it's on screen but isn't.
fn made_legible(review: Review, text: Size, frames: [Size]) -> List<Remedy> {
  claim every remedy in result { says_the_same(review.ad, remedy.ad) }

  lost = frames.filter(frame => not review.in_all_runs[text].is_legible(frame))
  choices(review, text, lost, it => it == :too_small).filter_map(places => enlarged(review, places))
    + choices(review, text, lost, it => it.is_covered())
      .map(places => brought_forward(review, places))
}

// Each showing that has this fault in some of these frames, and then all of those together.
fn choices(
  review: Review,
  text: Size,
  frames: [Size],
  has_fault: fn(Sight) -> Bool,
) -> List<List<Size>> {
  places = showings_of(review.ad, text)
    .filter(at => frames.any(frame => has_fault(review.sights[at][frame])))
  singly = places.map(at => List<Size>.filled(1, at))
  if places.size > 1 { singly + [places] } else { singly }
}

fn enlarged(review: Review, places: [Size]) -> Remedy? {
  claim if result is some(remedy) { says_the_same(review.ad, remedy.ad) }

  least = try LetterSize.of(sight.least_font_size(review.office, review.ad.boxes[places[0]].kind))
  var ad = copy review.ad
  for at in places {
    invariant says_the_same(review.ad, ad)

    box = review.ad.boxes[at]
    (first, last) = (max(box.size, least), pace.last_size(box).map(it => max(it, least)))
    ad.update(try typeset.fitted(pace.at_sizes(box, first, last)))
  }

  Remedy { advice: "Keep {names_of(review, places)} at a font size of {least} px or more", ad }
}

fn brought_forward(review: Review, places: [Size]) -> Remedy {
  claim says_the_same(review.ad, result.ad)

  var ad = copy review.ad
  for at in places {
    invariant says_the_same(review.ad, ad)

    ad.restack(review.ad.boxes[at].id, ad.boxes.size)
  }

  Remedy { advice: "Bring {names_of(review, places)} to the front", ad }
}

// A card needn't be on screen while another is, so only the gaps between them have to be closed.
fn in_turns_with_headline(review: Review, miss: Miss) -> List<Remedy> {
  claim every remedy in result { says_the_same(review.ad, remedy.ad) }

  others = cards.cards_of(review.ad, miss.headline).filter(card => card != miss.condition)
  if others.is_empty() or not review.ad.boxes[miss.condition].takes_turns { return [] }
  kept_with_headline(review, miss, others.flat_map(card => showings_of(review.ad, card)))
}

// Guesses that put a condition, or one of the showings that may stand in for it, on screen wherever
// its headline is. They differ only in which showing is shown again, if one has to be.
fn kept_with_headline(review: Review, miss: Miss, stand_ins: [Size]) -> List<Remedy> {
  claim every remedy in result { says_the_same(review.ad, remedy.ad) }

  (boxes, own) = (review.ad.boxes, showings_of(review.ad, miss.condition))
  runs = showings.all_runs_of(review.ad, miss.headline)
  lone = runs.filter(run => runs.size > 1 and not own.any(at => boxes[at].span.overlaps(run)))
  places = own + stand_ins
  filled = lone + places.map(at => boxes[at].span)
  gaps = spans_of(miss.apart.filter(frame => not filled.any(span => span.has(frame))))
  closed = with_gaps_closed(review, places, gaps)
  if lone.is_empty() {
    return if gaps.is_empty() { [] } else { [closed] }
  }

  own
    .sorted_by(at => (would_cover_text(review, at, lone), at != miss.condition))
    .filter_map(at => shown_again(review, closed, at, lone))
}

// Covering a text in a run where it isn't read is no fault, but it's better not to.
fn would_cover_text(review: Review, at: Size, runs: [Span]) -> Bool {
  review.ad.boxes.any(other => {
    other.kind != :picture
      and other.area.overlaps(review.ad.boxes[at].area)
      and runs.any(run => run.overlaps(other.span))
  })
}

// Lengthens whichever of these showings is nearest to each gap.
fn with_gaps_closed(review: Review, places: [Size], gaps: [Span]) -> Remedy {
  claim says_the_same(review.ad, result.ad)

  var spans = Map<Size, Span>()
  for gap in gaps {
    at = showings.nearest_to(review.ad, places, gap)
    spans[at] = gap.joined(spans.get(at) else review.ad.boxes[at].span)
  }

  var remedy = no_change(review)
  for at, span in spans {
    (box, name) = (review.ad.boxes[at], name_of_showing(review.ad, at))
    instruction = if box.takes_turns {
      moving_ends(name, box.span, span)
    } else {
      showing_in(name, span)
    }

    remedy.lengthen(box, span, instruction)
  }

  remedy
}

// Adds a showing like the one at `at` for each of these runs.
fn shown_again(review: Review, take remedy: Remedy, at: Size, runs: [Span]) -> Remedy? {
  proved require says_the_same(review.ad, remedy.ad)
  claim if result is some(it) { says_the_same(review.ad, it.ad) }

  box = review.ad.boxes[at]
  for run in runs { _ = try remedy.ad.show_again(box.id, run) }

  pacing = if changes_size(box) { ", and time its change of size to match" } else { "" }
  remedy.advise("Show {name_of_showing(review.ad, at)} again in {frame_ranges(runs)}{pacing}")
  remedy
}

type Direction = later | earlier

// Lengthens a text's marked run by just enough. It takes at least the frames that it lacks, unless
// it joins up with another run, and more if other texts are using some of them. So this doubles the
// length until it's enough, and then bisects.
fn lengthened(review: Review, text: Size, direction: Direction) -> Remedy? {
  claim if result is some(remedy) { says_the_same(review.ad, remedy.ad) }

  at = try outermost(review, text, direction)
  span = review.ad.boxes[at].span
  room = if direction == :later { review.ad.frames() - span.end } else { span.start }
  var enough = if has_several_runs(review.ad, text) { 1 } else { review.schedule.shortfall(text) }
  var too_few = enough - 1
  if enough > room { return none }

  while not is_enough(review, at, direction, enough) {
    if enough == room { return none }
    (too_few, enough) = (enough, min(enough * 2, room))
  }

  while enough - too_few > 1 {
    middle = (too_few + enough) / 2
    if is_enough(review, at, direction, middle) { enough = middle } else { too_few = middle }
  }

  remedy = lengthened_by(review, at, direction, enough)
  if gives_time(review, remedy, review.ad.boxes[text].id) { remedy } else { none }
}

// The showing that's nearest to one end of a text's marked run, of those that are ever legible.
fn outermost(review: Review, text: Size, direction: Direction) -> Size? {
  (boxes, run) = (review.ad.boxes, run_of(review.ad, text))
  places = showings_of(review.ad, text)
    .filter(at => boxes[at].span.overlaps(run) and review.sights[at].has(:legible))
  match direction {
    :later => places.max_by(at => boxes[at].span.end)
    :earlier => places.min_by(at => boxes[at].span.start)
  }
}

fn is_enough(review: Review, at: Size, direction: Direction, frames: Size) -> Bool {
  after = Review(lengthened_by(review, at, direction, frames).ad, review.office)
  after.schedule.shortfall(showings.marked_of(review.ad, at)) == 0
}

fn lengthened_by(review: Review, at: Size, direction: Direction, frames: Size) -> Remedy {
  claim says_the_same(review.ad, result.ad)

  (box, name) = (review.ad.boxes[at], name_of_showing(review.ad, at))
  span = match direction {
    :later => Span { ..box.span, end: box.span.end + frames }
    :earlier => Span { ..box.span, start: box.span.start - frames }
  }

  var remedy = no_change(review)
  remedy.lengthen(box, span, moving_ends(name, box.span, span))
  remedy
}

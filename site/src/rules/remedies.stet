// Suggests one change that would mend a fault. Finding it is guesswork, so each guess is reviewed
// in full, and is only offered if it mends that fault and makes nothing else worse.
import ./ad { Ad, has_same_format, has_same_links }
import ./geometry { Span }
import ./links { Miss }
import ./office { LetterSize }
import ./phrases { name_of }
import ./review { Review }
import ./sight
import ./timed_box { TimedBox }
import ./typeset

// `advice` is an instruction, such as "Hold Price 1 until frame 80".
pub data Remedy { advice: Text, ad: Ad }

// The remedies for one review, by a text's place in the list of boxes, or by a miss's two places.
pub data Remedies {
  for_texts: Map<Size, Remedy> = Map(),
  for_misses: Map<(Size, Size), Remedy> = Map(),
}

// The harm would be to clear a fault by dropping the words or the link that show it up.
spec fn says_the_same(ad: Ad, remedy: Remedy) -> Bool {
  has_same_format(remedy.ad, ad)
    and has_same_links(remedy.ad, ad)
    and remedy.ad.boxes.size == ad.boxes.size
    and every was in ad.boxes {
      any box in remedy.ad.boxes {
        box.id == was.id and box.kind == was.kind and box.text == was.text
      }
    }
}

pub fn suggest(review: Review) -> Remedies {
  claim every _, remedy in result.for_texts { says_the_same(review.ad, remedy) }
  claim every _, remedy in result.for_misses { says_the_same(review.ad, remedy) }

  var found = Remedies {}
  for at in review.ad.positions().filter(it => review.schedule.shortfall(it) > 0) {
    if for_shortfall(review, at) is some(remedy) { found.for_texts[at] = remedy }
  }

  for miss in review.misses {
    if for_miss(review, miss) is some(remedy) {
      found.for_misses[(miss.condition, miss.headline)] = remedy
    }
  }

  found
}

fn for_shortfall(review: Review, at: Size) -> Remedy? {
  claim if result is some(remedy) { says_the_same(review.ad, remedy) }

  id = review.ad.boxes[at].id
  guesses = [enlarged(review, at), brought_forward(review, at)]
  if guesses.filter_map(it => it).first_where(it => gives_time(review, it, id)) is some(remedy) {
    return remedy
  }

  if lengthened(review, at, :later) is some(held) { held } else { lengthened(review, at, :earlier) }
}

fn for_miss(review: Review, miss: Miss) -> Remedy? {
  claim if result is some(remedy) { says_the_same(review.ad, remedy) }

  (condition, headline) = (review.ad.boxes[miss.condition].id, review.ad.boxes[miss.headline].id)
  guesses = [
    kept_with_headline(review, miss),
    enlarged(review, miss.condition),
    brought_forward(review, miss.condition),
  ]

  guesses.filter_map(it => it).first_where(remedy => {
    after = Review(remedy.ad, review.office)
    frames_apart(after, condition, headline) == 0 and is_no_worse(review, after)
  })
}

fn gives_time(review: Review, remedy: Remedy, id: Size) -> Bool {
  after = Review(remedy.ad, review.office)
  shortfall(after, id) == 0 and is_no_worse(review, after)
}

// A remedy may restack the boxes, so two reviews are compared by id.
fn is_no_worse(before: Review, after: Review) -> Bool {
  boxes = after.ad.boxes
  boxes.all(box => shortfall(after, box.id) <= shortfall(before, box.id))
    and after.misses.all(miss => {
      miss.apart.size <= frames_apart(before, boxes[miss.condition].id, boxes[miss.headline].id)
    })
}

fn shortfall(review: Review, id: Size) -> Size {
  review.schedule.shortfall(review.ad.position_of(id) else panic("a remedy keeps every box"))
}

fn frames_apart(review: Review, condition: Size, headline: Size) -> Size {
  boxes = review.ad.boxes
  review.misses
    .filter(miss => boxes[miss.condition].id == condition and boxes[miss.headline].id == headline)
    .sum(miss => miss.apart.size)
}

fn with_box(review: Review, box: TimedBox, advice: Str) -> Remedy {
  proved require any was in review.ad.boxes { was.id == box.id and was.text == box.text }
  claim says_the_same(review.ad, result)

  var ad = copy review.ad
  ad.update(box)
  Remedy { advice, ad }
}

// Letters change size over the whole of a box's span, so a longer one slows them down.
fn with_span(review: Review, at: Size, span: Span, advice: Str) -> Remedy {
  box = review.ad.boxes[at]
  is_steady = (box.end_size else box.size) == box.size
  slowing = if is_steady { "" } else { ", and slow its change of size to match" }
  with_box(review, TimedBox { ..box, span }, "{advice}{slowing}")
}

fn enlarged(review: Review, at: Size) -> Remedy? {
  if not review.sights[at].has(:too_small) { return none }
  box = review.ad.boxes[at]
  least = try LetterSize.of(sight.least_font_size(review.office, box.kind))
  larger = TimedBox {
    ..box,
    size: max(box.size, least),
    end_size: box.end_size.map(it => max(it, least)),
  }

  with_box(
    review,
    try typeset.fitted(larger),
    "Keep {name_of(review.ad, at)} at a font size of {least} px or more",
  )
}

fn brought_forward(review: Review, at: Size) -> Remedy? {
  claim if result is some(remedy) { says_the_same(review.ad, remedy) }

  if not review.sights[at].has(:covered) { return none }
  var ad = copy review.ad
  ad.restack(ad.boxes[at].id, ad.boxes.size)
  Remedy { advice: "Bring {name_of(review.ad, at)} to the front", ad }
}

fn kept_with_headline(review: Review, miss: Miss) -> Remedy? {
  (box, headline) = (review.ad.boxes[miss.condition], review.ad.boxes[miss.headline].span)
  span = Span { start: min(box.span.start, headline.start), end: max(box.span.end, headline.end) }
  if span == box.span { return none }
  advice = "Show {name_of(review.ad, miss.condition)} in {phrases.frame_ranges([span])}"
  with_span(review, miss.condition, span, advice)
}

type Direction = later | earlier

// Lengthens a box by just enough. It takes at least the frames that it lacks, and more if other
// texts are using some of them, so this doubles the length until it's enough and then bisects.
fn lengthened(review: Review, at: Size, direction: Direction) -> Remedy? {
  box = review.ad.boxes[at]
  room = if direction == :later { review.ad.frames() - box.span.end } else { box.span.start }
  var enough = review.schedule.shortfall(at), too_few = enough - 1
  if enough > room or not review.sights[at].has(:legible) { return none }

  while not is_enough(review, at, direction, enough) {
    if enough == room { return none }
    (too_few, enough) = (enough, min(enough * 2, room))
  }

  while enough - too_few > 1 {
    middle = (too_few + enough) / 2
    if is_enough(review, at, direction, middle) { enough = middle } else { too_few = middle }
  }

  remedy = lengthened_by(review, at, direction, enough)
  if gives_time(review, remedy, box.id) { remedy } else { none }
}

fn is_enough(review: Review, at: Size, direction: Direction, frames: Size) -> Bool {
  Review(lengthened_by(review, at, direction, frames).ad, review.office).schedule.shortfall(at) == 0
}

fn lengthened_by(review: Review, at: Size, direction: Direction, frames: Size) -> Remedy {
  (box, name) = (review.ad.boxes[at], name_of(review.ad, at))
  (span, advice) = match direction {
    :later => (
      Span { ..box.span, end: box.span.end + frames },
      "Hold {name} until frame {box.span.end + frames - 1}",
    )
    :earlier => (
      Span { ..box.span, start: box.span.start - frames },
      "Start {name} at frame {box.span.start - frames}",
    )
  }

  with_span(review, at, span, advice)
}

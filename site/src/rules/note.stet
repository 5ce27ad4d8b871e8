// Drafts the note that goes back to the advertiser.
import ./faults
import ./findings
import ./links { Miss }
import ./overload { Overload }
import ./phrases { frame_count }
import ./remedies { Remedies, Remedy }
import ./review { Review }
import ./showings
import ./verdict { verdict }

pub fn draft(title: Str, review: Review, found: Remedies) -> Text {
  var points =
    faults.overloads_in_order(review).map(overload => on_overload(review, overload, found))
  points += review.misses.map(miss => on_miss(review, miss, found))

  var paragraphs: List<Text> = [
    "Review of on-screen text: {if title.is_blank() { "untitled advertisement" } else { title.trim() }}",
    "{verdict(review)}. {verdict.summary(review)}",
  ]

  for at, point in points { paragraphs.push("{at + 1}. {point}") }
  if found.for_texts.size + found.for_misses.size > 1 {
    paragraphs.push(
      "Each suggestion was checked by itself. They may clash, so the new cut needs another review."
    )
  }

  if on_cards(review) is some(cards) { paragraphs.push(cards) }
  paragraphs += findings.queries(review).map(query => "Query: {query}")
  paragraphs.push(rules_applied(review))
  paragraphs.join("\n\n")
}

fn on_overload(review: Review, overload: Overload, found: Remedies) -> Text {
  times = findings.times(review, review.stretch_of(overload))
  figures = "{frame_count(overload.available.size)} available, {overload.needed} needed"
  var lines: List<Text> = [
    "Overload, {times}: {figures}. {findings.about_overload(review, overload)}",
  ]
  for at in faults.short_texts_of(review, overload) {
    lines.push(findings.about_shortfall(review, at) + suggestion(found.for_texts.get(at)))
  }

  lines.join("\n")
}

fn on_miss(review: Review, miss: Miss, found: Remedies) -> Text {
  findings.about_miss(review, miss)
    + suggestion(found.for_misses.get((miss.condition, miss.headline)))
}

// A tick lets a condition off some frames, so the note owns up to each one, even on a pass.
fn on_cards(review: Review) -> Text? {
  cards = showings.marked_showings(review.ad).filter(at => review.ad.boxes[at].takes_turns)
  if cards.is_empty() { return none }
  "Cards that take turns: {phrases.listed(cards.map(at => phrases.cited(review.ad, at)))}. A card is "
    + "excused while another for the same claim or price is legible, if it's legible itself for the "
    + "frames that it needs during that run of the claim or price."
}

fn suggestion(remedy: read Remedy?) -> Text {
  if remedy is some(it) { "\nSuggested: {it.advice}." } else { "" }
}

fn rules_applied(review: Review) -> Text {
  (office, measure) = (review.office, review.office.measure)
  share = if measure.percent == 100 {
    ""
  } else {
    ", taken as {measure.percent}% of the font size,"
  }

  "Rules applied: one text at a time, at {office.words_a_minute} words a minute, with "
    + "{office.notice_ms} ms to find each. Text counts while it's uncovered and the "
    + "{measure.noun}{share} is at least {office.least_headline_size} px, or "
    + "{office.least_small_print_size} px for small print, in a 1080 px picture. "
    + "Frames are numbered from 0, at {review.ad.rate} a second."
}

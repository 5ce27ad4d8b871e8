// How boxes, times and frames are named, on the page and in the note alike.
import ./ad { Ad }
import ./geometry { Span }
import ./wording

const longest_quote = 6

// Texts of each kind are numbered in the order that they were added, as in "Small print 2".
pub fn name_of(ad: Ad, at: Size) -> Text {
  box = ad.boxes[at]
  older = ad.boxes.filter_map(other => {
    if other.kind == box.kind and other.text_id() <= box.text_id() { other.text_id() } else { none }
  })

  "{box.kind.label} {Set.of(older).size}"
}

// Two or more showings are lettered from the oldest, as in "Small print 2b".
pub fn name_of_showing(ad: Ad, at: Size) -> Text {
  box = ad.boxes[at]
  if ad.showing_count(box.text_id()) == 1 { return name_of(ad, at) }
  older = ad.boxes.count(other => other.text_id() == box.text_id() and other.id < box.id)
  "{name_of(ad, at)}{Char(u8(Int('a') + older))}"
}

// A text's name and its first few words.
pub fn cited(ad: Ad, at: Size) -> Text {
  words = wording.words_of(ad.boxes[at].text)
  if words.is_empty() { return name_of(ad, at) }
  ellipsis = if words.size > longest_quote { "…" } else { "" }
  "{name_of(ad, at)} (“{words[..min(words.size, longest_quote)].join(" ")}{ellipsis}”)"
}

// This takes the advertisement, so that a caller can't give it some other frame rate.
pub fn seconds(ad: Ad, frames: Int) -> Text { "{(F64(frames) / F64(ad.rate)).to_fixed(2)} s" }

pub fn frame_count(frames: Int) -> Text { frames.with_noun("frame", "frames") }

// Names the first and last frames of each span, as in "frames 0–9 and 25".
pub fn frame_ranges(spans: [Span]) -> Text {
  noun = if spans.sum(span => span.length()) == 1 { "frame" } else { "frames" }
  ranges = spans.map(span => {
    if span.length() == 1 { "{span.start}" } else { "{span.start}–{span.end - 1}" }
  })

  "{noun} {listed(ranges)}"
}

pub fn listed(items: [Text]) -> Text {
  if items.size < 2 { return items.join("") }
  "{items[..items.size - 1].join(", ")} and {items[items.size - 1]}"
}

expect seconds(Ad(10, 25), 58) == "2.32 s" and seconds(Ad(10, 60), 58) == "0.97 s"
expect listed(["a", "b", "c"]) == "a, b and c"

expect frame_ranges([Span { start: 0, end: 10 }, Span { start: 25, end: 26 }])
  == "frames 0–9 and 25"

expect frame_ranges([Span { start: 7, end: 8 }]) == "frame 7"

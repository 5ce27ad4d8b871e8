import ./ad { ad_of, strip }
import ./cutting
import ./remedies
import ./review { Review, brisk }

// Frames 0–100, so a size changes by a hundredth of its growth in each frame.
fn changing(wording: Str, size: LetterSize, end_size: LetterSize) -> TimedBox {
  box = TimedBox { ..strip(:claim, wording, 0, 101), size, end_size }
  fitted(box) else box
}

test "letters end at the size that they had in the last frame, rounded down" {
  for (size, end_size, last, wanted) in [
    (20, 60, 50, 40), (20, 60, 52, 40), (20, 60, 53, 41), (60, 20, 51, 39), (20, 60, 0, 20),
    (20, 60, 99, 59), (20, 60, 100, 60),
  ] {
    cut = ended_by(changing("Free", size, end_size), last + 1)
    expect (cut.span.end, cut.size, last_size(cut)) == (last + 1, size, wanted)
  }
}

test "letters keep their box, whether they grow or shrink" {
  (growing, shrinking) = (changing("Free", 20, 60), changing("Free", 60, 20))
  expect (growing.area.height, ended_by(growing, 51).area.height) == (87, 87)
  expect ended_by(shrinking, 51).area == shrinking.area
}

test "letters that keep their size lose only frames" {
  expect ended_by(strip(:claim, "Free", 5, 90), 50) == strip(:claim, "Free", 5, 50)
}

// Nine Ws fit across the picture at 200 px, and not at 300.
test "a text that won't fit keeps its box, until new frames leave it sizes that fit" {
  box = changing("W".repeat(9), 100, 400)
  (long, short) = (ended_by(box, 68), ended_by(box, 34))
  expect (last_size(long), last_size(short)) == (301, 199)
  expect [long, short].all(it => it.area == box.area and fitted(it) is none)

  span = Span { start: 0, end: 20 }
  expect (in_frames(long, span).area, in_frames(short, span).area.height) == (box.area, 289)
}

test "letters are neither larger nor smaller for a cut" (
  size: LetterSize,
  end_size: LetterSize,
  last: u8,
) {
  box = changing("Free", size, end_size)
  cut = ended_by(box, Size(last) + 1)
  for frame in cut.span.frames() { expect cut.size_at(frame) == box.size_at(frame) }
}

test "a suggestion for letters that were cut short goes by the sizes in their form" {
  var ad =
    ad_of([TimedBox { ..strip(:small_print, "word ".repeat(9), 0, 250), size: 20, end_size: 60 }])
  cutting.cut(edit ad, 4)
  remedy = remedies.suggest(Review(ad, brisk)).for_texts[0]
  box = remedy.ad.boxes[0]
  expect remedy.advice == "Keep Small print 1 at a font size of 30 px or more"
  expect (box.size, box.end_size, box.uncut_length) == (30, 35, none)

  var shrinking =
    ad_of([TimedBox { ..strip(:small_print, "word ".repeat(9), 0, 250), end_size: 40 }])
  cutting.cut(edit shrinking, 1)
  cutting.cut(edit shrinking, 10)
  held = remedies.suggest(Review(shrinking, brisk)).for_texts[0]
  expect held.advice == "Hold Small print 1 until frame 44, and slow its change of size to match"
  expect (held.ad.boxes[0].end_size, held.ad.boxes[0].uncut_length) == (58, none)
}

import ./ad { ad_of, again, strip }
import ./phrases { name_of, name_of_showing }

fn shown_in(spans: [(Size, Size)]) -> Ad {
  var ad = ad_of([strip(:price, "£5", spans[0].0, spans[0].1), strip(:price, "£9", 0, 250)])
  for (start, end) in spans[1..] { _ = again(edit ad, 1, start, end) }
  ad
}

test "showings that touch or overlap are one run, and one frame between them makes two" {
  ad = shown_in([(50, 60), (71, 80), (30, 40), (60, 70), (35, 55)])
  expect all_runs_of(ad, 0) == [Span { start: 30, end: 70 }, Span { start: 71, end: 80 }]
  expect run_of(ad, 3) == Span { start: 30, end: 70 }
}

type Frame = Int where 0 <= it <= 12

test "the runs are the unbroken stretches of the frames that any showing has" (
  drawn: [(Frame, Frame); 5],
) {
  ad = shown_in(drawn.map(((start, more)) => (Size(start * 2), Size(start * 2 + more / 2 + 1))))
  frames = List<Size>.filled_by(250, it => it).filter(frame => {
    ad.boxes.any(box => box.text == "£5" and box.span.has(frame))
  })

  expect frames_on_screen(ad, 0) == frames and all_runs_of(ad, 0) == geometry.spans_of(frames)
}

fn names_in(ad: Ad) -> Text { ad.positions().map(at => name_of_showing(ad, at)).join(", ") }

test "showings are lettered from the oldest, and their text keeps its number" {
  var ad = shown_in([(0, 9), (10, 19), (20, 29)])
  ad.restack(4, 0)
  expect names_in(ad) == "Price 1c, Price 1a, Price 2, Price 1b" and name_of(ad, 0) == "Price 1"
  ad.remove(1)
  expect names_in(ad) == "Price 1b, Price 2, Price 1a"
  ad.separate(3)
  expect names_in(ad) == "Price 1, Price 2, Price 3"
}

expect name_of_showing(shown_in(List.filled(26, (Size(0), Size(1)))), 26) == "Price 1z"

import ./ad { ad_of, strip }
import ./geometry { Area, Span, spans_of }

fn sights_among(boxes: [TimedBox], at: Size) -> List<Sight> {
  ad = ad_of(boxes)
  sights_of(ad, Office {}, areas_of(ad), at)
}

// The first and last frames of each span in which the first box looks like this.
fn frames_when(sight: Sight, boxes: [TimedBox]) -> List<(Size, Size)> {
  sights = sights_among(boxes, 0)
  frames = List<Size>.filled_by(250, frame => frame).filter(frame => sights[frame] == sight)
  spans_of(frames).map(span => (span.start, span.end - 1))
}

test "a text is covered only while a box in front of it is on screen" {
  boxes = [strip(:claim, "Free", 10, 60), strip(:picture, "Logo", 20, 30)]
  expect frames_when(:legible, boxes) == [(10, 19), (30, 59)]
  expect frames_when(:covered, boxes) == [(20, 29)]
  expect sights_among(boxes.reversed(), 1).count(it => it == :legible) == 50
}

test "one pixel is enough to cover a text, and touching it isn't" {
  text = strip(:claim, "Free", 0, 10)
  for (y, covered) in [(Size(99), 1), (100, 0)] {
    other = TimedBox { ..strip(:price, "£5", 0, 10), area: Area { x: 0, y, width: 1, height: 1 } }
    expect frames_when(:covered, [text, other]).size == covered
  }
}

// The box's middle is at 550, and 22 lines of 60 px take 1662, so they reach the top row.
test "typed lines that spill out of their box cover and are covered" {
  (price, spilling) =
    (strip(:price, "£5", 0, 10), strip(:claim, "Terms\n".repeat(22), 0, 10, row: 5))
  expect frames_when(:covered, [price, spilling]) == [(0, 9)]
  expect frames_when(:covered, [spilling, price]) == [(0, 9)]
}

test "a text with no line breaks that can't be fitted covers and is covered where it spills" {
  (price, long) = (strip(:price, "£5", 0, 10), strip(:claim, "Terms ".repeat(200), 0, 10, row: 5))
  expect typeset.fitted(long) is none
  expect frames_when(:covered, [price, long]) == [(0, 9)]
  expect frames_when(:covered, [long, price]) == [(0, 9)]
}

test "one word that's too wide covers what's beside its box, and nothing below it" {
  area = Area { x: 900, y: 0, width: 100, height: 100 }
  wide = TimedBox { ..strip(:claim, "W".repeat(40), 0, 10), area }
  for (y, covered) in [(Size(99), 1), (100, 0)] {
    price = TimedBox {
      ..strip(:price, "£5", 0, 10),
      area: Area { x: 0, y, width: 200, height: 90 },
    }

    expect frames_when(:covered, [price, wide]).size == covered
  }
}

test "small print and headlines have their own least sizes" {
  table = [(Kind.small_print, 30, 1), (:small_print, 29, 0), (:price, 44, 1), (:claim, 43, 0)]
  for (kind, size, spans) in table {
    expect frames_when(:legible, [TimedBox { ..strip(kind, "Free", 0, 10), size }]).size == spans
  }
}

test "letters that grow or shrink count only while they're large enough" {
  terms = strip(:small_print, "Terms", 100, 141)
  expect frames_when(:legible, [TimedBox { ..terms, size: 20, end_size: 40 }]) == [(120, 140)]
  expect frames_when(:legible, [TimedBox { ..terms, size: 40, end_size: 20 }]) == [(100, 120)]
}

test "a picture or a blank text has nothing to read" {
  expect frames_when(:wordless, [strip(:picture, "Logo", 0, 10)]) == [(0, 9)]
  expect frames_when(:wordless, [strip(:small_print, " ", 0, 10)]) == [(0, 9)]
}

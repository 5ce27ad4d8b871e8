import ./ad { strip }

fn dragged(grip: BarGrip, by: Int) -> (Size, Size) {
  span =
    dragged_span(Span { start: 50, end: 100 }, grip, by, 250, Magnets { frames: [120], reach: 2 })
  (span.start, span.end)
}

test "a bar stops at the ends of the advertisement, and can't be turned inside out" {
  expect [dragged(:whole, -99), dragged(:whole, 999)] == [(0, 50), (200, 250)]
  expect [dragged(:start, 99), dragged(:end, -99)] == [(99, 100), (50, 51)]
}

test "either edge snaps to a magnet that's in reach" {
  expect [dragged(:end, 17), dragged(:end, 18)] == [(50, 117), (50, 120)]
  expect [dragged(:whole, 22), dragged(:whole, 69)] == [(70, 120), (120, 170)]
}

test "a corner stops at the edge of the picture, and leaves the opposite one in place" {
  logo = TimedBox {
    ..strip(:picture, "", 0, 1),
    area: Area { x: 900, y: 500, width: 99, height: 99 },
  }

  expect dragged_box(logo, :corner, 5000, -5000)?.area
    == Area { x: 900, y: 500, width: 1020, height: 40 }
}

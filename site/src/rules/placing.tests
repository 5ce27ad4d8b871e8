import ./ad { ad_of, strip }

test "a new box keeps clear of those that are on screen with it" {
  var ad = ad_of([])
  for _ in 0..3 { _ = ad.add(new_box(ad, :claim, 0)) }
  expect ad.boxes.map(box => box.area.y) == [140, 290, 440]
  expect new_box(ad, :claim, 75).area.y == 140
}

// These 22 lines take 1662 px about the middle of the top row, which is 50 px down.
test "a new box keeps clear of a text that spills out of its own" {
  expect new_box(ad_of([strip(:claim, "Terms\n".repeat(22), 0, 9)]), :claim, 0).area.y == 890
}

expect new_box(ad_of([]), :price, 249).span == Span { start: 249, end: 250 }

test "a time that's past the box's other end takes the box along" {
  span = Span { start: 50, end: 100 }
  expect with_first_frame(span, 99, 250) == Span { start: 99, end: 100 }
  expect with_first_frame(span, 100, 250) == Span { start: 100, end: 150 }
  expect with_first_frame(span, 240, 250) == Span { start: 240, end: 250 }
  expect with_last_frame(span, 50) == Span { start: 50, end: 51 }
  expect with_last_frame(span, 9) == Span { start: 0, end: 10 }
}

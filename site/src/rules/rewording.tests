import ./ad { ad_of, again, strip }

// The second showing has letters of 200 px, and room for 9 Ws.
fn small_and_large(wording: Str) -> Ad {
  var ad = ad_of([strip(:claim, wording, 0, 50), strip(:claim, "Other", 0, 50, row: 9)])
  ad.update(TimedBox { ..again(edit ad, 1, 100, 150), size: 200 })
  ad
}

test "each showing is fitted to a new wording, at its own size" {
  ad = reworded(small_and_large("Free"), 1, "Two\nlines") else panic("it fits")
  expect ad.boxes.map(box => (box.text[..], box.area.height))
    == [("Two\nlines", 162), ("Other", 100), ("Two\nlines", 540)]
}

test "a wording that won't fit one showing is refused for all" {
  expect reworded(small_and_large("Free"), 1, "W".repeat(9)) is not none
  expect reworded(small_and_large("Free"), 1, "W".repeat(10)) is none
}

test "a wording that's already too long for one showing can be cut, but not lengthened" {
  ad = small_and_large("W".repeat(12))
  expect reworded(ad, 1, "W".repeat(11))?.boxes.map(box => box.area.height) == [87, 100, 100]
  expect reworded(ad, 1, "W".repeat(13)) is none
}

test "a wording that has been cut until it fits can't be typed back in the same stay" {
  var stay = Stay()
  cut = stay.retype(small_and_large("W".repeat(12)), 0, "W".repeat(9)) else panic("it fits")
  expect stay.retype(cut, 0, "W".repeat(10)) is none
}

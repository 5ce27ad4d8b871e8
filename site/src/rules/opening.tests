import ./ad { ad_of, strip }
import ./examples { Example }
import ./geometry { Area }
import ./office { Office }
import ./review { Review }
import ./timed_box { TimedBox }

test "each example opens just as it was saved" {
  submission = each(Example.all).submission()
  expect read(json.encode(submission)) == submission
}

test "a box that was flattened by hand gets its height back" {
  submission = Example.broadband.submission()
  flattened = json.encode(submission).replace(`"height":58`, `"height":1`)
  expect json.decode<Submission>(flattened).ad.boxes.count(box => box.area.height == 1) == 3
  expect read(flattened) == submission
}

test "a file is refused for the first of its texts that won't fit" {
  saved = json.encode(Example.broadband.submission()).replace(`"size":40`, `"size":400`)
  expect read(saved) fails Refusal.wont_fit("Small print 1")
  expect read(saved.replace(`"size":104`, `"size":400`)) fails Refusal.wont_fit("Claim 2")
}

test "a text that no longer fits is kept as it was, and the rest are still fitted" {
  huge = json.encode(Example.broadband.submission()).replace(`"size":130`, `"size":400`)
  flattened = json.decode<Submission>(huge.replace(`"height":58`, `"height":1`))
  expect typeset.fitted(flattened.ad.boxes[0]) is none
  expect refitted(flattened) == json.decode<Submission>(huge)
}

type LineCount = Int where 1 <= it <= 30
type Top = Int where 0 <= it <= 1020
type Row = Int where 0 <= it < 1080

// Lines of 40 px letters are 50 px apart, and are drawn about the middle of their box. From 22 on
// they can't be fitted. The logo is one row of pixels.
test "in saved work, nothing is read while one of its lines is covered" (
  count: LineCount,
  top: Top,
  row: Row,
) {
  terms = TimedBox {
    ..strip(:small_print, "Terms\n".repeat(count), 0, 250),
    size: 40,
    area: Area { x: 110, y: top, width: 1700, height: 58 },
  }

  stripe = Area { x: 0, y: row, width: 1920, height: 1 }
  logo = TimedBox { ..strip(:picture, "Logo", 0, 250), area: stripe }
  ad = refitted(Submission { title: "", ad: ad_of([terms, logo]) }).ad
  area = ad.boxes[0].area
  is_on_a_line = (2 * row + 1 - (2 * area.y + area.height)).abs() <= 50 * count
  frames_read = Review(ad, Office {}).schedule.given[0]
  if is_on_a_line { expect frames_read == 0 }
  if (2 * row - (2 * area.y + area.height)).abs() > 50 * count + 12 { expect frames_read > 0 }
}

import ./examples { Example }

test "each example opens just as it was saved" {
  submission = each(Example.all).submission()
  expect read(json.encode(submission)) == submission
}

test "a box that was flattened by hand gets its height back" {
  submission = Example.broadband.submission()
  flattened = json.encode(submission).replace(`"height":58`, `"height":1`)
  expect json.decode<Submission>(flattened).ad.boxes.count(box => box.area.height == 1) == 3
  expect read(flattened) == submission
}

test "a text that no longer fits is kept as it was, and the rest are still fitted" {
  huge = json.encode(Example.broadband.submission()).replace(`"size":130`, `"size":400`)
  flattened = json.decode<Submission>(huge.replace(`"height":58`, `"height":1`))
  expect typeset.fitted(flattened.ad.boxes[0]) is none
  expect refitted(flattened) == json.decode<Submission>(huge)
}

import ./examples { Example }

test "each example opens just as it was saved" {
  submission = each(Example.all).submission()
  expect read(json.encode(submission)) == submission
}

test "a box that was flattened by hand gets its height back" {
  submission = Example.broadband.submission()
  flattened = json.encode(submission).replace(`"height":58`, `"height":1`)
  expect json.decode<Submission>(flattened).ad.boxes.count(box => box.area.height == 1) == 3
  expect read(flattened) == submission
}

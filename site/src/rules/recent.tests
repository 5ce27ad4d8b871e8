import ./ad { Ad, ad_of, strip }

fn cut(number: Int) -> Submission { Submission { title: "{number}", ad: Ad(10, 25) } }

test "the oldest is dropped from a full list" {
  var recent = List<Submission>()
  for number in 0..21 { recent = after_swap(recent, cut(number), cut(number + 1)) }
  expect recent == List.filled_by(20, at => cut(20 - at))
}

test "one that's brought back changes places with the one on the desk" {
  expect after_swap([cut(2), cut(1)], cut(3), cut(1)) == [cut(3), cut(2)]
}

test "a box or a name is work to keep, but an untouched example isn't" {
  example = each(Example.all).submission()
  expect not has_own_work(example) and not has_own_work(Submission { title: "", ad: Ad(30, 25) })
  expect has_own_work(Submission { ..example, title: "Mine" })
  expect has_own_work(Submission { title: "", ad: ad_of([strip(:claim, "Free", 0, 9)]) })
}

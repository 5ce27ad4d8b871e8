import ./ad { ad_of, again, strip }
import ./office { Office }
import ./review { tangled }
import ./timed_box { TimedBox }

test "the reader finds a text, reads it a word at a time, and runs out of frames" {
  // Finding takes 10 frames and each word takes 5, so there's time for two words and a bit.
  office = Office { words_a_minute: 300, notice_ms: 400 }
  review = Review(ad_of([strip(:claim, "one two three", 100, 122)]), office)
  for (frame, states) in [
    (Size(99), [WordState.unread, :unread, :never_reached]),
    (109, [:unread, :unread, :never_reached]),
    (110, [:current, :unread, :never_reached]),
    (114, [:read, :current, :never_reached]),
    (121, [:read, :read, :current]),
    (122, [:read, :read, :never_reached]),
  ] {
    expect List.filled_by(3, word => progress_of(review, 0, frame).state_of(word)) == states
  }
}

test "finding a text and reading a word take their time at the advertisement's own rate" {
  // The first claim is read from frame 240. Finding it takes 3 frames, and each word takes 9.
  review = tangled()
  expect [242, 243, 250, 251].map(frame => progress_of(review, 0, frame).current_word())
    == [none, 0, 0, 1]
}

test "the reader carries on from one showing to the next, and is on only one of them at a time" {
  var ad = ad_of([strip(:claim, "one two three", 100, 108)])
  ad.update(TimedBox { ..again(edit ad, 1, 104, 130), area: strip(:claim, "", 0, 1, row: 1).area })

  _ = again(edit ad, 1, 200, 250)
  review = Review(ad, Office { words_a_minute: 300, notice_ms: 0 })
  expect [107, 108, 114, 115, 200].map(frame => showing_read(review, frame))
    == [0, 1, 1, none, none]
  expect [0, 1].map(at => progress_of(review, at, 108).current_word()) == [none, 1]
  expect progress_of(review, 2, 200).read == 3
}

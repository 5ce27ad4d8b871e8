import ./examples { reviewed }

test "the note says which text needs more time, and which condition misses its claim" {
  review = reviewed(:broadband)
  expect draft("Zoomfibre", review, remedies.suggest(review)).lines() == [
    "Review of on-screen text: Zoomfibre",
    "",
    "Too much to read. 1 overloaded stretch and 1 missed condition.",
    "",
    "1. Overload, 4.40 s to 12.00 s: 190 frames available, 248 needed. Claim 2, Small print 1, "
      + "Price 1 and Small print 2 compete for frames 110–299. Each would pass alone.",
    "Small print 2 (“24-month contract. £35 set-up fee. Price…”) needs 58 more frames (2.32 s). "
      + "The reader finishes 1 of 11 words.",
    "Suggested: Hold Small print 2 until frame 357.",
    "",
    "2. Small print 3 (“New customers only. While stocks last.”) qualifies Claim 3 (“Free speaker "
      + "when you join”), but can't be read in 40 of that line's 130 frames (frames 460–499). "
      + "It's covered by Picture 2 for 40 frames.",
    "Suggested: Bring Small print 3 to the front.",
    "",
    "Rules applied: one text at a time, at 240 words a minute, with 400 ms to find each. Text "
      + "counts while it's uncovered and at least 44 px high, or 30 px for small print, in a "
      + "1080 px picture. Frames are numbered from 0, at 25 a second.",
  ]
}

test "a note on an advertisement that passes has no points" {
  lines = draft(" ", reviewed(:bakery), Remedies {}).lines()
  expect lines.size == 5 and lines[0].ends_with("untitled advertisement")
  expect lines[2].starts_with("One reader can read it all.")
}

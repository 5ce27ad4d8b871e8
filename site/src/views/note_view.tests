import test_tabs { becomes_true, css, open_tab }
import ../helpers { accept, enter, figures, open_offer, open_review, pick }
import ../rules/remedies
import ../rules/review { tangled }

test "the note that's shown is the one that's copied and downloaded" with test_tabs {
  tab = open_tab("/")
  accept(tab, "Bring Small print 3 to the front")
  tab.click("Draft note")
  expect tab.has_text(css(".note"), "190 frames available, 248 needed")
  expect becomes_true(10s, () => tab.has_text(css(".note"), "Suggested: Hold Small print 2"))
  tab.click("Copy the note")
  tab.click("Download")

  copied = tab.copied() else panic("nothing was copied")
  expect copied.contains("needs 58 more frames") and not copied.contains("Small print 3")
  expect tab.downloads().map(file => (file.name, file.text()))
    == [("Zoomfibre spring offer.txt", copied)]
}

test "the note that's copied is the whole draft for what's on the desk" with test_tabs {
  review = tangled()
  tab = open_review(review)
  tab.click("Draft note")
  expect becomes_true(10s, () => tab.has_text(css(".note"), "Suggested: "))
  tab.click("Copy the note")
  expect tab.copied() == note.draft("Test", review, remedies.suggest(review))
}

test "letters that are a pixel too small aren't called too much to read" with test_tabs {
  tab = open_offer()
  pick(tab, "Small print 1")
  enter(tab, "Font size (px)", "29")
  expect figures(tab) == ["0 frames", "60 frames"]
  tab.click("Draft note")
  expect tab.has_text(css(".note"), "Some text is never legible. 1 overloaded stretch and 1 missed")
  expect tab.texts(css(".verdict h2")) == ["Some text is never legible"]

  pick(tab, "Price 1")
  enter(tab, "Last frame", "119")
  tab.click("Findings")
  expect figures(tab) == ["20 frames", "35 frames", "0 frames", "60 frames"]
  expect tab.texts(css(".verdict h2")) == ["Too much to read"]
}

import test_tabs { css, open_tab }

test "the note that's shown is the one that's copied and downloaded" with test_tabs {
  tab = open_tab("/")
  tab.click("Bring Small print 3 to the front")
  tab.click("Draft note")
  expect tab.has_text(css(".note"), "190 frames available, 248 needed")
  tab.click("Copy the note")
  tab.click("Download")

  copied = tab.copied() else panic("nothing was copied")
  expect copied.contains("needs 58 more frames") and not copied.contains("Small print 3")
  expect tab.downloads().map(file => (file.name, file.text()))
    == [("Zoomfibre spring offer.txt", copied)]
}

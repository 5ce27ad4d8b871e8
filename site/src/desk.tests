import test_tabs
import ./helpers { enter, open_rules }

with test_tabs

test "a burst of typing is one step to undo and redo" {
  tab = open_rules()
  enter(tab, "Words a minute", "180")
  for name in ["S", "Se", "Second"] { tab.type("Advertisement's name", name) }
  tab.click("Undo")
  expect tab.value("Advertisement's name") == "Zoomfibre spring offer"
  expect tab.value("Words a minute") == "180"
  tab.click("Redo")
  expect tab.value("Advertisement's name") == "Second" and tab.is_disabled("Redo")
}

test "two tabs keep each other's changes, and neither can undo the other's" {
  (first, second) = (open_rules(), open_rules())
  enter(first, "Words a minute", "180")
  enter(second, "Small print (px)", "35")
  for tab in [first, second] {
    expect (tab.value("Words a minute"), tab.value("Small print (px)")) == ("180", "35")
  }

  expect first.is_disabled("Undo") and second.is_enabled("Undo")
}

import json
import test_tabs { BrowserTab, becomes_true, css, open_tab }
import ../helpers { enter, figures, open_file, open_offer, open_rules, passes, set }
import ../rules/examples { contract_offer }

with test_tabs

test "the office's speed and finding time set the frames that are needed" {
  tab = open_rules()
  enter(tab, "Words a minute", "300")
  expect figures(tab) == ["190 frames", "205 frames"]  // 33 words at 5, and 4 texts at 10.
  expect tab.has_text(css(".inspector"), "ten words need 60 frames.")
  enter(tab, "Time to find (ms)", "0")
  expect figures(tab) == []
  expect tab.is_visible("Readable, but a condition is adrift")
}

test "each size rule applies to its own kind of text" {
  tab = open_rules()
  enter(tab, "Claims, prices (px)", "105")
  expect tab.is_visible("Claim 2 is never legible.")
  tab.click("Undo")
  enter(tab, "Small print (px)", "41")
  expect figures(tab) == ["0 frames", "92 frames", "0 frames", "79 frames", "0 frames", "48 frames"]
  expect tab.count(css(".miss")) == 3
}

const measure_field = "Least sizes measure"

fn measure_by(tab: BrowserTab, label: Str) {
  tab.click("Rules")
  tab.type(measure_field, label)
}

test "capitals of 30 px take a font size of 43" {
  tab = open_offer()
  measure_by(tab, "Capitals")
  expect tab.has_text(
    css(".inspector"),
    "The height of a capital is taken as 70% of the font size.",
  )
  set(tab, "Small print 1", "Font size (px)", "43")
  expect passes(tab)

  set(tab, "Small print 1", "Font size (px)", "42")
  expect tab.is_visible("Some text is never legible") and figures(tab) == ["0 frames", "60 frames"]
  expect tab.has_text(
    css(".miss"),
    "(frames 100–399). It's smaller than 30 px (height of a capital)",
  )
  advice = "Keep Small print 1 at a font size of 43 px or more"
  expect becomes_true(10s, () => tab.texts(css(".remedy")) == [advice, advice])
  tab.click(css(".overload .remedy"))
  expect passes(tab) and tab.value("Font size (px)") == "43"
}

test "a small x is half the font size, and the choice outlasts Open and a reload" {
  set_time_limit(120s)
  tab = open_offer()
  measure_by(tab, "Small x")
  set(tab, "Small print 1", "Font size (px)", "60")
  set(tab, "Price 1", "Font size (px)", "88")
  expect passes(tab)

  set(tab, "Price 1", "Font size (px)", "87")
  expect figures(tab) == ["0 frames", "35 frames"] and tab.count(css(".miss")) == 0
  expect becomes_true(10s, () => tab.is_visible("Keep Price 1 at a font size of 88 px or more"))
  tab.click("Draft note")
  expect tab.has_text(
    css(".note"),
    "the height of a small x, taken as 50% of the font size, is at least 44 px, or 30 px for small",
  )

  open_file(tab, json.encode(contract_offer()))
  tab.click("Rules")
  expect (tab.value("Advertisement's name"), tab.value(measure_field)) == ("Contract", "small_x")
  tab.reload()
  tab.click("Rules")
  expect tab.value(measure_field) == "small_x"
}

test "choosing a measure changes nothing else, and is one step to undo" {
  tab = open_offer()
  set(tab, "Small print 1", "Font size (px)", "60")
  enter(tab, "Font size at the end", "30")
  expect passes(tab)

  before = tab.stored(:unsent, "work") else ""
  measure_by(tab, "Capitals")
  expect tab.stored(:unsent, "work") == before.replace("font_size", "capitals")
  expect tab.is_visible("Readable, but a condition is adrift") and figures(tab) == []
  expect tab.has_text(css(".miss"), "(frames 270–399)")
  tab.click("Undo")
  expect tab.value(measure_field) == "font_size" and passes(tab)
}

test "work that was saved with no measure is measured by its font size" {
  tab = open_tab("/")
  office =
    `{"words_a_minute":240,"notice_ms":400,"least_headline_size":44,"least_small_print_size":40}`
  tab.store(
    :unsent,
    "work",
    "\{\"submission\":{json.encode(contract_offer())},\"office\":{office}}",
  )
  tab.reload()
  tab.click("Rules")
  expect (tab.value(measure_field), tab.value("Small print (px)")) == ("font_size", "40")
  expect passes(tab)
}

test "a speed that makes no sense is turned down" {
  tab = open_rules()
  enter(tab, "Words a minute", each("0", "", "2.5", "99999"))
  expect figures(tab) == ["190 frames", "248 frames"]
  expect tab.is_disabled("Undo")
}

test "a speed that's out of range is answered with the range" {
  tab = open_rules()
  enter(tab, "Words a minute", "5000")
  expect tab.is_visible("Give a whole number of words a minute, from 30 to 1000.")
  expect tab.value("Words a minute") == "240"
}

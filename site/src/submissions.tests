import test_tabs { BrowserTab, TabStorageArea, css, open_tab }
import ./helpers {
  bring_back, enter, figures, open_file, open_offer, open_review, open_rules, passes, pick,
}
import ./rules/examples { Example, contract_offer, contract_terms }
import ./rules/office { Office }
import ./rules/review { tangled }
import ./saving { Work }

with test_tabs

test "a new advertisement is empty, and Undo brings the old one back" {
  tab = open_tab("/")
  tab.click("New")
  expect tab.is_visible("Nothing to read yet") and tab.is_visible("There's no text yet.")
  tab.click("Undo")
  expect figures(tab) == ["190 frames", "248 frames"]
}

test "an example is reviewed under the office's own rules" {
  tab = open_rules()
  enter(tab, "Words a minute", "60")
  tab.click("Examples")
  tab.click("Bakery: one that passes")
  expect figures(tab) == ["80 frames", "110 frames", "150 frames", "320 frames"]
}

test "a saved file opens as the same advertisement" {
  tab = open_tab("/")
  tab.click("Save")
  tab.click("New")
  open_file(tab, tab.downloads()[0].body)
  expect figures(tab) == ["190 frames", "248 frames"] and tab.count(css(".miss")) == 1
  expect tab.value("Advertisement's name") == "Zoomfibre spring offer"
}

test "the file that's saved has the whole advertisement, with its rate and its links" {
  review = tangled()
  tab = open_review(review)
  tab.click("Save")
  expect json.decode<Submission>(tab.downloads()[0].body)
    == opening.refitted(Submission { title: "Test", ad: review.ad })
}

test "opening a file leaves the office's rules as they are" {
  tab = open_rules()
  tab.click("Save")
  tab.click("New")
  enter(tab, "Words a minute", "300")
  open_file(tab, tab.downloads()[0].body)
  expect figures(tab) == ["190 frames", "205 frames"]
}

test "a damaged file is refused, and changes nothing" {
  tab = open_tab("/")
  tab.click("Save")
  (good, bad) = each(
    ("\{", ""),
    (`"seconds":20`, `"seconds":2`),
    (`"x":260`, `"x":1900`),
    (`"id":1,`, `"id":72057594037927936,`),
    (`"id":1,`, `"id":1,"showing_of":72057594037927936,`),
  )

  open_file(tab, tab.downloads()[0].text().replace(good, bad))
  expect tab.is_visible("cut.json isn't an advertisement that this page saved.")
  expect tab.is_disabled("Undo")
}

test "a file can't hide that small print is covered, by giving it too small a box" {
  tab = open_tab("/")
  tab.click("Save")
  tab.click("New")

  // The logo starts at x = 1130, so this box would be clear of it. Its words wouldn't.
  (real, shrunk) =
    (`"x":510,"y":700,"width":900,"height":58`, `"x":1100,"y":700,"width":1,"height":1`)
  saved = tab.downloads()[0].text()
  expect saved.contains(real)
  open_file(tab, saved.replace(real, shrunk))
  expect tab.has_text(css(".miss"), "It's covered by Picture 2 for 40 frames.")
}

// The offer as a file, in which the small print has other words but the same box.
fn offer_saying(terms: Str) -> Text {
  json.encode(contract_offer()).replace(json.encode(Text(contract_terms)), json.encode(Text(terms)))
}

fn height_of_terms(tab: BrowserTab) -> Text {
  pick(tab, "Small print 1")
  tab.value("Height")
}

test "line breaks set a text's height when it's typed, saved, opened and loaded" {
  set_time_limit(120s)
  tab = open_offer()
  pick(tab, "Small print 1")
  tab.type("Wording", "\n24-month contract.\n\n£35 set-up fee.\n\nNew customers only.\n")
  expect tab.value("Height") == "158"

  tab.click("Save")
  flat =
    offer_saying("\r\n24-month contract.\r\n\r\n£35 set-up fee.\r\n\r\nNew customers only.\r\n")
  for file in [tab.downloads()[0].text(), flat] {
    tab.click("New")
    open_file(tab, file)
    expect height_of_terms(tab) == "158"
  }

  tab.store(:unsent, "work", `{"office":{},"submission":` + flat + "}")
  tab.reload()
  expect height_of_terms(tab) == "158"
}

test "a file with a text that won't fit is refused, by that text's name" {
  tab = open_tab("/")
  huge = json.encode(Example.broadband.submission()).replace(`"size":40`, `"size":400`)
  open_file(tab, each(offer_saying("Terms\n".repeat(22)), huge))
  expect tab.is_visible("cut.json can't be opened, because Small print 1 won't fit in the picture.")
  expect tab.is_disabled("Undo")
}

const fit_query = "Small print 1 won't fit in the picture, so some of it may be cut off or covered."

fn open_with_too_many_lines() -> BrowserTab {
  tab = open_tab("/")
  tab.store(
    :unsent,
    "work",
    `{"office":{},"submission":` + offer_saying("Terms\n".repeat(22)) + "}",
  )
  tab.reload()
  tab
}

test "saved work with a text that won't fit is queried, until the text is cut" {
  tab = open_with_too_many_lines()
  expect tab.texts(css(".query")) == [fit_query] and height_of_terms(tab) == "58"
  expect passes(tab)
  tab.click("Draft note")
  expect tab.has_text(css(".note"), "Query: {fit_query}")

  tab.type("Wording", "Terms\nTerms\nTerms")
  expect tab.value("Height") == "158" and not tab.has_text(css(".note"), "Query")
  tab.click("Findings")
  expect tab.count(css(".query")) == 0
}

test "saved small print with no line breaks covers the price that it's drawn over" {
  tab = open_tab("/")
  offer = offer_saying("Terms ".repeat(400)).replace(`"end":400`, `"end":300`)
  tab.store(:unsent, "work", `{"office":{},"submission":` + offer + "}")
  tab.reload()
  expect figures(tab) == ["0 frames", "35 frames", "200 frames", "2,510 frames"]
  expect tab.texts(css(".query")) == [fit_query] and height_of_terms(tab) == "58"
}

test "a text that won't fit can be cut a key at a time, but can't be made longer" {
  tab = open_with_too_many_lines()
  pick(tab, "Small print 1")
  tab.press_in("Wording", "ctrl+end")
  tab.press("x")
  expect tab.value("Wording") == "Terms\n".repeat(22)
  for _ in 0..5 { tab.press("backspace") }
  expect tab.value("Wording") == "Terms\n".repeat(21) + "T"
  expect tab.value("Height") == "58" and tab.texts(css(".query")) == [fit_query]
  tab.press("backspace")
  expect tab.value("Height") == "1058" and not tab.is_visible(fit_query)
}

test "an advertisement isn't lost by a look at an example and a reload" {
  tab = open_tab("/")
  tab.type("Advertisement's name", "Second cut")
  tab.click("Examples")
  tab.click("Bakery: one that passes")
  tab.reload()
  bring_back(tab, "Second cut (9 boxes)")
  expect tab.value("Advertisement's name") == "Second cut"
}

test "the recent advertisements fit a phone, and can be cleared" {
  tab = open_tab("/")
  tab.resize(360, 800)
  tab.type("Advertisement's name", "Under embargo")
  tab.click("New")
  expect not tab.overflows_horizontally(css("html"))
  tab.click("Recent")
  tab.click("Clear this list")
  expect not tab.is_visible("Recent")
  expect not (tab.stored(:unsent, "work") else "embargo").contains("embargo")
}

fn embargoed_work() -> Text {
  json.encode(Work {
    submission: Submission { ..contract_offer(), title: "Under embargo" },
    office: Office {},
  })
}

fn replace_and_clear(tab: BrowserTab) {
  tab.click("New")
  tab.click("Recent")
  tab.click("Clear this list")
}

test "clearing the list removes the copy that an earlier version saved" {
  tab = open_tab("/")
  tab.store(:local, "work", embargoed_work())
  tab.reload()
  expect tab.value("Advertisement's name") == "Under embargo"
  replace_and_clear(tab)
  expect tab.stored(:local, "work") is none
  tab.reload()
  expect tab.is_visible("Nothing to read yet")
}

fn keys_with(tab: BrowserTab, word: Str) -> List<Text> {
  TabStorageArea.all.flat_map(area => {
    tab.stored_keys(area)
      .filter(key => (tab.stored(area, key) else "").contains(word))
      .map(key => "{area.name} {key}")
  })
}

// Storage sets a text aside before saving over it, if it's damaged or has a field that's unknown.
test "clearing the list leaves no copy of that work, however another version saved it" {
  set_time_limit(120s)
  tab = open_tab("/")
  work = embargoed_work()
  for area in [TabStorageArea.local, :unsent] {
    for text in [work, work.replace(`"office":{`, `"office":{"lux":1,`), work + "damage"] {
      tab.store(:unsent, "work", none)
      for key in ["work", "work.replaced", "work.unread"] { tab.store(:local, key, text) }
      tab.store(area, "work", text)
      tab.reload()
      tab.type("Advertisement's name", "Under embargo 2")
      expect not keys_with(tab, "embargo").is_empty()
      replace_and_clear(tab)
      expect keys_with(tab, "embargo") == []
    }
  }
}

test "clearing the list keeps an earlier version's copy if nothing newer could be saved" {
  tab = open_tab("/")
  tab.store(:local, "work", embargoed_work())
  tab.reload()
  tab.set_storage_full(true)
  replace_and_clear(tab)
  tab.reload()
  expect tab.value("Advertisement's name") == "Under embargo"
}

type Replacement = blank | example | file | recent

// Each advertisement gets a name and a price of its own, and is then replaced.
test "whatever replaces an advertisement, it can be had again after a reload" {
  set_time_limit(120s)
  tab = open_tab("/")
  tab.click("Save")
  var saved = List<Text>()
  for number, way in Replacement.all {
    tab.type("Advertisement's name", "Cut {number}")
    tab.click("Add price")
    tab.type("Wording", "£{number}")
    tab.click("Save")
    saved.push(tab.downloads()[number + 1].text())
    match way {
      :blank => tab.click("New")
      :example => {
        tab.click("Examples")
        tab.click("Bakery: one that passes")
      }
      :file => open_file(tab, tab.downloads()[0].body)
      :recent => bring_back(tab, "Cut 1 (1 box)")
    }
  }

  tab.reload()
  for number, file in saved {
    boxes = json.decode<Submission>(file).ad.boxes.size
    bring_back(tab, "Cut {number} ({boxes.with_noun("box", "boxes")})")
    tab.click("Save")
    expect tab.downloads().last()?.text() == file
  }
}

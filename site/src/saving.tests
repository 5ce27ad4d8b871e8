import test_tabs { TabStorageArea, css, open_blank_tab, open_tab }
import ./helpers { enter, open_offer, open_rules, passes, rows }

with test_tabs

test "work is still there after a reload" {
  tab = open_rules()
  tab.type("Advertisement's name", "Second cut")
  enter(tab, "Words a minute", "180")
  tab.reload()
  tab.click("Rules")
  expect (tab.value("Advertisement's name"), tab.value("Words a minute")) == ("Second cut", "180")
}

test "saved work that's damaged gives way to an example, with a warning" {
  tab = open_tab("/")
  tab.store(each(TabStorageArea.unsent, :local), "work", `{"submission":7}`)
  tab.reload()
  expect tab.is_visible("Your saved work couldn't be read, so this is an example.")
  expect tab.is_visible("Too much to read")
}

test "an earlier version's copy that's damaged doesn't matter once there's newer work" {
  tab = open_offer(price: (100, 599), terms: (100, 599))
  tab.store(:local, "work", `{"submission":7}`)
  tab.reload()
  expect rows(tab) == "Price 1, Small print 1" and passes(tab)
  expect tab.count(css(".toast")) == 0
}

// A browser that's killed can lose a minute of saves in any area but :unsent.
test "work is saved where it outlasts a crash" {
  tab = open_tab("/")
  tab.type("Advertisement's name", "Second cut")
  expect tab.stored_keys(:local) == []
  expect json.decode<Work>(tab.stored(:unsent, "work") else "").submission.title == "Second cut"
}

test "work that an earlier version of the page saved is carried on" {
  tab = open_blank_tab()
  work = Work { submission: Example.bakery.submission(), office: Office { words_a_minute: 180 } }
  tab.store(:local, "work", json.encode(work))
  tab.visit("/")
  tab.type("Advertisement's name", "Second cut")
  tab.reload()
  tab.click("Rules")
  expect (tab.value("Advertisement's name"), tab.value("Words a minute")) == ("Second cut", "180")
  expect tab.is_visible("Picture 1") and not tab.is_visible("Picture 2")
}

// The logo starts at x = 1130, so this box would be clear of it. Its words wouldn't.
test "saved work can't hide that small print is covered, by having too small a box for it" {
  tab = open_tab("/")
  (real, shrunk) =
    (`"x":510,"y":700,"width":900,"height":58`, `"x":1100,"y":700,"width":1,"height":1`)
  work = json.encode(first_work())
  expect work.contains(real)
  tab.store(each(TabStorageArea.unsent, :local), "work", work.replace(real, shrunk))
  tab.reload()
  expect tab.texts(css(".miss h3")) == ["A condition misses Claim 3"]
}

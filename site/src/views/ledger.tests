import test_tabs { css, open_tab, role }
import ../helpers { enter, open_review }
import ../rules/review { tangled }

test "the table has each text's frames, alone and with the others" with test_tabs {
  tab = open_tab("/")
  for (place, cells) in [
    (3, "5 5 4 13 11 5 6"),
    (4, "42 42 35 92 79 42 48"),
    (5, "100 140 150 140 150 130 90"),
  ] {
    expect tab.texts(css(".ledger tbody td:nth-child({place})")).join(" ") == cells
  }

  expect tab.count(css(".ledger td:nth-child(6) .success")) == 7
  expect tab.texts(css(".ledger tr:has(.danger) td:is(:first-child, :last-child)"))
    == ["Small print 2", "58 frames short"]
}

test "a text that's too brief even alone is short in both columns" with test_tabs {
  tab = open_tab("/")
  tab.click(role(:button, "Small print 2"))
  enter(tab, "First frame", "250")

  // It has 50 frames for the 79 that it needs, and the price takes 29 of those.
  expect tab.texts(css(".ledger .danger")) == ["29 frames short", "58 frames short"]
}

test "the table follows the office's rules and the frame rate" with test_tabs {
  tab = open_review(tangled())
  for (place, cells) in [
    (1, "Claim 1, Small print 1, Price 1, Claim 2, Small print 2"),
    (4, "39, 57, 30, 30, 21"),
    (5, "65, 65, 36, 15, 0"),
    (6, "Read in full, Read in full, Read in full, 15 frames short, 21 frames short"),
    (7, "Read in full, 31 frames short, 9 frames short, 15 frames short, 21 frames short"),
  ] {
    expect tab.texts(css(".ledger tbody td:nth-child({place})")).join(", ") == cells
  }
}

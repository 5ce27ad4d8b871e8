import test_tabs { css, open_tab }

test "the table has each text's frames, alone and with the others" with test_tabs {
  tab = open_tab("/")
  for (place, cells) in [
    (3, "5 5 4 13 11 5 6"),
    (4, "42 42 35 92 79 42 48"),
    (5, "100 140 150 140 150 130 90"),
  ] {
    expect tab.texts(css(".ledger tbody td:nth-child({place})")).join(" ") == cells
  }

  expect tab.count(css(".ledger td:nth-child(6) .success")) == 7
  expect tab.texts(css(".ledger tr:has(.danger) td:is(:first-child, :last-child)"))
    == ["Small print 2", "58 frames short"]
}

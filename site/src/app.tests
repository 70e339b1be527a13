import test_tabs { css, open_tab }

test "the frontispiece is drawn, with both builders' stone in an interrupted part" with test_tabs {
  tab = open_tab("/")
  expect tab.count(css(".part")) == 30
  expect tab.count(css(".part > .by-thibaut.as-stout_wall ~ .stump > .by-odo")) == 1
}

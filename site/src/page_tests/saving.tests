// The saved book: reloading, starting again, sharing it between tabs, and opening one that the
// first edition saved.
import test_tabs { BrowserTab, css, open_tab, role }
import ../rules/game { Move }
import ../testing/reader {
  figures, open_after, open_book, open_old_book, pick_site, storage_key, walk_to_the_way_out,
  year_on,
}
import ../testing/scenes { all_roofed, odos_life_and_letter }

with test_tabs

test "a new book starts with Odo in an empty meadow, and is still there after a reload" {
  tab = open_tab("/")
  tab.click("Begin in 1180")
  tab.reload()
  expect tab.texts(css("h2")) == ["Odo of Caen"]
  expect tab.texts(css(".inheritance")) == ["A wet meadow, and 70 marks in the purse."]
  expect tab.count(css(".part")) == 0
}

test "a saved book that can't be read gives the title page" {
  tab = open_tab("/")
  tab.store(:local, storage_key, `{"book":{"seed":-1}}`)
  tab.reload()
  expect tab.is_visible("Begin in 1180")
}

test "the game goes on when the browser can't save it" {
  tab = open_after([:take_office, :refuse])
  tab.set_storage_full(true)
  tab.click("Rubble footing")
  tab.click("Stout wall")
  expect tab.count(css(".part")) == 2
}

test "a new book replaces the old one only after asking" {
  tab = open_after(odos_life_and_letter)
  tab.click("Title page")
  tab.click("Start a new book")
  tab.click("Keep this one")
  tab.click("Back to your place")
  expect tab.texts(css("h2")) == ["Aveline de Sens"]

  tab.click("Title page")
  tab.click("Start a new book")
  tab.click(role(:button, "Start again"))
  expect tab.texts(css("h2")) == ["Odo of Caen"] and tab.count(css(".part")) == 0
}

test "two tabs share one book, even when one starts again under the other" {
  first = open_after(odos_life_and_letter + [:take_office])
  second = open_tab("/")
  first.click("Refuse")
  second.click("Tour the relics")
  expect figures(first) == ["41 years left", "6 marks", "3 a year", "6"]

  first.click("I. Odo of Caen")
  second.click("Title page")
  second.click("Start a new book")
  second.click(role(:button, "Start again"))
  expect first.is_visible("Take up the compasses")
}

// With every site roofed, Joan toured once for her last 12 years. Lucia has just taken office.
fn open_at_lucia(moves: List<Move> = []) -> BrowserTab {
  handover: List<Move> = [:collect, :seal(:spare(:north_tower), ""), :take_office]
  open_old_book(6, all_roofed().moves + handover + moves)
}

test "a tour of the relics takes 4 years, though every site is roofed" {
  tab = open_book(all_roofed())
  expect figures(tab)[..2] == ["12 years left", "141 marks"]
  tab.click("Tour the relics")
  expect figures(tab)[0] == "8 years left"
}

test "an old book opens where it was left, and plays on by the new rules, even after a reload" {
  tab = open_at_lucia()
  expect year_on(tab) == 1437 and not tab.is_visible("Promise")
  expect figures(tab) == ["43 years left", "381 marks", "11 a year", "41"]

  tab.click("Tour the relics")
  tab.reload()
  expect figures(tab) == ["39 years left", "469 marks", "11 a year", "41"]

  tab.click("VI. Joan Wynford")
  expect tab.texts(css(".chronicle time")).reversed()[..2] == ["1437", "1425"]
  expect tab.texts(css(".chronicle span")).last()
    == "The relics go on tour, and bring home 240 marks."
}

test "in an old book, the roofs can be built over, and the next patron asks for a better one" {
  tab = open_at_lucia()
  pick_site(tab, :porch)
  expect tab.is_enabled("Dome")
  for _ in 0..6 { tab.click("Tour the relics") }
  tab.reload()
  expect year_on(tab) == 1461
  expect tab.is_visible("The King’s Constable calls")
  expect tab.texts(css(".speech"))[0].ends_with("Give the porch a dome.”")
}

test "an old move that's taken back is made again by the new rules" {
  tab = open_at_lucia(moves: [:collect])
  expect figures(tab)[0] == "0 years left"
  tab.click("Take back")
  tab.click("Tour the relics")
  tab.reload()
  expect figures(tab)[0] == "39 years left"
}

test "an old book that was finished opens at the tour, as it was" {
  tab = open_at_lucia(moves: [:collect, :seal(:spare(:north_tower), "")])
  expect tab.count(css(".gargoyle")) == 12
  walk_to_the_way_out(tab)
  expect tab.has_text(css(".verdict"), "for a wonder of 43")
  expect tab.texts(css(".remark"))[0].starts_with("The works closed with 1,357 marks in hand")
}

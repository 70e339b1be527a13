// Turning back to an earlier spread, and taking back a move.
import test_tabs { css }
import ../rules/book { Book }
import ../rules/game { Move }
import ../testing/reader { figures, open_after, open_way_out }
import ../testing/scenes { odos_life_and_letter }
import ../testing/scripts { convert, resume, tours }

with test_tabs

test "turning back shows a life's chronicle, and the building as that life left it" {
  tab = open_after(odos_life_and_letter + [:take_office, :refuse, convert(:nave, :orchard)])
  expect tab.is_disabled("III. Thibaut Verrier") and tab.is_disabled("Tour")

  tab.click("I. Odo of Caen")
  expect tab.texts(css(".chronicle time")) == ["1180", "1196", "1206", "1206", "1216", "1222"]
  expect tab.texts(css(".chronicle span"))[1] == "The bedrock footing for the nave is finished."
  expect tab.texts(css(".letter p")) == ["Pay off the debt.", "P.S. Sorry."]
  expect tab.count(css(".scaffolding")) == 1 and tab.count(css(".part .as-orchard")) == 0

  tab.click("Back to your place")
  expect tab.texts(css("h2")) == ["Aveline de Sens"] and tab.count(css(".part .as-orchard")) == 1
}

test "a later chronicle has only that builder's years, and that builder's letter" {
  // Aveline finishes the dome, and then tours the relics.
  avelines_life = [Move.take_office, resume(:nave)] + tours(9)
  tab = open_after(odos_life_and_letter + avelines_life + [:seal(:spare(:north_tower), "")])
  expect tab.texts(css(".inheritance"))[0].starts_with("A tidy site, and ")

  tab.click("Break the seal")
  tab.click("Take up the compasses")
  tab.click("II. Aveline de Sens")
  years = tab.texts(css(".chronicle time"))
  expect years[..3] == ["1222", "1222", "1231"] and years.last() == "1267"
  expect tab.texts(css(".letter p")) == ["Leave the north tower alone."]
  expect tab.has_text(css(".letter figcaption"), "Aveline de Sens, 1267")
}

test "turning back doesn't open a sealed letter" {
  tab = open_after(odos_life_and_letter)
  tab.click("I. Odo of Caen")
  expect tab.count(css(".chronicle")) == 1 and tab.count(css(".letter")) == 0
}

test "after turning back from the tour, the reader's place is its first stop" {
  tab = open_way_out(Book { seed: 1 })
  expect tab.texts(css(".kicker")) == ["The tour, stop 10 of 10"]
  tab.click("III. Thibaut Verrier")
  expect tab.texts(css(".news")) == ["The cathedral as Thibaut left it"]
  tab.click("Back to your place")
  expect tab.texts(css(".kicker")) == ["The tour, stop 1 of 10"]
}

test "a move can be taken back, but not past the start of a life" {
  tab = open_after(odos_life_and_letter + [:take_office, :refuse])
  tab.click("Rubble footing")
  tab.click("Take back")
  expect figures(tab) == ["45 years left", "30 marks", "3 a year", "6"]
  tab.click("Take back")
  expect tab.is_visible("Promise") and tab.is_disabled("Take back")
}

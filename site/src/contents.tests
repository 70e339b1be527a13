import test_tabs { css, open_tab, role }
import ./rules/game { Move }
import ./testing/reader { figures, open_after, pick_site }
import ./testing/scenes { odos_life }
import ./testing/scripts { convert, resume, tours }

with test_tabs

const sealed: List<Move> = odos_life + [:seal(:repay, "Sorry.")]
const postscript_field = "A postscript in your own words, if you like"

test "turning back shows a life's chronicle, and the building as that life left it" {
  tab = open_after(sealed + [:take_office, :refuse, convert(:nave, :orchard)])
  expect tab.is_disabled("III. Thibaut Verrier") and tab.is_disabled("Tour")

  tab.click("I. Odo of Caen")
  expect tab.texts(css(".chronicle time")) == ["1180", "1196", "1206", "1206", "1216", "1222"]
  expect tab.texts(css(".chronicle span"))[1] == "The bedrock footing for the nave is finished."
  expect tab.texts(css(".letter p")) == ["Pay off the debt.", "P.S. Sorry."]
  expect tab.count(css(".scaffolding")) == 1 and tab.count(css(".part .as-orchard")) == 0

  tab.click("Back to your place")
  expect tab.texts(css("h2")) == ["Aveline de Sens"] and tab.count(css(".part .as-orchard")) == 1
}

test "a later chronicle has only that builder's years, and that builder's letter" {
  // Aveline finishes the dome, and then tours the relics.
  avelines_life = [Move.take_office, resume(:nave)] + tours(9)
  tab = open_after(sealed + avelines_life + [:seal(:spare(:north_tower), "")])
  expect tab.texts(css(".inheritance"))[0].starts_with("A tidy site, and ")

  tab.click("Break the seal")
  tab.click("Take up the compasses")
  tab.click("II. Aveline de Sens")
  years = tab.texts(css(".chronicle time"))
  expect years[..3] == ["1222", "1222", "1231"] and years.last() == "1267"
  expect tab.texts(css(".letter p")) == ["Leave the north tower alone."]
  expect tab.has_text(css(".letter figcaption"), "Aveline de Sens, 1267")
}

test "turning back doesn't open a sealed letter" {
  tab = open_after(sealed)
  tab.click("I. Odo of Caen")
  expect tab.count(css(".chronicle")) == 1 and tab.count(css(".letter")) == 0
}

test "a letter that's half written is still there after turning back to look at something" {
  tab = open_after(odos_life)
  tab.click("Pay off the debt.")
  tab.type(postscript_field, "Mind the eels.")
  tab.click("Title page")
  tab.click("Back to your place")
  expect tab.value(postscript_field) == "Mind the eels." and tab.is_checked("Pay off the debt.")
}

// Each way of leaving a letter on the table, and coming back to it.
type Interruption = turn_back | reload | new_tab | take_back | nearly_start_again

test "whatever interrupts a letter, the successor reads what was written" {
  set_time_limit(120s)
  var tab = open_after(odos_life)
  tab.click("Pay off the debt.")
  tab.type(postscript_field, "Mind the eels.")
  for interruption in [each(Interruption.all), each(Interruption.all)] {
    match interruption {
      :turn_back => {
        tab.click("Title page")
        tab.click("Back to your place")
      }
      :reload => tab.reload()
      :new_tab => {
        tab.close()
        tab = open_tab("/")
      }
      :take_back => {
        tab.click("Take back")
        pick_site(tab, :nave)
        tab.click("Dome")
      }
      :nearly_start_again => {
        for label in ["Title page", "Start a new book", "Keep this one", "Back to your place"] {
          tab.click(label)
        }
      }
    }

    expect tab.value(postscript_field) == "Mind the eels." and tab.is_checked("Pay off the debt.")
  }

  tab.click("Seal it, and turn the page")
  tab.click("Break the seal")
  expect tab.texts(css(".letter p")) == ["Pay off the debt.", "P.S. Mind the eels."]
}

test "a drafted instruction that no longer suits the building can't be sealed" {
  tab = open_after(odos_life)
  tab.click("Finish my dome on the nave.")
  tab.type(postscript_field, "Mind the eels.")
  tab.click("Take back")
  tab.click("Rubble footing")
  expect tab.value(postscript_field) == "Mind the eels."
  expect tab.count(css("input:checked")) == 0 and tab.is_disabled("Seal it, and turn the page")
}

test "the next builder's letter starts blank" {
  tab = open_after(odos_life)
  tab.click("Leave the nave alone.")
  tab.type(postscript_field, "Mind the eels.")
  for label in ["Seal it, and turn the page", "Break the seal", "Take up the compasses"] {
    tab.click(label)
  }

  while not tab.is_visible(postscript_field) {
    tab.click(if tab.is_visible("Refuse") { "Refuse" } else { "Tour the relics" })
  }

  expect tab.value(postscript_field) == "" and not tab.is_checked("Leave the nave alone.")
}

test "a double click on the way back to a draft doesn't seal it" {
  tab = open_after(odos_life)
  tab.click("Pay off the debt.")
  seal = tab.bounding_box("Seal it, and turn the page")
  tab.click("Title page")
  expect (tab.bounding_box("Back to your place").y - seal.y).abs() < seal.height / 2.0
  tab.double_click("Back to your place")
  expect tab.texts(css("h2")) == ["Odo of Caen"]
}

test "a letter can be written in two tabs, or when the browser can't save it" {
  (first, second) = (open_after(odos_life), open_tab("/"))
  first.click("Pay off the debt.")
  second.set_storage_full(each(false, true))
  second.type(postscript_field, "Mind the eels.")
  second.click("Seal it, and turn the page")
  second.click("Break the seal")
  expect second.texts(css(".letter p")) == ["Pay off the debt.", "P.S. Mind the eels."]
}

test "a move can be taken back, but not past the start of a life" {
  tab = open_after(sealed + [:take_office, :refuse])
  tab.click("Rubble footing")
  tab.click("Take back")
  expect figures(tab) == ["45 years left", "30 marks", "3 a year", "6"]
  tab.click("Take back")
  expect tab.is_visible("Promise") and tab.is_disabled("Take back")
}

test "a new book replaces the old one only after asking" {
  tab = open_after(sealed)
  tab.click("Title page")
  tab.click("Start a new book")
  tab.click("Keep this one")
  tab.click("Back to your place")
  expect tab.texts(css("h2")) == ["Aveline de Sens"]

  tab.click("Title page")
  tab.click("Start a new book")
  tab.click(role(:button, "Start again"))
  expect tab.texts(css("h2")) == ["Odo of Caen"] and tab.count(css(".part")) == 0
}

test "two tabs share one book, even when one starts again under the other" {
  first = open_after(sealed + [:take_office])
  second = open_tab("/")
  first.click("Refuse")
  second.click("Tour the relics")
  expect figures(first) == ["41 years left", "6 marks", "3 a year", "6"]

  first.click("I. Odo of Caen")
  second.click("Title page")
  second.click("Start a new book")
  second.click(role(:button, "Start again"))
  expect first.is_visible("Take up the compasses")
}

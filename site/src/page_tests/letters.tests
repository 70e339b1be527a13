// Writing a letter, the draft that's kept meanwhile, and what forfeits the legacy.
import test_tabs { css, open_tab }
import ../rules/spots { Spot }
import ../rules/wishes { Wish }
import ../testing/reader { build, figures, open_after, open_workshop, pick_site, terms, year_on }
import ../testing/scenes { odos_life }
import ../testing/scripts { idle_to_the_letter, lay, scripted, then }

with test_tabs

const postscript_field = "A postscript in your own words, if you like"

test "a letter that's half written is still there after turning back to look at something" {
  tab = open_after(odos_life)
  tab.click("Pay off the debt.")
  tab.type(postscript_field, "Mind the eels.")
  tab.click("Title page")
  tab.click("Back to your place")
  expect tab.value(postscript_field) == "Mind the eels." and tab.is_checked("Pay off the debt.")
}

// Each way of leaving a letter on the table, and coming back to it.
type Interruption = turn_back | reload | new_tab | take_back | nearly_start_again

test "whatever interrupts a letter, the successor reads what was written" {
  set_time_limit(120s)
  var tab = open_after(odos_life)
  tab.click("Pay off the debt.")
  tab.type(postscript_field, "Mind the eels.")
  for interruption in [each(Interruption.all), each(Interruption.all)] {
    match interruption {
      :turn_back => {
        tab.click("Title page")
        tab.click("Back to your place")
      }
      :reload => tab.reload()
      :new_tab => {
        tab.close()
        tab = open_tab("/")
      }
      :take_back => {
        tab.click("Take back")
        pick_site(tab, :nave)
        tab.click("Dome")
      }
      :nearly_start_again => {
        for label in ["Title page", "Start a new book", "Keep this one", "Back to your place"] {
          tab.click(label)
        }
      }
    }

    expect tab.value(postscript_field) == "Mind the eels." and tab.is_checked("Pay off the debt.")
  }

  tab.click("Seal it, and turn the page")
  tab.click("Break the seal")
  expect tab.texts(css(".letter p")) == ["Pay off the debt.", "P.S. Mind the eels."]
}

test "a drafted instruction that no longer suits the building can't be sealed" {
  tab = open_after(odos_life)
  tab.click("Finish my dome on the nave.")
  tab.type(postscript_field, "Mind the eels.")
  tab.click("Take back")
  tab.click("Rubble footing")
  expect tab.value(postscript_field) == "Mind the eels."
  expect tab.count(css("input:checked")) == 0 and tab.is_disabled("Seal it, and turn the page")
}

test "the next builder's letter starts blank" {
  tab = open_after(odos_life)
  tab.click("Leave the nave alone.")
  tab.type(postscript_field, "Mind the eels.")
  for label in ["Seal it, and turn the page", "Break the seal", "Take up the compasses"] {
    tab.click(label)
  }

  while not tab.is_visible(postscript_field) {
    tab.click(if tab.is_visible("Refuse") { "Refuse" } else { "Tour the relics" })
  }

  expect tab.value(postscript_field) == "" and not tab.is_checked("Leave the nave alone.")
}

test "a double click on the way back to a draft doesn't seal it" {
  tab = open_after(odos_life)
  tab.click("Pay off the debt.")
  seal = tab.bounding_box("Seal it, and turn the page")
  tab.click("Title page")
  expect (tab.bounding_box("Back to your place").y - seal.y).abs() < seal.height / 2.0
  tab.double_click("Back to your place")
  expect tab.texts(css("h2")) == ["Odo of Caen"]
}

test "a letter can be written in two tabs, or when the browser can't save it" {
  (first, second) = (open_after(odos_life), open_tab("/"))
  first.click("Pay off the debt.")
  second.set_storage_full(each(false, true))
  second.type(postscript_field, "Mind the eels.")
  second.click("Seal it, and turn the page")
  second.click("Break the seal")
  expect second.texts(css(".letter p")) == ["Pay off the debt.", "P.S. Mind the eels."]
}

test "a letter that's forfeit stays so, though buttresses later let it be carried out" {
  footing = scripted(1, [:take_office, lay(:nave, :rubble)])
  wish = Wish { spot: Spot { site: :nave, level: 1 }, want: :design(:stout_wall) }
  sealed = then(idle_to_the_letter(footing), [:seal(:work(wish), "")])
  tab = open_workshop(sealed, :nave)
  expect terms(tab, "Arcade", "omen") == ["Forfeits Odo’s legacy"]
  tab.click("Arcade")
  expect tab.texts(css(".news"))
    == ["1231. The arcade in the nave is finished. Odo’s letter goes unheeded."]

  build(tab, "Buttresses")
  expect terms(tab, "Stout wall", "omen").is_empty()
  build(tab, "Stout wall")
  expect year_on(tab) == 1254
  expect figures(tab)[1] == "226 marks" and figures(tab)[3] == "6"
}

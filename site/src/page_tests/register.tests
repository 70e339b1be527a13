// The register of works, on the last spread.
import test_tabs { css, role, wait }
import ../rules/book { Book }
import ../rules/designs { Site }
import ../testing/reader { open_book, register_rows, registered_as }
import ../testing/samples { eventful_book, sample_where }
import ../testing/scenes { with_dome_finished, with_dovecote }
import ../testing/scripts { idle_to_the_tour }
import ../testing/witness { witness_of }
import ../words/names

with test_tabs

test "the register lists each part with its builders, and sorts" {
  tab = open_book(with_dome_finished())
  tab.click("Register of works")
  expect register_rows(tab).map(row => row[0]) == ["1180", "1196", "1206", "1216"]
  tab.click(role(:button, "Finished by"))
  expect register_rows(tab)[0] == ["1216", "Dome", "Nave", "Odo of Caen", "1231", "Aveline de Sens"]

  tab.click("Close")
  expect tab.count(role(:dialog)) == 0
}

test "the register of a cathedral that was never begun says so" {
  tab = open_book(idle_to_the_tour(Book { seed: 1 }))
  tab.click("Register of works")
  expect tab.is_visible("Nothing was ever built.")
}

test "the register doesn't have Odo beginning Aveline's dovecote" {
  tab = open_book(with_dovecote())
  tab.click("Register of works")
  expect register_rows(tab).size == 3
  expect register_rows(tab)[2] == [
    "1208",
    "Dovecote, begun as a wall of glass",
    "Nave",
    "Odo of Caen",
    "1225",
    "Aveline de Sens",
  ]
}

test "every cell of a whole game's register shows what the witness saw" {
  book = eventful_book()
  seen = witness_of(book)
  var rows = List<List<Text>>()
  for site in Site.all {
    for work in seen.all_on(site) {
      ending: List<Text> = if work.finished is some(end) {
        ["{end.year}", end.builder.full_name]
      } else {
        ["Never", "Nobody"]
      }

      name = registered_as(work)
      rows.push(
        ["{work.begun.year}", name, names.capitalized(site.label), work.begun.builder.full_name]
          + ending
      )
    }
  }

  tab = open_book(book)
  tab.click("Register of works")
  expect tab.texts(css("thead button"))
    == ["Begun", "Part", "Site", "Begun by", "Finished", "Finished by"]
  expect register_rows(tab) == rows.sorted()
}

// A whole game that has the register's longest kinds of entry.
fn with_longest_entries() -> Book {
  sample_where((_, witness) => {
    entries = Site.all.flat_map(site => witness.all_on(site)).map(work => registered_as(work))
    entries.has("Wine cellar, begun as a bedrock footing")
      and entries.any(
        it => it.starts_with("Pear orchard, begun as a") and it.contains("taken down")
      )
  })
}

test "at any width, the register cuts no entry short and doesn't scroll sideways" {
  set_time_limit(120s)
  tab = open_book(with_longest_entries())
  tab.click("Register of works")
  for width in [1920, 1366, 1100, 1024, 960, 900, 830, 769, 768, 600, 390, 360, 320] {
    tab.resize(width, 768)
    expect tab.is_visible("Wine cellar, begun as a bedrock footing")
    expect not tab.overflows_horizontally(css(".register :is(td, th)"))
    expect not tab.overflows_horizontally(css(".register, .parts-table"))
  }
}

// The tests' browser draws no scroll bars, so the window is narrowed until the register has lost
// the room that its upright one would take.
test "the register of a full cathedral doesn't scroll sideways at 1366 by 768" {
  (scroll_bar, share_of_window) = (17.0, 0.94)
  tab = open_book(eventful_book())
  tab.resize(1366, 768)
  tab.click("Register of works")
  wait(1s)
  room = tab.bounding_box(css(".register")).width - scroll_bar
  tab.resize((room / share_of_window).to_int_clamped(0, 1366), 768)
  expect (tab.bounding_box(css(".register")).width - room).abs() < 1.0
  expect not tab.overflows_horizontally(css(".parts-table"))
}

import test_tabs { BrowserTab, css, role, wait }
import ./rules/book { Book }
import ./rules/builders { Builder }
import ./rules/estimates { Job }
import ./rules/letters { Instruction }
import ./rules/survey
import ./rules/wishes { Wish }
import ./testing/reader {
  make_move, open_book, open_stop, open_way_out, pick_site, register_rows, registered_as,
  walk_to_the_way_out, year_on,
}
import ./testing/samples { random_book, sample_where }
import ./testing/scenes { after_the_dome, after_the_wall_of_glass }
import ./testing/scripts {
  convert, idle_to_the_letter, idle_to_the_tour, idle_until_at_work, resume, then,
}
import ./testing/witness { witness_of }
import ./words/guide
import ./words/stories

with test_tabs

// Aveline finishes Odo's dome, and after that nobody builds anything.
fn with_dome_finished() -> Book {
  lucia = idle_until_at_work(after_the_dome(:repay, [resume(:nave)]), :lucia)
  then(idle_to_the_letter(lucia), [:seal(:spare(:north_tower), "Last word.")])
}

test "the guide credits each builder, and tells each part's story from the ground up" {
  tab = open_book(with_dome_finished())
  expect tab.texts(css(".legend small"))[..3]
    == ["Honey limestone; began 4", "White chalk; began 0, took over 1", "Pink sandstone; began 0"]

  for place in ["north tower", "south tower", "porch", "nave"] { tab.click("On to the {place}") }
  expect tab.texts(css(".account h3")) == ["Bedrock footing", "Arcade", "Arcade", "Dome"]
  expect tab.texts(css(".plaque")) == [
    "Begun by Odo of Caen in 1180, and finished in 1196.",
    "Begun by Odo of Caen in 1196, and finished in 1206.",
    "Begun by Odo of Caen in 1206, and finished in 1216.",
    "Begun by Odo of Caen in 1216, and finished by Aveline de Sens in 1231.",
  ]

  expect tab.texts(css(".account p"))[3]
    .starts_with("See where honey limestone turns into white chalk?")
  tab.click("Back")
  expect tab.texts(css("h2")) == ["The porch"] and tab.count(css(".account")) == 0
}

test "the guide copes with a cathedral that was never begun" {
  tab = open_book(idle_to_the_tour(Book { seed: 0 }))
  expect tab.has_text(css(".opening"), "never laid a stone")
  tab.click("On to the north tower")
  expect tab.texts(css(".remark"))[1]
    == "Odo’s sealed letter said, “Leave the north tower alone.” Aveline didn’t lay a finger on it."
}

test "clicking a part asks the guide about it" {
  tab = open_book(with_dome_finished())
  tab.click(css("[data-site=nave] .part:has(.as-bedrock)"))
  expect tab.texts(css("h2")) == ["The nave"]
  expect tab.texts(css(".account.lit h3")) == ["Bedrock footing"]
  expect tab.count(css(".part.lit .as-bedrock")) == 1 and tab.count(css(".part.lit")) == 1
}

test "the guide points at a part for a reader who has only a keyboard" {
  tab = open_book(with_dome_finished())
  for site in Site.all[..4] { tab.press_in("On to the {site.label}", "enter") }
  tab.press_in(role(:region, "What the guide says"), "tab")
  expect tab.count(css("[data-site=nave] .part.lit .as-bedrock")) == 1
}

test "the tour ends with the guidebook's verdict and the last builder's letter" {
  tab = open_way_out(with_dome_finished())

  // Two arcades and a dome make 18, and six letters were obeyed.
  expect tab.texts(css(".verdict > *"))
    == ["★☆☆☆", "“Worth a look, if it’s raining”", "says the guidebook, for a wonder of 30"]

  tab.click("VII. Lucia da Siena")
  expect tab.count(css(".chronicle")) == 1 and tab.count(css(".letter")) == 0
  tab.click("Tour")
  walk_to_the_way_out(tab)
  tab.click("Break the seal")
  expect tab.texts(css(".postscript")) == ["P.S. Last word."]
}

test "the register lists each part with its builders, and sorts" {
  tab = open_book(with_dome_finished())
  tab.click("Register of works")
  expect register_rows(tab).map(row => row[0]) == ["1180", "1196", "1206", "1216"]
  tab.click(role(:button, "Finished by"))
  expect register_rows(tab)[0] == ["1216", "Dome", "Nave", "Odo of Caen", "1231", "Aveline de Sens"]

  tab.click("Close")
  expect tab.count(role(:dialog)) == 0
}

fn with_dovecote() -> Book {
  idle_to_the_tour(after_the_wall_of_glass([convert(:nave, :dovecote)]))
}

test "the register doesn't have Odo beginning Aveline's dovecote" {
  tab = open_book(with_dovecote())
  tab.click("Register of works")
  expect register_rows(tab).size == 3
  expect register_rows(tab)[2] == [
    "1208",
    "Dovecote, begun as a wall of glass",
    "Nave",
    "Odo of Caen",
    "1225",
    "Aveline de Sens",
  ]
}

test "the guide says that Odo loathed his wall of glass, and not Aveline's dovecote" {
  tab = open_stop(with_dovecote(), :nave)
  expect tab.texts(css("#account-2 h3")) == ["Dovecote"]
  expect tab.texts(css("#account-2 .plaque"))
    == ["Begun by Odo of Caen in 1208, and converted by Aveline de Sens in 1225."]
  expect tab.texts(css("#account-2 p"))[0]
    .contains("Odo loathed a wall of glass, and dragged it out to make that clear.")
}

// A whole game that has a part which was never finished, one with a seam, one that was reused,
// buttresses and a lost roof.
fn eventful_book() -> Book {
  sample_where((game, _) => {
    parts = game.cathedral.standing_parts().map(((_, part)) => part)
    parts.any(it => it.is_finished() and it.reached < 10 and it.reuse is none)
      and parts.any(it => not it.is_finished())
      and parts.any(it => it.reuse is not none)
      and parts.any(it => it.design == :flying_buttresses)
      and parts.size < game.cathedral.parts_ever_begun().size
  })
}

test "every cell of a whole game's register shows what the witness saw" {
  book = eventful_book()
  seen = witness_of(book)
  var rows = List<List<Text>>()
  for site in Site.all {
    for work in seen.all_on(site) {
      ending: List<Text> = if work.finished is some(end) {
        ["{end.year}", end.builder.full_name]
      } else {
        ["Never", "Nobody"]
      }

      name = registered_as(work)
      rows.push(
        ["{work.begun.year}", name, names.capitalized(site.label), work.begun.builder.full_name]
          + ending
      )
    }
  }

  tab = open_book(book)
  tab.click("Register of works")
  expect tab.texts(css("thead button"))
    == ["Begun", "Part", "Site", "Begun by", "Finished", "Finished by"]
  expect register_rows(tab) == rows.sorted()
}

// A whole game that has the register's longest kinds of entry.
fn with_longest_entries() -> Book {
  sample_where((_, witness) => {
    entries = Site.all.flat_map(site => witness.all_on(site)).map(work => registered_as(work))
    entries.has("Wine cellar, begun as a bedrock footing")
      and entries.any(
        it => it.starts_with("Pear orchard, begun as a") and it.contains("taken down")
      )
  })
}

test "at any width, the register cuts no entry short and doesn't scroll sideways" {
  set_time_limit(120s)
  tab = open_book(with_longest_entries())
  tab.click("Register of works")
  for width in [1920, 1366, 1100, 1024, 960, 900, 830, 769, 768, 600, 390, 360, 320] {
    tab.resize(width, 768)
    expect tab.is_visible("Wine cellar, begun as a bedrock footing")
    expect not tab.overflows_horizontally(css(".register :is(td, th)"))
    expect not tab.overflows_horizontally(css(".register, .parts-table"))
  }
}

// The tests' browser draws no scroll bars, so the window is narrowed until the register has lost
// the room that its upright one would take.
test "the register of a full cathedral doesn't scroll sideways at 1366 by 768" {
  (scroll_bar, share_of_window) = (17.0, 0.94)
  tab = open_book(eventful_book())
  tab.resize(1366, 768)
  tab.click("Register of works")
  wait(1s)
  room = tab.bounding_box(css(".register")).width - scroll_bar
  tab.resize((room / share_of_window).to_int_clamped(0, 1366), 768)
  expect (tab.bounding_box(css(".register")).width - room).abs() < 1.0
  expect not tab.overflows_horizontally(css(".parts-table"))
}

// words/testimony.tests checks the words themselves.
test "each stop of the tour shows all of the guide's words, under the right part or builder" {
  book = eventful_book()
  (game, seen) = (book.game(), witness_of(book))
  tab = open_book(book)
  expect tab.texts(css(".opening")) == [guide.welcome(game.cathedral)]
  expect tab.texts(css(".legend strong")) == Builder.all.map(it => Text(it.full_name))
  expect tab.texts(css(".legend small")) == Builder.all.map(it => {
    "{names.capitalized(stories.stone(it))}; {guide.tally(game.cathedral, it)}"
  })

  for site in Site.all {
    tab.click("On to the {site.label}")
    expect tab.texts(css(".account h3")) == seen.all_on(site).map(work => {
      name = names.capitalized(work.reuse?.label else work.design.label)
      if work.taken_down is none { name } else { "{name}, taken down" }
    })

    expect tab.texts(css(".account p"))
      == survey.accounts(game, site).map(account => stories.story(account, game.cathedral))
    expect tab.texts(css(".remark")) == guide.remarks(game, site)
    for i, work in seen.all_on(site) {
      expect tab.count(css(".account:nth-child({i + 1}).by-{work.begun.builder.name}")) == 1
    }
  }

  tab.click("On to the way out")
  finances = guide.finances(game)
  expect tab.texts(css(".remark"))[..finances.size] == finances
}

test "the keyboard alone leads round a whole game's tour, and lights up each part in turn" {
  book = eventful_book()
  seen = witness_of(book)
  tab = open_book(book)
  for site in Site.all {
    tab.press_in("On to the {site.label}", "enter")
    tab.focus(role(:region, "What the guide says"))
    for i, work in seen.all_on(site) {
      tab.press("tab")
      expect tab.count(css(".account:nth-child({i + 1}).lit")) == 1
      expect tab.count(css(".lit")) == if work.taken_down is none { 2 } else { 1 }
      if work.taken_down is not none { continue }
      part: Text = if work.design.tier == :buttress {
        ".part.lit > .as-{work.design.name}"
      } else {
        "g:nth-child({work.supports.size + 1}) > .part.lit"
      }

      expect tab.count(css("[data-site={site.name}] {part}")) == 1
    }
  }
}

// A whole game in which this builder finishes another's part as it was drawn.
fn book_with_seam(finisher: Builder) -> Book {
  sample_where((_, witness) => witness.standing().any(work => {
    work.finished?.builder == finisher and work.begun.builder != finisher and work.reuse is none
  }))
}

// The guide tells visitors that they can tell who built a part by its stone.
test "each part of a whole game is drawn in the stone of those who worked on it" {
  set_time_limit(120s)

  // Odo has nobody's work to finish.
  finisher = each(Builder.all)
  book = if finisher == :odo { eventful_book() } else { book_with_seam(finisher) }
  seen = witness_of(book)
  tab = open_book(book)
  for site in Site.all {
    for set in seen.against(site) {
      stone = ".by-{set.begun.builder.name}.as-{set.design.name}"
      expect tab.count(css("[data-site={site.name}] .part > {stone}")) == 1
    }

    for level, work in seen.on(site) {
      part = "[data-site={site.name}] g:nth-child({level + 1}) > .part"
      first = ".work.by-{work.begun.builder.name}.as-{work.design.name}"
      if work.finished?.builder == work.begun.builder {
        expect tab.count(css("{part} > {first}")) == 1
        continue
      }

      above = if work.reuse is some(reuse) {
        ".reuse.as-{reuse.name}"
      } else if work.finished is some(end) {
        ".work.by-{end.builder.name}.as-{work.design.name}"
      } else {
        "g > .scaffolding"
      }

      expect tab.count(css("{part} > .stump > {first}")) == 1
      expect tab.count(css("{part} > {above}")) == 1
    }
  }
}

// The name and the year that the page shows.
fn in_office(tab: BrowserTab) -> (Text, Int) { (tab.texts(css("h2"))[0], year_on(tab)) }

// What a site's plaques ought to say.
data Plaques { parts: List<Text> = [], buttresses: List<Text> = [] }

// Does a job by its buttons, and notes what the plaque on it ought to say.
fn witness(tab: BrowserTab, site: Site, job: Job, edit all: Plaques) {
  edit plaques = if job == :buttress { all.buttresses } else { all.parts }
  pick_site(tab, site)
  (builder, start) = in_office(tab)
  if job is :begin(_) and tab.texts(css("h3"))[0].starts_with("Build over") {
    plaques[plaques.size - 1].add(" Taken down by {builder} in {start}.")
  }

  tab.click(match job {
    :begin(design) => names.capitalized(design.label)
    :resume => "Finish it"
    :buttress => if plaques.is_empty() { "Buttresses" } else { "Flying buttresses" }
    :reuse(reuse) => names.capitalized(reuse.label)
  })

  (_, end) = in_office(tab)
  if job is :begin(_) | :buttress {
    ending = if tab.has_text(css(".news"), "Work stops") {
      "never finished"
    } else {
      "finished in {end}"
    }

    plaques.push("Begun by {builder} in {start}, and {ending}.")
  } else {
    stump = plaques.pop() else panic("there was no stump")
    verb = if job == :resume { "finished" } else { "converted" }
    plaques.push(stump.replace("never finished", "{verb} by {builder} in {end}"))
  }
}

test "the plaques agree with a witness who watched a whole game being played" {
  set_time_limit(120s)
  (number, puts_off) = each((1, false), (4, false), (2, true))
  book = random_book(number * 7919, puts_off: puts_off)
  tab = open_book(Book { seed: book.seed })
  var game = Game(book.seed), plaques = List.filled(Site.all.size, Plaques {})
  for move in book.moves {
    if move is :work(site, job) {
      witness(tab, site, job, edit plaques[Int(site)])
    } else {
      make_move(tab, game, move)
    }

    game.play(move)
  }

  for site in Site.all {
    tab.click("On to the {site.label}")
    expect tab.texts(css(".plaque")) == plaques[Int(site)].parts + plaques[Int(site)].buttresses
  }
}

test "the register of a cathedral that was never begun says so" {
  tab = open_book(idle_to_the_tour(Book { seed: 1 }))
  tab.click("Register of works")
  expect tab.is_visible("Nothing was ever built.")
}

test "the guide's answer to the last letter depends on what it asks" {
  footing = Wish { spot: Spot { site: :north_tower, level: 0 }, want: :footing }
  (instruction, order, reply) = each<(Instruction, Text, Text)>(
    (:spare(:north_tower), "Leave the north tower alone.", "And I’m proud to say that we have."),
    (
      :work(footing),
      "Lay a footing for the north tower.",
      "Ah. Well, there’s a collecting box by the door.",
    ),
  )

  lucia_writes = idle_to_the_letter(idle_until_at_work(Book { seed: 1 }, :lucia))
  tab = open_way_out(then(lucia_writes, [:seal(instruction, "")]))
  expect not tab.is_visible(reply)
  tab.click("Break the seal")
  expect tab.texts(css(".letter p")) == [order] and tab.texts(css(".remark")).last() == reply
}

test "after turning back from the tour, the reader's place is its first stop" {
  tab = open_way_out(Book { seed: 1 })
  expect tab.texts(css(".kicker")) == ["The tour, stop 10 of 10"]
  tab.click("III. Thibaut Verrier")
  expect tab.texts(css(".news")) == ["The cathedral as Thibaut left it"]
  tab.click("Back to your place")
  expect tab.texts(css(".kicker")) == ["The tour, stop 1 of 10"]
}

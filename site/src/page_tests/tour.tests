// The tour: its stops, and that it credits each builder correctly.
import test_tabs { BrowserTab, css, role }
import ../rules/book { Book }
import ../rules/builders { Builder }
import ../rules/designs { Site }
import ../rules/estimates { Job }
import ../rules/game { Game }
import ../rules/letters { Instruction }
import ../rules/spots { Spot }
import ../rules/survey
import ../rules/wishes { Wish }
import ../testing/reader {
  make_move, open_book, open_stop, open_way_out, pick_site, walk_to_the_way_out, year_on,
}
import ../testing/samples { eventful_book, random_book }
import ../testing/scenes { with_dome_finished, with_dovecote }
import ../testing/scripts { idle_to_the_letter, idle_to_the_tour, idle_until_at_work, then }
import ../testing/witness { witness_of }
import ../words/guide
import ../words/names
import ../words/stories

with test_tabs

test "the guide credits each builder, and tells each part's story from the ground up" {
  tab = open_book(with_dome_finished())
  expect tab.texts(css(".legend small"))[..3]
    == ["Honey limestone; began 4", "White chalk; began 0, took over 1", "Pink sandstone; began 0"]

  for place in ["north tower", "south tower", "porch", "nave"] { tab.click("On to the {place}") }
  expect tab.texts(css(".account h3")) == ["Bedrock footing", "Arcade", "Arcade", "Dome"]
  expect tab.texts(css(".plaque")) == [
    "Begun by Odo of Caen in 1180, and finished in 1196.",
    "Begun by Odo of Caen in 1196, and finished in 1206.",
    "Begun by Odo of Caen in 1206, and finished in 1216.",
    "Begun by Odo of Caen in 1216, and finished by Aveline de Sens in 1231.",
  ]

  expect tab.texts(css(".account p"))[3]
    .starts_with("See where honey limestone turns into white chalk?")
  tab.click("Back")
  expect tab.texts(css("h2")) == ["The porch"] and tab.count(css(".account")) == 0
}

test "the guide copes with a cathedral that was never begun" {
  tab = open_book(idle_to_the_tour(Book { seed: 0 }))
  expect tab.has_text(css(".opening"), "never laid a stone")
  tab.click("On to the north tower")
  expect tab.texts(css(".remark"))[1]
    == "Odo’s sealed letter said, “Leave the north tower alone.” Aveline didn’t lay a finger on it."
}

test "clicking a part asks the guide about it" {
  tab = open_book(with_dome_finished())
  tab.click(css("[data-site=nave] .part:has(.as-bedrock)"))
  expect tab.texts(css("h2")) == ["The nave"]
  expect tab.texts(css(".account.lit h3")) == ["Bedrock footing"]
  expect tab.count(css(".part.lit .as-bedrock")) == 1 and tab.count(css(".part.lit")) == 1
}

test "the guide points at a part for a reader who has only a keyboard" {
  tab = open_book(with_dome_finished())
  for site in Site.all[..4] { tab.press_in("On to the {site.label}", "enter") }
  tab.press_in(role(:region, "What the guide says"), "tab")
  expect tab.count(css("[data-site=nave] .part.lit .as-bedrock")) == 1
}

test "the tour ends with the guidebook's verdict and the last builder's letter" {
  tab = open_way_out(with_dome_finished())

  // Two arcades and a dome make 18, and six letters were obeyed.
  expect tab.texts(css(".verdict > *"))
    == ["★☆☆☆", "“Worth a look, if it’s raining”", "says the guidebook, for a wonder of 30"]

  tab.click("VII. Lucia da Siena")
  expect tab.count(css(".chronicle")) == 1 and tab.count(css(".letter")) == 0
  tab.click("Tour")
  walk_to_the_way_out(tab)
  tab.click("Break the seal")
  expect tab.texts(css(".postscript")) == ["P.S. Last word."]
}

test "the guide says that Odo loathed his wall of glass, and not Aveline's dovecote" {
  tab = open_stop(with_dovecote(), :nave)
  expect tab.texts(css("#account-2 h3")) == ["Dovecote"]
  expect tab.texts(css("#account-2 .plaque"))
    == ["Begun by Odo of Caen in 1208, and converted by Aveline de Sens in 1225."]
  expect tab.texts(css("#account-2 p"))[0]
    .contains("Odo loathed a wall of glass, and dragged it out to make that clear.")
}

// words/testimony.tests checks the words themselves.
test "each stop of the tour shows all of the guide's words, under the right part or builder" {
  book = eventful_book()
  (game, seen) = (book.game(), witness_of(book))
  tab = open_book(book)
  expect tab.texts(css(".opening")) == [guide.welcome(game.cathedral)]
  expect tab.texts(css(".legend strong")) == Builder.all.map(it => Text(it.full_name))
  expect tab.texts(css(".legend small")) == Builder.all.map(it => {
    "{names.capitalized(stories.stone(it))}; {guide.tally(game.cathedral, it)}"
  })

  for site in Site.all {
    tab.click("On to the {site.label}")
    expect tab.texts(css(".account h3")) == seen.all_on(site).map(work => {
      name = names.capitalized(work.reuse?.label else work.design.label)
      if work.taken_down is none { name } else { "{name}, taken down" }
    })

    expect tab.texts(css(".account p"))
      == survey.accounts(game, site).map(account => stories.story(account, game.cathedral))
    expect tab.texts(css(".remark")) == guide.remarks(game, site)
    for i, work in seen.all_on(site) {
      expect tab.count(css(".account:nth-child({i + 1}).by-{work.begun.builder.name}")) == 1
    }
  }

  tab.click("On to the way out")
  finances = guide.finances(game)
  expect tab.texts(css(".remark"))[..finances.size] == finances
}

test "the keyboard alone leads round a whole game's tour, and lights up each part in turn" {
  book = eventful_book()
  seen = witness_of(book)
  tab = open_book(book)
  for site in Site.all {
    tab.press_in("On to the {site.label}", "enter")
    tab.focus(role(:region, "What the guide says"))
    for i, work in seen.all_on(site) {
      tab.press("tab")
      expect tab.count(css(".account:nth-child({i + 1}).lit")) == 1
      expect tab.count(css(".lit")) == if work.taken_down is none { 2 } else { 1 }
      if work.taken_down is not none { continue }
      part: Text = if work.design.tier == :buttress {
        ".part.lit > .as-{work.design.name}"
      } else {
        "g:nth-child({work.supports.size + 1}) > .part.lit"
      }

      expect tab.count(css("[data-site={site.name}] {part}")) == 1
    }
  }
}

// The name and the year that the page shows.
fn in_office(tab: BrowserTab) -> (Text, Int) { (tab.texts(css("h2"))[0], year_on(tab)) }

// What a site's plaques ought to say.
data Plaques { parts: List<Text> = [], buttresses: List<Text> = [] }

// Does a job by its buttons, and notes what the plaque on it ought to say.
fn witness(tab: BrowserTab, site: Site, job: Job, edit all: Plaques) {
  edit plaques = if job == :buttress { all.buttresses } else { all.parts }
  pick_site(tab, site)
  (builder, start) = in_office(tab)
  if job is :begin(_) and tab.texts(css("h3"))[0].starts_with("Build over") {
    plaques[plaques.size - 1].add(" Taken down by {builder} in {start}.")
  }

  tab.click(match job {
    :begin(design) => names.capitalized(design.label)
    :resume => "Finish it"
    :buttress => if plaques.is_empty() { "Buttresses" } else { "Flying buttresses" }
    :reuse(reuse) => names.capitalized(reuse.label)
  })

  (_, end) = in_office(tab)
  if job is :begin(_) | :buttress {
    ending = if tab.has_text(css(".news"), "Work stops") {
      "never finished"
    } else {
      "finished in {end}"
    }

    plaques.push("Begun by {builder} in {start}, and {ending}.")
  } else {
    stump = plaques.pop() else panic("there was no stump")
    verb = if job == :resume { "finished" } else { "converted" }
    plaques.push(stump.replace("never finished", "{verb} by {builder} in {end}"))
  }
}

test "the plaques agree with a witness who watched a whole game being played" {
  set_time_limit(120s)
  (number, puts_off) = each((1, false), (4, false), (2, true))
  book = random_book(number * 7919, puts_off: puts_off)
  tab = open_book(Book { seed: book.seed })
  var game = Game(book.seed), plaques = List.filled(Site.all.size, Plaques {})
  for move in book.moves {
    if move is :work(site, job) {
      witness(tab, site, job, edit plaques[Int(site)])
    } else {
      make_move(tab, game, move)
    }

    game.play(move)
  }

  for site in Site.all {
    tab.click("On to the {site.label}")
    expect tab.texts(css(".plaque")) == plaques[Int(site)].parts + plaques[Int(site)].buttresses
  }
}

test "the guide's answer to the last letter depends on what it asks" {
  footing = Wish { spot: Spot { site: :north_tower, level: 0 }, want: :footing }
  (instruction, order, reply) = each<(Instruction, Text, Text)>(
    (:spare(:north_tower), "Leave the north tower alone.", "And I’m proud to say that we have."),
    (
      :work(footing),
      "Lay a footing for the north tower.",
      "Ah. Well, there’s a collecting box by the door.",
    ),
  )

  lucia_writes = idle_to_the_letter(idle_until_at_work(Book { seed: 1 }, :lucia))
  tab = open_way_out(then(lucia_writes, [:seal(instruction, "")]))
  expect not tab.is_visible(reply)
  tab.click("Break the seal")
  expect tab.texts(css(".letter p")) == [order] and tab.texts(css(".remark")).last() == reply
}

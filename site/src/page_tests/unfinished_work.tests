// Work that a life was too short for, and how a successor finishes it or reuses it.
import test_tabs { css }
import ../rules/book { Book }
import ../rules/designs { Reuse, Site, Tier }
import ../rules/estimates { Job, Trouble }
import ../testing/reader {
  duties, figures, open_after, open_book, open_workshop, pick_site, terms, year_on,
}
import ../testing/samples { all_samples, first_turn }
import ../testing/scenes { after_the_dome, after_the_wall_of_glass, odos_life }
import ../testing/scripts { idle_until, lay, tours }
import ../words/names

with test_tabs

test "an offer warns that a life is too short for it, and the work is drawn unfinished" {
  tab = open_after(odos_life[..6])
  pick_site(tab, :nave)
  expect terms(tab, "Dome", "omen") == ["You’ll live to build, and pay for, only 40%"]
  tab.click("Dome")
  expect tab.texts(css(".news")) == ["1222. Work stops on Odo’s dome on the nave."]
  expect tab.count(css("[data-site=nave] .scaffolding")) == 1
  expect tab.texts(css(".in-debt dt")) == ["Debt"] and figures(tab)[1] == "24 marks"
}

test "a successor inherits the stump, the debt and a letter that stays sealed until it's opened" {
  tab = open_after(odos_life)
  tab.type("A postscript in your own words, if you like", "  Mind the <eels>. ")
  expect tab.is_disabled("Seal it, and turn the page")
  tab.click("Find a new use for my dome on the nave.")
  tab.click("Seal it, and turn the page")

  expect tab.texts(css("h2")) == ["Aveline de Sens"]
  expect tab.texts(css(".inheritance"))
    == ["Odo’s dome on the nave, still unfinished, and a debt of 30 marks."]

  expect not tab.screen().contains("new use") and tab.is_disabled("Take up the compasses")
  tab.click("Break the seal")
  expect tab.texts(css(".letter p"))
    == ["Find a new use for my dome on the nave.", "P.S. Mind the <eels>."]

  tab.click("Take up the compasses")
  tab.click("Refuse")
  expect duties(tab) == ["O For Odo: find a new use for Odo’s dome on the nave"]
  expect tab.texts(css("h3")) == ["What is to become of Odo’s dome?"]
  expect tab.texts(css(".supports li > span:first-child"))[0] == "Odo’s dome, begun 1216"
  expect tab.texts(css(".omen"))
    == ["Forfeits Odo’s legacy", "Obeys Odo’s letter: +30 marks", "Obeys Odo’s letter: +30 marks"]

  tab.click("Windmill")
  expect figures(tab) == ["42 years left", "1 mark", "5 a year", "10"]
  expect tab.count(css("[data-site=nave] .part .as-windmill")) == 1
  expect tab.count(css("[data-site=nave] .scaffolding")) == 0
}

test "a successor inherits the stumps of two builders" {
  begun = after_the_dome(:spare(:nave), tours(10) + [lay(:porch, :bedrock)])
  tab = open_book(idle_until(begun, game => game.now.builder == :thibaut))
  expect tab.texts(css(".inheritance")) == [
    "Aveline’s bedrock footing for the porch and Odo’s dome on the nave, still unfinished, and "
      + "225 marks in the purse.",
  ]
}

test "a stump can be finished with no year to spare, and after that it can only be reused" {
  tab = open_workshop(after_the_dome(:spare(:nave), tours(9)), :nave)
  expect year_on(tab) == 1258 and figures(tab)[0] == "9 years left"
  expect terms(tab, "Finish it", "price") == ["9 years, 94 marks"] and tab.is_enabled("Finish it")

  tab.click("Tour the relics")
  expect year_on(tab) == 1262 and tab.is_disabled("Finish it")
  expect terms(tab, "Finish it", "objection")
    == ["You wouldn’t live to finish it, and no wall is abandoned twice."]
  expect tab.is_enabled("Windmill")
}

test "a support that took two builders gives each of them their own year" {
  (job, expected) = each<(Job, Text)>(
    (:resume, "Odo’s dome, begun 1216, finished by Aveline in 1231"),
    (:reuse(:windmill), "Aveline’s windmill, 1225, from work that Odo began in 1216"),
  )

  tab = open_after(odos_life + [:seal(:repay, ""), :take_office, :refuse, :work(:nave, job)])
  pick_site(tab, :nave)
  expect tab.texts(css(".supports li > span:first-child"))[0] == expected
}

test "a trouble doesn't say that a dovecote takes longer" {
  tab = open_book(after_the_wall_of_glass([:refuse]))
  pick_site(tab, :nave)
  expect terms(tab, "Dovecote", "price") == ["3 years, 10 marks"]
  expect tab.texts(css(".nameplate small"))
    == ["No head for heights. Any design above the first storey takes 3 years longer."]

  expect tab.texts(css(".site-panel p"))
    == ["A new use always takes 3 years and 10 marks, whatever your troubles."]

  pick_site(tab, :choir)
  expect not tab.screen().contains("A new use")
}

// A book in which a builder who has this trouble is at work, beside a stump of this tier.
fn facing_a_stump(trouble: Trouble, tier: Tier) -> Book {
  first_turn(all_samples, turn => {
    game = turn.game
    has_stump = Site.all.any(it => game.cathedral.stack(it).unfinished()?.design.tier == tier)
    has_stump and game.phase == :working and game.master().trouble == trouble
  })
}

// The other troubles say "footings", "storeys" or "roofs of every kind", which a reader might take
// to include a wine cellar, an alehouse or a windmill.
test "whatever the trouble, a workshop says what new uses take just where they're on offer" {
  set_time_limit(120s)
  (trouble, tier) = (each(Trouble.all), each(Tier.footing, Tier.storey, Tier.crown))
  book = facing_a_stump(trouble, tier)
  tab = open_book(book)
  for site in Site.all {
    pick_site(tab, site)
    reuses = Reuse.all.map(it => "[aria-label='{names.capitalized(it.label)}']").join(", ")
    prices = tab.texts(css(":is({reuses}) .price"))
    has_stump = book.game().cathedral.stack(site).unfinished() is not none
    expect prices == List.filled(if has_stump { 2 } else { 0 }, Text("3 years, 10 marks"))
    expect tab.texts(css(".site-panel p")) == List.filled(
      if has_stump { 1 } else { 0 },
      Text("A new use always takes 3 years and 10 marks, whatever your troubles."),
    )
  }
}

// Building over a roof, from the workshop to the tour.
import test_tabs { BrowserTab, css }
import ../rules/book { Book }
import ../rules/game { Move }
import ../testing/reader {
  build, figures, offered, open_book, open_stop, open_workshop, register_rows, terms, year_on,
}
import ../testing/scenes { all_roofed }
import ../testing/scripts { convert, idle_until_at_work, lay, prop, scripted, then, tours }

with test_tabs

const odos_nave: List<Move> = [
  :take_office, lay(:nave, :piles), lay(:nave, :arcade), :collect, lay(:nave, :timber_roof),
]

// Aveline, who has the fever, inherits Odo's timber roof and makes these moves.
fn after_odo(moves: List<Move>) -> Book {
  then(idle_until_at_work(scripted(1, odos_nave), :aveline), moves)
}

test "a builder can't build over their own roof" {
  tab = open_workshop(scripted(1, odos_nave), :nave)
  expect offered(tab) == ["Buttresses"] and tab.texts(css("h3")) == ["The nave is complete."]
}

test "a successor is offered all that could go in the roof's place, and builds a vault there" {
  tab = open_workshop(after_odo([]), :nave)
  expect figures(tab)[1] == "155 marks"
  expect tab.texts(css("h3")) == ["Build over Odo’s timber roof, or let it stand"]
  expect offered(tab) == [
    "Stout wall", "Arcade", "Rose window", "Wall of glass", "Battlement", "Stone vault", "Dome",
    "Buttresses",
  ]

  expect tab.texts(css(".loss"))
    == List.filled(7, Text("Takes down Odo’s timber roof: −1 wonder, −1 a year"))
  expect terms(tab, "Stone vault", "price") == ["16 years, 93 marks"]
  tab.hover("Stone vault")
  expect tab.count(css(".ghost-part .as-vault")) == 1
  expect tab.count(css(".making-way")) == 1 and tab.count(css(".making-way .as-timber_roof")) == 1

  build(tab, "Stone vault")
  expect year_on(tab) == 1238
  expect figures(tab)[1..] == ["126 marks", "4 a year", "10"]
  expect tab.texts(css(".load")) == ["carries 4 of 10", "carries 7 of 12"]
  expect tab.count(css(".part .as-timber_roof")) == 0 and tab.count(css(".part .as-vault")) == 1
  expect terms(tab, "Buttresses", "price") == ["8 years, 50 marks"]
}

test "a storey in a roof's place leaves the site open, and the next roof takes no longer" {
  tab = open_workshop(after_odo([]), :nave)
  expect terms(tab, "Rose window", "price") == ["17 years, 112 marks"]
  build(tab, "Rose window")
  expect year_on(tab) == 1239
  expect figures(tab)[1..] == ["111 marks", "3 a year", "9"]
  expect tab.texts(css("h3")) == ["Roof the nave"] and tab.count(css(".loss")) == 0
  expect terms(tab, "Timber roof", "price")[0].starts_with("7 years")
  expect terms(tab, "Dome", "objection")[0].starts_with("Too heavy.")
}

test "the old roof's weight doesn't count against what would replace it" {
  odos_porch = [lay(:porch, :rubble), lay(:porch, :arcade), lay(:porch, :battlement)]
  book = idle_until_at_work(scripted(1, [Move.take_office] + odos_porch), :aveline)
  tab = open_workshop(book, :porch)
  expect offered(tab) == ["Timber roof", "Stone vault", "Spire", "Dome", "Buttresses"]
  expect tab.is_enabled("Stone vault")
  expect terms(tab, "Spire", "objection")
    == ["Too heavy. It weighs 6, and Odo’s rubble footing has 4 to spare."]
}

// Aveline pulls down the roof with 5 years left, and Thibaut is at work.
fn after_the_vault_is_begun(moves: List<Move>) -> Book {
  after_odo(tours(10) + [lay(:nave, :vault), :seal(:spare(:nave), ""), :take_office] + moves)
}

test "a life that's too short leaves the new part unfinished, and the old roof gone" {
  tab = open_workshop(after_odo(tours(10)), :nave)
  expect year_on(tab) == 1262
  expect terms(tab, "Buttresses", "objection") == ["You wouldn’t live to finish them."]
  expect terms(tab, "Stone vault", "omen")[0] == "You’ll live to build, and pay for, only 30%"
  tab.click("Stone vault")
  expect figures(tab)[1..] == ["498 marks", "3 a year", "5"]
  expect tab.count(css(".part .as-timber_roof")) == 0 and tab.count(css(".scaffolding")) == 1

  heir = open_workshop(after_the_vault_is_begun([]), :nave)
  expect terms(heir, "Finish it", "price") == ["10 years, 79 marks"]
  expect terms(heir, "Buttresses", "omen") == ["Forfeits Aveline’s legacy"]
  build(heir, "Windmill")
  expect offered(heir) == ["Buttresses"]
}

fn with_windmill() -> Book {
  idle_until_at_work(after_the_vault_is_begun([convert(:nave, :windmill)]), :margery)
}

test "a windmill can be built over, even with the vault that it was begun as" {
  tab = open_workshop(with_windmill(), :nave)
  expect offered(tab).has("Stone vault")
  expect terms(tab, "Battlement", "price") == ["10 years, 61 marks"]
  expect terms(tab, "Battlement", "loss") == ["Takes down Thibaut’s windmill: −2 wonder, −2 a year"]
}

test "building over a roof defies a letter that says to leave its site alone" {
  tab = open_workshop(idle_until_at_work(all_roofed(), :lucia), :north_tower)
  expect tab.has_text(css(".duties"), "leave the north tower alone")
  expect terms(tab, "Battlement", "omen") == ["Forfeits Joan’s legacy"]
}

test "an earlier spread still shows a lost roof, and the chronicle says when it came down" {
  tab = open_book(idle_until_at_work(after_odo([lay(:nave, :vault)]), :thibaut))
  tab.click("I. Odo of Caen")
  expect tab.count(css(".part .as-timber_roof")) == 1 and tab.count(css(".part .as-vault")) == 0
  tab.click("II. Aveline de Sens")
  expect tab.texts(css(".chronicle li")).has("1222 Odo’s timber roof on the nave is taken down.")
}

test "the guide tells of a lost roof, whose gargoyle has moved to the storey below" {
  tab = open_stop(after_odo([lay(:nave, :vault), prop(:nave)]), :nave)
  expect tab.texts(css(".account h3"))
    == ["Piled footing", "Arcade", "Timber roof, taken down", "Stone vault", "Buttresses"]
  expect tab.texts(css(".plaque"))[2..4] == [
    "Begun by Odo of Caen in 1202, and finished in 1207. Taken down by Aveline de Sens in 1222.",
    "Begun by Aveline de Sens in 1222, and finished in 1238.",
  ]

  [_, arcade, roof, vault, buttresses] = tab.texts(css(".account p")) else panic("there are five")
  expect roof
    == "There was once a timber roof here. Odo decided that dry today was better than "
      + "glorious some day. Aveline took it down to make way for a stone vault."
  expect arcade.contains("The gargoyle is the Abbess,")
    and arcade.ends_with("It was moved here when Odo’s timber roof came down.")
  expect vault.contains("The gargoyle is the Alewife,") and not vault.contains("Abbess")
  expect buttresses.contains("nothing needed them")

  // The cut-out has its three parts, its buttresses, and then the ornaments of each part.
  expect tab.count(css("[data-site=nave] g:nth-child(6) .gargoyle.arms-abbess")) == 1
  expect tab.count(css("[data-site=nave] g:nth-child(7) .gargoyle.arms-alewife")) == 1

  tab.click("Register of works")
  expect register_rows(tab)[2] == [
    "1202",
    "Timber roof, taken down by Aveline de Sens in 1222",
    "Nave",
    "Odo of Caen",
    "1207",
    "Odo of Caen",
  ]
}

test "a lost roof's story lights up nothing, and the part in its place has a story of its own" {
  tab = open_stop(after_odo([lay(:nave, :vault)]), :nave)
  tab.hover(css(".account.lost"))
  expect tab.count(css(".account.lost.lit")) == 1 and tab.count(css(".part.lit")) == 0
  tab.click(css("[data-site=nave] .as-vault > .lead"))
  expect tab.texts(css(".account.lit h3")) == ["Stone vault"]
}

test "each of two lost roofs keeps its own story" {
  tab = open_stop(then(with_windmill(), [lay(:nave, :battlement)]), :nave)
  plaques = tab.texts(css(".plaque"))
  expect plaques[2].ends_with("Taken down by Aveline de Sens in 1262.")
  expect plaques[3]
    == "Begun by Aveline de Sens in 1262, and converted by Thibaut Verrier in 1270. "
      + "Taken down by Margery Ramsey in 1310."

  stories = tab.texts(css(".account p"))
  expect stories[3].starts_with("There was once a windmill here. It was meant to be a stone vault,")
  expect not tab.screen().contains("Yes, that’s a windmill")
  expect stories.map(it => it.contains("Aveline’s sealed letter said, “Leave the nave alone.”"))
    == [false, false, false, true, false]
  expect stories[1].split_text("The gargoyle is").list().size == 5 + 1
  expect tab.count(css("[data-site=nave] g:nth-child(5) .gargoyle")) == 5
}

test "bedrock that once carried a vault isn't said to have been wasted" {
  odos_work = [
    lay(:nave, :bedrock), lay(:nave, :stout_wall), lay(:nave, :stout_wall), lay(:nave, :vault),
  ]
  book = idle_until_at_work(scripted(1, [Move.take_office] + odos_work), :thibaut)
  tab = open_stop(then(book, [lay(:nave, :timber_roof)]), :nave)
  expect tab.count(css(".account.lost")) == 1 and not tab.screen().contains("only ever been asked")
}

// Every site is roofed, and Joan has toured the relics for her last 12 years.
fn open_at_lucias_audience() -> BrowserTab {
  tab = open_book(then(all_roofed(), tours(3)))
  for label in [
    "Give the porch a dome.",
    "Seal it, and turn the page",
    "Break the seal",
    "Take up the compasses",
  ] {
    tab.click(label)
  }

  tab
}

test "when every site is roofed, a letter and a patron ask for a better roof" {
  tab = open_at_lucias_audience()
  expect tab.is_visible("The Dowager Countess calls")
  speech = tab.texts(css(".speech"))[0]
  expect speech.starts_with("“The porch has to make do with Aveline’s timber roof of 1265. ")
  expect speech.ends_with("Give the porch a dome.”") and not speech.contains("open to the sky")
  expect tab.is_visible("Promise, and take 190 marks") and tab.count(css(".warning")) == 0
  expect tab.texts(css(".reckoning")) == ["It would take you 15 years, and cost 351 marks."]

  tab.click("Promise")
  tab.click("Dome")
  expect year_on(tab) == 1452
  expect figures(tab)[1] == "415 marks" and figures(tab)[3] == "56"
}

test "a promise of a better roof is broken by building a different one, but not by buttresses" {
  tab = open_at_lucias_audience()
  tab.click("Promise")
  expect terms(tab, "Battlement", "omen")
    == ["Breaks your promise to the Dowager Countess: −190 marks", "Forfeits Joan’s legacy"]
  expect terms(tab, "Buttresses", "omen").is_empty() and tab.is_enabled("Buttresses")
}

import test_tabs { css, role, wait }
import ./rules/book { Book }
import ./rules/builders { Builder }
import ./rules/designs { Design, Reuse, Site, Tier }
import ./rules/estimates { Job, Trouble }
import ./rules/game { Move }
import ./rules/wishes { Wish }
import ./testing/reader {
  build, credits_in, duties, figures, open_after, open_book, open_workshop, pick_site, terms,
  year_on,
}
import ./testing/samples { all_samples, first_turn }
import ./testing/scenes { after_the_dome, after_the_wall_of_glass, odos_life }
import ./testing/scripts { idle_to_the_letter, idle_until, lay, scripted, then, tours }
import ./testing/witness { Work, load_on, witness_of }

with test_tabs

const at_work: List<Move> = [:take_office, :refuse]

test "building a footing spends what its offer said, and draws it on its site" {
  tab = open_after(at_work)
  pick_site(tab, :nave)
  expect tab.texts(css(".price"))
    == ["9 years, 20 marks", "12 years, 35 marks", "16 years, 60 marks"]
  expect tab.texts(css(".qualities"))[1] == "Carries 12"
  expect tab.texts(css(".outlook")) == ["→ purse 77", "→ purse 71", "→ purse 58"]

  tab.click("Piled footing")
  expect figures(tab) == ["30 years left", "71 marks", "3 a year", "0"]
  expect tab.texts(css(".news")) == ["1192. The piled footing for the nave is finished."]
  expect tab.count(css(".part")) == 1
  expect tab.count(css("[data-site=nave] .part .by-odo.as-piles")) == 1
}

test "each support shows its load, and a design that's too heavy names the one at fault" {
  tab = open_after(at_work + [lay(:choir, :rubble), lay(:choir, :stout_wall)])
  expect tab.texts(css(".supports li > span:first-child"))
    == ["Odo’s stout wall, 1189–1195", "Odo’s rubble footing, 1180–1189"]

  expect tab.texts(css(".load")) == ["carries 0 of 16", "carries 5 of 7"]
  expect tab.is_disabled("Stone vault") and tab.is_enabled("Battlement")
  expect terms(tab, "Stone vault", "objection")
    == ["Too heavy. It weighs 4, and Odo’s rubble footing has 2 to spare."]

  expect terms(tab, "Wall of glass", "omen")
    == ["The site would need buttresses before it could be roofed"]
}

test "a design that's too heavy is blamed on the weakest support, though it's in the middle" {
  tab = open_after([
    :take_office,
    :refuse,
    lay(:crossing, :piles),
    lay(:crossing, :glass_wall),
    :refuse,
    lay(:crossing, :arcade),
  ])

  pick_site(tab, :crossing)
  expect terms(tab, "Battlement", "objection")
    == ["Too heavy. It weighs 2, and Odo’s wall of glass has 1 to spare."]
}

// The sample game, up to when this builder is first free to choose a job.
fn sample_at_work(number: Int, builder: Builder) -> Book {
  first_turn([number], turn => turn.game.now.builder == builder and turn.game.phase == :working)
}

fn load_label(works: [Work], level: Size) -> Text? {
  work = works[level]
  if work.finished is none { return "unfinished" }
  if work.design.tier == :crown { return none }
  "carries {load_on(works, level)} of {work.strength()}"
}

test "late in a game, each site shows the witness's loads, and bars just what's too heavy" {
  set_time_limit(120s)
  book = sample_at_work(each(1, 2), :joan)
  seen = witness_of(book)
  tab = open_book(book)
  for site in Site.all {
    works = seen.on(site)
    pick_site(tab, site)
    labels = List.filled_by(works.size, level => load_label(works, level))
    expect tab.texts(css(".load")) == labels.filter_map(it => it).reversed()

    if works.any(work => work.finished is none) { continue }
    roof = works.last_where(work => work.design.tier == :crown)
    level = if roof is none { works.size } else { works.size - 1 }
    designs = Design.all.filter(design => {
      is_there = roof?.design == design and roof?.reuse is none
      design.belongs(site, level) and not is_there and roof?.finished?.builder != :joan
    })

    sets = if seen.next_buttresses(site) is none { 0 } else { 1 }
    expect tab.count(css(".offer")) == designs.size + sets
    for design in designs {
      label = names.capitalized(design.label)
      objections = terms(tab, label, "objection")
      expect tab.is_disabled(label) == not objections.is_empty()
      expect objections.any(it => it.starts_with("Too heavy."))
        == not seen.allows(site, design, :joan)
    }
  }
}

test "however a support is worded, its years go to those who the witness saw begin and finish it" {
  set_time_limit(120s)
  book = sample_at_work(each(0..8), :lucia)
  seen = witness_of(book)
  tab = open_book(book)
  for site in Site.all {
    pick_site(tab, site)
    listed = seen.on(site).reversed() + seen.against(site)
    credits = listed.map(work => [some(work.begun), work.finished].filter_map(it => it))
    lines = tab.texts(css(".supports li > span:first-child"))
    expect lines.map(line => credits_in(line).sorted_by(((_, year)) => year))
      == credits.map(both => both.map(it => (it.builder, it.year)))
  }
}

// words/testimony.tests checks the words themselves.
test "a later patron's speech is about the building that's on the page" {
  builder = each(Builder.thibaut, Builder.wenzel, Builder.lucia)
  book = first_turn([1], it => it.game.now.builder == builder and it.game.phase is :audience(_))
  game = book.game()
  :audience(request) = game.phase else panic("nobody is calling")
  tab = open_book(book)
  expect tab.texts(css(".speech")) == ["“{lives.speech(game, request)}”"]
  expect tab.attribute(css(".site.marked"), "data-site") == request.wish.spot.site.name
}

test "an offer says when it would keep a promise, and then it does" {
  tab = open_after([:take_office, :promise])
  expect terms(tab, "Rubble footing", "omen") == ["Keeps your promise to the Bishop"]
  tab.click("Rubble footing")
  expect duties(tab).is_empty()
  expect figures(tab) == ["33 years left", "102 marks", "3 a year", "2"]
}

test "pointing at an offer shows a ghost of it, and builds nothing" {
  tab = open_after(at_work)
  tab.hover("Bedrock footing")
  expect tab.count(css("[data-site=choir] .ghost-part .as-bedrock")) == 1
  tab.hover(css("h2"))
  expect tab.count(css(".ghost-part")) == 0 and tab.count(css(".part")) == 0
}

test "the keyboard can choose a site, and see each offer's ghost, as the pointer can" {
  tab = open_after(at_work)
  tab.press_in(role(:tab, "Choir"), "left")
  for design in [Design.rubble, Design.piles, Design.bedrock] {
    tab.focus(names.capitalized(design.label))
    expect tab.count(css("[data-site=crossing] .ghost-part .as-{design.name}")) == 1
  }
}

test "a site can be chosen by clicking the pop-up" {
  tab = open_after(at_work + [lay(:nave, :rubble)])
  tab.click(css(".footprint[data-site=porch] .plot"))
  expect tab.texts(css("h3")) == ["Lay a footing for the porch"]
  tab.click(css("[data-site=nave] .part"))
  expect tab.texts(css("h3")) == ["Raise the nave"]
}

test "a double click makes one move" {
  tab = open_after(at_work)
  expect tab.texts(css("#takings")) == ["Spend 4 years to raise 24 marks"]
  tab.double_click("Tour the relics")
  expect figures(tab) == ["38 years left", "94 marks", "3 a year", "0"]
}

test "an offer warns that a life is too short for it, and the work is drawn unfinished" {
  tab = open_after(odos_life[..6])
  pick_site(tab, :nave)
  expect terms(tab, "Dome", "omen") == ["You’ll live to build, and pay for, only 40%"]
  tab.click("Dome")
  expect tab.texts(css(".news")) == ["1222. Work stops on Odo’s dome on the nave."]
  expect tab.count(css("[data-site=nave] .scaffolding")) == 1
  expect tab.texts(css(".in-debt dt")) == ["Debt"] and figures(tab)[1] == "24 marks"
}

test "a successor inherits the stump, the debt and a letter that stays sealed until it's opened" {
  tab = open_after(odos_life)
  tab.type("A postscript in your own words, if you like", "  Mind the <eels>. ")
  expect tab.is_disabled("Seal it, and turn the page")
  tab.click("Find a new use for my dome on the nave.")
  tab.click("Seal it, and turn the page")

  expect tab.texts(css("h2")) == ["Aveline de Sens"]
  expect tab.texts(css(".inheritance"))
    == ["Odo’s dome on the nave, still unfinished, and a debt of 30 marks."]

  expect not tab.screen().contains("new use") and tab.is_disabled("Take up the compasses")
  tab.click("Break the seal")
  expect tab.texts(css(".letter p"))
    == ["Find a new use for my dome on the nave.", "P.S. Mind the <eels>."]

  tab.click("Take up the compasses")
  tab.click("Refuse")
  expect duties(tab) == ["O For Odo: find a new use for Odo’s dome on the nave"]
  expect tab.texts(css("h3")) == ["What is to become of Odo’s dome?"]
  expect tab.texts(css(".supports li > span:first-child"))[0] == "Odo’s dome, begun 1216"
  expect tab.texts(css(".omen"))
    == ["Forfeits Odo’s legacy", "Obeys Odo’s letter: +30 marks", "Obeys Odo’s letter: +30 marks"]

  tab.click("Windmill")
  expect figures(tab) == ["42 years left", "1 mark", "5 a year", "10"]
  expect tab.count(css("[data-site=nave] .part .as-windmill")) == 1
  expect tab.count(css("[data-site=nave] .scaffolding")) == 0
}

test "a trouble doesn't say that a dovecote takes longer" {
  tab = open_book(after_the_wall_of_glass([:refuse]))
  pick_site(tab, :nave)
  expect terms(tab, "Dovecote", "price") == ["3 years, 10 marks"]
  expect tab.texts(css(".nameplate small"))
    == ["No head for heights. Any design above the first storey takes 3 years longer."]

  expect tab.texts(css(".site-panel p"))
    == ["A new use always takes 3 years and 10 marks, whatever your troubles."]

  pick_site(tab, :choir)
  expect not tab.screen().contains("A new use")
}

// A book in which a builder who has this trouble is at work, beside a stump of this tier.
fn facing_a_stump(trouble: Trouble, tier: Tier) -> Book {
  first_turn(all_samples, turn => {
    game = turn.game
    has_stump = Site.all.any(it => game.cathedral.stack(it).unfinished()?.design.tier == tier)
    has_stump and game.phase == :working and game.master().trouble == trouble
  })
}

// The other troubles say "footings", "storeys" or "roofs of every kind", which a reader might take
// to include a wine cellar, an alehouse or a windmill.
test "whatever the trouble, a workshop says what new uses take just where they're on offer" {
  set_time_limit(120s)
  (trouble, tier) = (each(Trouble.all), each(Tier.footing, Tier.storey, Tier.crown))
  book = facing_a_stump(trouble, tier)
  tab = open_book(book)
  for site in Site.all {
    pick_site(tab, site)
    reuses = Reuse.all.map(it => "[aria-label='{names.capitalized(it.label)}']").join(", ")
    prices = tab.texts(css(":is({reuses}) .price"))
    has_stump = book.game().cathedral.stack(site).unfinished() is not none
    expect prices == List.filled(if has_stump { 2 } else { 0 }, Text("3 years, 10 marks"))
    expect tab.texts(css(".site-panel p")) == List.filled(
      if has_stump { 1 } else { 0 },
      Text("A new use always takes 3 years and 10 marks, whatever your troubles."),
    )
  }
}

test "a support that took two builders gives each of them their own year" {
  (job, expected) = each<(Job, Text)>(
    (:resume, "Odo’s dome, begun 1216, finished by Aveline in 1231"),
    (:reuse(:windmill), "Aveline’s windmill, 1225, from work that Odo began in 1216"),
  )

  tab = open_after(odos_life + [:seal(:repay, ""), :take_office, :refuse, :work(:nave, job)])
  pick_site(tab, :nave)
  expect tab.texts(css(".supports li > span:first-child"))[0] == expected
}

test "a kept promise hangs a shield on the part that kept it" {
  tab = open_after([:take_office, :promise])
  expect tab.count(css(".site .shield")) == 0
  tab.click("Rubble footing")
  expect tab.count(css("[data-site=choir] .shield.arms-bishop")) == 1
}

test "a refused patron is carved on the next wall that's finished, once" {
  tab = open_after(at_work + [lay(:choir, :rubble)])
  expect tab.count(css(".gargoyle")) == 0
  tab.click("Stout wall")
  tab.click("Timber roof")
  expect tab.count(css(".gargoyle")) == 1
  expect tab.count(css("[data-site=choir] .gargoyle.arms-bishop")) == 1
}

test "a promise that outlives its builder is paid back" {
  tab = open_after([Move.take_office, :promise] + tours(10))
  tab.click("Tour the relics")
  expect tab.texts(css(".news"))
    == ["1222. The relics go on tour, and bring home 12 marks. The Bishop takes back 25 marks."]
}

test "a roof adds to the offerings, as its offer says" {
  tab = open_after(at_work + [lay(:choir, :rubble), lay(:choir, :stout_wall)])
  expect terms(tab, "Battlement", "qualities") == ["Weighs 2, wonder 3, +1 a year"]
  tab.click("Battlement")
  expect figures(tab)[2..] == ["4 a year", "5"]
}

test "each part is drawn on top of the one that carries it" {
  tab = open_after(odos_life)
  wait(3s)
  footing = tab.bounding_box(css("[data-site=nave] .as-bedrock > .masonry"))
  wall = tab.bounding_box(css("[data-site=nave] g:nth-child(2) > .part .as-arcade > .masonry"))
  expect (wall.y + wall.height - footing.y).abs() < 2.0
}

test "wary bankers lend nothing, and a site's heading says when it could be roofed" {
  tab = open_workshop(scripted(6, [:take_office, lay(:nave, :bedrock)]), :nave)
  expect year_on(tab) == 1192 and figures(tab)[1] == "46 marks"
  expect tab.texts(css("h3")) == ["Raise the nave"] and tab.is_disabled("Rose window")
  expect terms(tab, "Rose window", "objection") == ["Too dear. The bankers will lend you nothing."]

  build(tab, "Arcade")
  expect year_on(tab) == 1202 and figures(tab)[1] == "21 marks"
  expect tab.texts(css("h3")) == ["Raise the nave, or roof it"]
    and tab.count(css(".in-debt dd")) == 0
}

test "a debt grows when it's handed on, and the bankers won't let it pass 100 marks" {
  expect open_after(odos_life).texts(css(".in-debt dd")) == ["24 marks"]
  arrival = scripted(0, odos_life + [:seal(:spare(:nave), "")])
  expect open_book(arrival).texts(css(".news")) == ["1222. The bankers add 6 marks to the debt."]

  tab = open_workshop(then(arrival, [:take_office, lay(:choir, :piles)]), :choir)
  expect year_on(tab) == 1230
  expect tab.texts(css(".in-debt dd")) == ["49 marks"]
  expect terms(tab, "Rose window", "price") == ["12 years, 149 marks"]
  expect tab.is_disabled("Rose window")
  expect terms(tab, "Rose window", "objection")
    == ["Too dear. The bankers won’t let the debt pass 100 marks."]
  expect terms(tab, "Arcade", "price") == ["7 years, 67 marks"] and tab.is_enabled("Arcade")
}

test "a stump can be finished with no year to spare, and after that it can only be reused" {
  tab = open_workshop(after_the_dome(:spare(:nave), tours(9)), :nave)
  expect year_on(tab) == 1258 and figures(tab)[0] == "9 years left"
  expect terms(tab, "Finish it", "price") == ["9 years, 94 marks"] and tab.is_enabled("Finish it")

  tab.click("Tour the relics")
  expect year_on(tab) == 1262 and tab.is_disabled("Finish it")
  expect terms(tab, "Finish it", "objection")
    == ["You wouldn’t live to finish it, and no wall is abandoned twice."]
  expect tab.is_enabled("Windmill")
}

test "a successor inherits the stumps of two builders" {
  begun = after_the_dome(:spare(:nave), tours(10) + [lay(:porch, :bedrock)])
  tab = open_book(idle_until(begun, game => game.now.builder == :thibaut))
  expect tab.texts(css(".inheritance")) == [
    "Aveline’s bedrock footing for the porch and Odo’s dome on the nave, still unfinished, and "
      + "225 marks in the purse.",
  ]
}

test "a letter that's forfeit stays so, though buttresses later let it be carried out" {
  footing = scripted(1, [:take_office, lay(:nave, :rubble)])
  wish = Wish { spot: Spot { site: :nave, level: 1 }, want: :design(:stout_wall) }
  sealed = then(idle_to_the_letter(footing), [:seal(:work(wish), "")])
  tab = open_workshop(sealed, :nave)
  expect terms(tab, "Arcade", "omen") == ["Forfeits Odo’s legacy"]
  tab.click("Arcade")
  expect tab.texts(css(".news"))
    == ["1231. The arcade in the nave is finished. Odo’s letter goes unheeded."]

  build(tab, "Buttresses")
  expect terms(tab, "Stout wall", "omen").is_empty()
  build(tab, "Stout wall")
  expect year_on(tab) == 1254
  expect figures(tab)[1] == "226 marks" and figures(tab)[3] == "6"
}

// The workshop: what it offers, what it says of loads, and what a job spends.
import test_tabs { css }
import ../rules/book { Book }
import ../rules/builders { Builder }
import ../rules/designs { Design, Site }
import ../testing/reader { credits_in, figures, open_after, open_book, pick_site, terms }
import ../testing/samples { first_turn }
import ../testing/scenes { odo_at_work }
import ../testing/scripts { lay }
import ../testing/witness { Work, load_on, witness_of }
import ../words/names

with test_tabs

test "building a footing spends what its offer said, and draws it on its site" {
  tab = open_after(odo_at_work)
  pick_site(tab, :nave)
  expect tab.texts(css(".price"))
    == ["9 years, 20 marks", "12 years, 35 marks", "16 years, 60 marks"]
  expect tab.texts(css(".qualities"))[1] == "Carries 12"
  expect tab.texts(css(".outlook")) == ["→ purse 77", "→ purse 71", "→ purse 58"]

  tab.click("Piled footing")
  expect figures(tab) == ["30 years left", "71 marks", "3 a year", "0"]
  expect tab.texts(css(".news")) == ["1192. The piled footing for the nave is finished."]
  expect tab.count(css(".part")) == 1
  expect tab.count(css("[data-site=nave] .part .by-odo.as-piles")) == 1
}

test "each support shows its load, and a design that's too heavy names the one at fault" {
  tab = open_after(odo_at_work + [lay(:choir, :rubble), lay(:choir, :stout_wall)])
  expect tab.texts(css(".supports li > span:first-child"))
    == ["Odo’s stout wall, 1189–1195", "Odo’s rubble footing, 1180–1189"]

  expect tab.texts(css(".load")) == ["carries 0 of 16", "carries 5 of 7"]
  expect tab.is_disabled("Stone vault") and tab.is_enabled("Battlement")
  expect terms(tab, "Stone vault", "objection")
    == ["Too heavy. It weighs 4, and Odo’s rubble footing has 2 to spare."]

  expect terms(tab, "Wall of glass", "omen")
    == ["The site would need buttresses before it could be roofed"]
}

test "a design that's too heavy is blamed on the weakest support, though it's in the middle" {
  tab = open_after([
    :take_office,
    :refuse,
    lay(:crossing, :piles),
    lay(:crossing, :glass_wall),
    :refuse,
    lay(:crossing, :arcade),
  ])

  pick_site(tab, :crossing)
  expect terms(tab, "Battlement", "objection")
    == ["Too heavy. It weighs 2, and Odo’s wall of glass has 1 to spare."]
}

// The sample game, up to when this builder is first free to choose a job.
fn sample_at_work(number: Int, builder: Builder) -> Book {
  first_turn([number], turn => turn.game.now.builder == builder and turn.game.phase == :working)
}

fn load_label(works: [Work], level: Size) -> Text? {
  work = works[level]
  if work.finished is none { return "unfinished" }
  if work.design.tier == :crown { return none }
  "carries {load_on(works, level)} of {work.strength()}"
}

test "late in a game, each site shows the witness's loads, and bars just what's too heavy" {
  set_time_limit(120s)
  book = sample_at_work(each(1, 2), :joan)
  seen = witness_of(book)
  tab = open_book(book)
  for site in Site.all {
    works = seen.on(site)
    pick_site(tab, site)
    labels = List.filled_by(works.size, level => load_label(works, level))
    expect tab.texts(css(".load")) == labels.filter_map(it => it).reversed()

    if works.any(work => work.finished is none) { continue }
    roof = works.last_where(work => work.design.tier == :crown)
    level = if roof is none { works.size } else { works.size - 1 }
    designs = Design.all.filter(design => {
      is_there = roof?.design == design and roof?.reuse is none
      design.belongs(site, level) and not is_there and roof?.finished?.builder != :joan
    })

    sets = if seen.next_buttresses(site) is none { 0 } else { 1 }
    expect tab.count(css(".offer")) == designs.size + sets
    for design in designs {
      label = names.capitalized(design.label)
      objections = terms(tab, label, "objection")
      expect tab.is_disabled(label) == not objections.is_empty()
      expect objections.any(it => it.starts_with("Too heavy."))
        == not seen.allows(site, design, :joan)
    }
  }
}

test "however a support is worded, its years go to those who the witness saw begin and finish it" {
  set_time_limit(120s)
  book = sample_at_work(each(0..8), :lucia)
  seen = witness_of(book)
  tab = open_book(book)
  for site in Site.all {
    pick_site(tab, site)
    listed = seen.on(site).reversed() + seen.against(site)
    credits = listed.map(work => [some(work.begun), work.finished].filter_map(it => it))
    lines = tab.texts(css(".supports li > span:first-child"))
    expect lines.map(line => credits_in(line).sorted_by(((_, year)) => year))
      == credits.map(both => both.map(it => (it.builder, it.year)))
  }
}

test "a roof adds to the offerings, as its offer says" {
  tab = open_after(odo_at_work + [lay(:choir, :rubble), lay(:choir, :stout_wall)])
  expect terms(tab, "Battlement", "qualities") == ["Weighs 2, wonder 3, +1 a year"]
  tab.click("Battlement")
  expect figures(tab)[2..] == ["4 a year", "5"]
}

test "a double click makes one move" {
  tab = open_after(odo_at_work)
  expect tab.texts(css("#takings")) == ["Spend 4 years to raise 24 marks"]
  tab.double_click("Tour the relics")
  expect figures(tab) == ["38 years left", "94 marks", "3 a year", "0"]
}

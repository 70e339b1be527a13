// The first life that README.md walks a new player through, which has to work in any book.
import test_tabs { BrowserTab, css, open_tab }
import ../rules/book { Book }
import ../rules/game { Move }
import ../testing/reader { build, figures, open_book, pick_site }
import ../testing/scripts { idle_to_the_letter, lay, scripted, then }

fn follow_the_readme(tab: BrowserTab) {
  tab.click("Take up the compasses")
  expect tab.texts(css(".speech"))[0].contains("Lay a footing")
  tab.click("Refuse")
  pick_site(tab, :nave)
  for title in ["Piled footing", "Stout wall", "Timber roof"] { build(tab, title) }
  expect tab.texts(css("h3")) == ["The nave is complete."] and figures(tab)[3] == "3"
  expect tab.texts(css(".load")) == ["carries 1 of 16", "carries 6 of 12"]
  expect tab.count(css("[data-site=nave] .gargoyle")) == 1

  while tab.is_visible("Tour the relics") { build(tab, "Tour the relics") }
  for label in ["Leave the north tower alone.", "Seal it, and turn the page", "Break the seal"] {
    tab.click(label)
  }

  expect tab.texts(css("h2")) == ["Aveline de Sens"]
  expect tab.texts(css(".letter p")) == ["Leave the north tower alone."]
}

test "the README's first life can be played from the title page" with test_tabs {
  tab = open_tab("/")
  tab.click("Begin in 1180")
  follow_the_readme(tab)
}

test "the README's first life can be played whichever trouble Odo has" with test_tabs {
  follow_the_readme(open_book(Book { seed: each(0..7) }))
}

// Seeds deal 7 first troubles, 6 orders of the rest, 7 first patrons and 4 whims, and then repeat.
test "the rules allow the README's first life in every deal" {
  nave = [lay(:nave, :piles), lay(:nave, :stout_wall), lay(:nave, :timber_roof)]
  book = scripted(each(0..7 * 6 * 7 * 4), [Move.take_office, :refuse] + nave)
  game = then(idle_to_the_letter(book), [:seal(:spare(:north_tower), "")]).game()
  expect game.now.builder == :aveline and game.wonder() == 3
}

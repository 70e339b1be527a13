import test_tabs { css, open_tab }
import ./rules/book { Book }
import ./testing/reader { duties, figures, open_after, open_book, storage_key }
import ./testing/samples { random_book }

with test_tabs

test "the frontispiece is drawn, with both builders' stone in an interrupted part" {
  tab = open_tab("/")
  expect tab.count(css(".part")) == 30
  expect tab.count(css(".part > .by-thibaut.as-stout_wall ~ .stump > .by-odo")) == 1
}

test "a new book starts with Odo in an empty meadow, and is still there after a reload" {
  tab = open_tab("/")
  tab.click("Begin in 1180")
  tab.reload()
  expect tab.texts(css("h2")) == ["Odo of Caen"]
  expect tab.texts(css(".inheritance")) == ["A wet meadow, and 70 marks in the purse."]
  expect tab.count(css(".part")) == 0
}

test "a saved book that can't be read gives the title page" {
  tab = open_tab("/")
  tab.store(:local, storage_key, `{"book":{"seed":-1}}`)
  tab.reload()
  expect tab.is_visible("Begin in 1180")
}

test "a patron describes the site, and pays for a promise" {
  tab = open_after([])
  tab.click("Take up the compasses")
  expect tab.texts(css(".speech")) == [
    "“I went to see the choir, and found a field. The Archbishop is coming to stay, and he notices things. Lay a footing for the choir.”",
  ]

  expect tab.texts(css(".reckoning")) == ["It would take you 9 years, and cost 20 marks."]
  expect tab.count(css(".caller .arms-bishop")) == 1

  tab.click("Promise")
  expect figures(tab) == ["42 years left", "95 marks", "3 a year", "0"]
  expect duties(tab) == ["For the Bishop: lay a footing for the choir"]
}

test "a patron who is refused pays nothing" {
  tab = open_after([:take_office])
  tab.click("Refuse")
  expect figures(tab) == ["42 years left", "70 marks", "3 a year", "0"]
  expect duties(tab).is_empty()
}

test "no spread is wider than a phone" {
  book = random_book(7919)
  last_job = book.moves.find_last_where(move => move is :work(_, _)) else panic("nothing was built")
  tab = open_book(Book {
    ..book,
    moves: book.moves[..each(0, 1, last_job, book.moves.size - 1, book.moves.size)],
  })

  tab.resize(360, 740)
  expect not tab.overflows_horizontally(css("html"))
    and not tab.overflows_horizontally(css(".passage"))
}

test "clicking at random breaks nothing, early or late in the book" {
  set_time_limit(120s)
  book = random_book(7919)
  tab = open_book(Book { ..book, moves: book.moves[..each(2, 30, book.moves.size)] })
  tab.run_random_steps(60)
}

test "the game goes on when the browser can't save it" {
  tab = open_after([:take_office, :refuse])
  tab.set_storage_full(true)
  tab.click("Rubble footing")
  tab.click("Stout wall")
  expect tab.count(css(".part")) == 2
}

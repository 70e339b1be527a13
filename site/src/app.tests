// The page as a whole. page_tests/ has the rest, by subject.
import test_tabs { css, open_tab }
import ./rules/book { Book }
import ./testing/reader { open_book }
import ./testing/samples { random_book }

with test_tabs

test "the frontispiece is drawn, with both builders' stone in an interrupted part" {
  tab = open_tab("/")
  expect tab.count(css(".part")) == 30
  expect tab.count(css(".part > .by-thibaut.as-stout_wall ~ .stump > .by-odo")) == 1
}

test "clicking at random breaks nothing, early or late in the book" {
  set_time_limit(120s)
  book = random_book(7919)
  tab = open_book(Book { ..book, moves: book.moves[..each(2, 30, book.moves.size)] })
  tab.run_random_steps(60)
}

// What the ledger and the guide say of a letter about the debt.
import test_tabs { css }
import ./reader { figures, open_book }
import ./rules/book { Book }
import ./rules/game { Move }
import ./rules/helpers { idle_to_the_tour, lay, scripted }

with test_tabs

// Aveline inherits a debt of 18, and the Alewife offers her 40 marks.
fn after_the_alewife_calls(moves: List<Move>) -> Book {
  odos_work = [lay(:nave, :bedrock), lay(:nave, :rose), lay(:choir, :bedrock)]
  scripted(2, [Move.take_office] + odos_work + [:seal(:repay, ""), :take_office] + moves)
}

const spending = [
  lay(:nave, :vault), lay(:porch, :bedrock), lay(:choir, :stout_wall), lay(:porch, :stout_wall),
]

fn said_at_the_way_out(book: Book) -> Text {
  tab = open_book(idle_to_the_tour(book))
  for _ in 0..9 { tab.click(css("footer .primary")) }
  tab.texts(css(".remark"))[0]
}

test "the guide admits that a gift cleared the debt, though it didn't last" {
  expect figures(open_book(after_the_alewife_calls([:promise])))[1] == "22 marks"

  book = after_the_alewife_calls([Move.promise] + spending)
  expect book.game().phase == :writing and book.game().purse == -98
  expect said_at_the_way_out(book)
    == "Odo’s sealed letter said, “Pay off the debt.” "
      + "Aveline was out of debt in 1222, on the Alewife’s gift, but it didn’t last."
}

test "a builder who was never out of debt never got round to it" {
  book = after_the_alewife_calls([Move.refuse] + spending)
  expect book.game().phase == :writing and book.game().purse == -98
  expect said_at_the_way_out(book)
    == "Odo’s sealed letter said, “Pay off the debt.” Aveline never got round to it."
}

test "a gift that outlasts a tour of the relics has paid off the debt" {
  book = after_the_alewife_calls([:promise, :collect])
  tab = open_book(book)
  expect tab.has_text(css(".news"), "Odo’s letter is obeyed") and figures(tab)[1] == "76 marks"
  expect said_at_the_way_out(book)
    == "Odo’s sealed letter said, “Pay off the debt.” Aveline had done it by 1226."
}

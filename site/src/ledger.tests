// What the ledger and the guide say of a letter about the debt.
import test_tabs { css }
import ./rules/book { Book }
import ./rules/game { Move }
import ./testing/reader { duties, figures, open_book, open_way_out, pick_site }
import ./testing/samples { sample_book, sample_count, with_exact_rescue }
import ./testing/scripts { lay, scripted }
import ./testing/witness { watch }

with test_tabs

// Aveline inherits a debt of 18, and the Alewife offers her 40 marks.
fn after_the_alewife_calls(moves: List<Move>) -> Book {
  odos_work = [lay(:nave, :bedrock), lay(:nave, :rose), lay(:choir, :bedrock)]
  scripted(2, [Move.take_office] + odos_work + [:seal(:repay, ""), :take_office] + moves)
}

const spending = [
  lay(:nave, :vault), lay(:porch, :bedrock), lay(:choir, :stout_wall), lay(:porch, :stout_wall),
]

fn said_at_the_way_out(book: Book) -> Text { open_way_out(book).texts(css(".remark"))[0] }

test "the guide admits that a gift cleared the debt, though it didn't last" {
  expect figures(open_book(after_the_alewife_calls([:promise])))[1] == "22 marks"

  book = after_the_alewife_calls([Move.promise] + spending)
  expect book.game().phase == :writing and book.game().purse == -98
  expect said_at_the_way_out(book)
    == "Odo’s sealed letter said, “Pay off the debt.” "
      + "Aveline was out of debt in 1222, on the Alewife’s gift, but it didn’t last."
}

test "a builder who was never out of debt never got round to it" {
  book = after_the_alewife_calls([Move.refuse] + spending)
  expect book.game().phase == :writing and book.game().purse == -98
  expect said_at_the_way_out(book)
    == "Odo’s sealed letter said, “Pay off the debt.” Aveline never got round to it."
}

test "a gift that outlasts a tour of the relics has paid off the debt" {
  book = after_the_alewife_calls([:promise, :collect])
  tab = open_book(book)
  expect tab.has_text(css(".news"), "Odo’s letter is obeyed") and figures(tab)[1] == "76 marks"
  expect said_at_the_way_out(book)
    == "Odo’s sealed letter said, “Pay off the debt.” Aveline had done it by 1226."
}

test "the reminder says that a gift doesn't count, for as long as it has left nothing owing" {
  plain = "O For Odo: pay off the debt"
  tab = open_book(after_the_alewife_calls([]))
  expect figures(tab)[1] == "18 marks" and duties(tab) == [plain]

  tab.click("Promise")
  expect figures(tab)[1] == "22 marks" and not tab.screen().contains("legacy of")
  expect duties(tab)[0]
    == "{plain}. A gift alone doesn’t count. End a job or a tour of the relics owing nothing."

  pick_site(tab, :nave)
  tab.click("Stone vault")
  expect tab.texts(css(".in-debt dd")) == ["69 marks"] and duties(tab)[0] == plain
}

test "a reminder speaks of a gift just when the witness has seen one clear the debt this year" {
  number = each(0..=sample_count)
  _ = watch(
    if number == sample_count { with_exact_rescue() } else { sample_book(number) },
    (game, witness) => {
      letter = game.letter else return
      is_rescued = witness.rescues.last()?.0 == game.now
      expect reminder(game, letter).contains("A gift alone doesn’t count.") == is_rescued
    },
  )
}

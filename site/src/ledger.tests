// The wording of the ledger's reminder. page_tests/debt.tests reads it back from the page.
import ./testing/samples { sample_book, sample_count, with_exact_rescue }
import ./testing/witness { watch }

test "a reminder speaks of a gift just when the witness has seen one clear the debt this year" {
  number = each(0..=sample_count)
  _ = watch(
    if number == sample_count { with_exact_rescue() } else { sample_book(number) },
    (game, witness) => {
      letter = game.letter else return
      is_rescued = witness.rescues.last()?.0 == game.now
      expect reminder(game, letter).contains("A gift alone doesn’t count.") == is_rescued
    },
  )
}

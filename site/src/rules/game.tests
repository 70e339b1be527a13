// The game as a whole. Each of its parts has its own tests, in game/.
import ../testing/samples { sample_book, sample_count }
import ../testing/scenes { after_the_dome, odos_dome, odos_life }
import ../testing/scripts { convert, idle_to_the_letter, scripted, then }
import ../testing/witness { expect_agreement, watch }
import ./book { Book }

test "every builder has a different trouble, and the book ends in 1480" (any_seed: Seed) {
  var book = Book { seed: any_seed }, troubles = Set<Trouble>()
  for _ in Builder.all {
    book = idle_to_the_letter(book)
    game = book.game()
    troubles.add(game.master().trouble)
    book = then(book, [:seal(game.instructions()[0], "")])
  }

  expect troubles.size == 7 and book.game().phase == :ended and book.game().now.year == 1480
}

test "wonder comes from finished parts, reused ones, and faith kept" {
  expect scripted(0, odos_life).game().wonder() == 3 + 3
  book = after_the_dome(:work(Wish { spot: odos_dome, want: :new_use }), [convert(:nave, :orchard)])
  expect book.game().wonder() == 3 + 3 + 5 + 2
}

test "the building, the purse, the duties and the score agree with a witness after each move" {
  _ = watch(sample_book(each(0..sample_count)), expect_agreement)
}

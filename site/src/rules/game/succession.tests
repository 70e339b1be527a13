// What a letter may say, and when it has been obeyed or defied.
import ../../testing/samples { random_book }
import ../../testing/scenes { after_the_dome, odos_dome, odos_life }
import ../../testing/scripts {
  convert, idle_to_the_letter, idle_until_at_work, lay, prop, resume, scripted, then, tours,
}

fn verdict_on_letter(game: Game) -> Event? {
  game.annals.last_where(entry => entry.event is :obeyed(_, _) | :defied(_, _))?.event
}

test "a letter can only say something that suits the building, and briefly" {
  var game = scripted(0, odos_life).game()
  expect game.instructions() == [
    :work(Wish { spot: odos_dome, want: :completion }),
    :work(Wish { spot: odos_dome, want: :new_use }),
    :work(Wish { spot: Spot { site: :north_tower, level: 0 }, want: :footing }),
    :spare(:nave),
    :repay,
  ]

  expect game.play(:seal(:spare(:choir), "")) fails Refusal.impossible
  expect game.play(:seal(:repay, "é".repeat(101))) fails Refusal.impossible
  game.play(:seal(:repay, "é".repeat(100)))
}

test "obeying a letter earns the legacy, and doing the opposite forfeits it" {
  book = after_the_dome(:work(Wish { spot: odos_dome, want: :new_use }))
  letter = book.game().letter else panic("no letter came")

  defiant = then(book, [resume(:nave)]).game()
  expect verdict_on_letter(defiant) == :defied(letter, odos_dome)
  expect defiant.purse == -30 + 9 * 3 - 94 and defiant.letter is none

  obedient = then(book, [convert(:nave, :orchard)]).game()
  expect verdict_on_letter(obedient) == :obeyed(letter, odos_dome)
  expect obedient.purse == -30 + 3 * 3 - 10 + 30 and obedient.letter is none
}

test "a site has been spared only when a whole life has passed without touching it" {
  book = after_the_dome(:spare(:nave), [lay(:choir, :rubble)])
  expect verdict_on_letter(book.game()) is none
  expect verdict_on_letter(then(book, [convert(:nave, :orchard)]).game()) is :defied(_, some(_))
  expect verdict_on_letter(idle_to_the_letter(book).game()) is :obeyed(_, none)
}

test "buttresses can go up beside unfinished work, and defy a letter to leave their site alone" {
  game = after_the_dome(:spare(:nave), [prop(:nave)]).game()
  expect game.now.year == 1228 and game.purse == -30 + 6 * 3 - 50 and game.wonder() == 3 + 3 + 1
  expect game.cathedral.stack(:nave).unfinished()?.design == :dome
  expect verdict_on_letter(game) is :defied(_, some(spot)) and spot.is_buttress
}

test "the debt is repaid in the year that the purse is no longer empty" {
  owing = after_the_dome(:repay, tours(1)).game()
  expect owing.purse == -6 and verdict_on_letter(owing) is none
  clear = after_the_dome(:repay, tours(2)).game()
  expect clear.purse == 18 + 30 and verdict_on_letter(clear) is :obeyed(_, none)
}

test "a letter that was obeyed stays so when its roof comes down" {
  book = after_the_dome(:work(Wish { spot: odos_dome, want: :new_use }), [convert(:nave, :orchard)])
  game = then(idle_until_at_work(book, :thibaut), [lay(:nave, :timber_roof)]).game()
  expect game.wonder() == 3 + 3 + 1 + 2
}

test "each builder's own letter is the one that's shown for their life, once it has been opened" {
  book = random_book(7919)
  sealed = book.moves.filter_map(move => if move is :seal(instruction, _) {
    some(instruction)
  } else {
    none
  })

  for i, builder in Builder.all[..6] {
    letter = book.game().opened_letter(builder) else panic("it was never opened")
    expect letter.author == builder and letter.instruction == sealed[i]
  }

  expect book.game().opened_letter(:lucia) is none
}

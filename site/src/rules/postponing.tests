// When a patron who has been put off comes back, and when they don't.
import ../testing/scenes { all_roofed, first_call, with_constable_calling }
import ../testing/scripts { idle_until, lay, scripted, then, tours }
import ./book { Book }
import ./designs { Design }
import ./game { Game, Move, Refusal }
import ./means { means }
import ./patrons { Request }

fn heard(game: Game) -> Request {
  :audience(request) = game.phase else panic("nobody is calling")
  request
}

fn at_next_audience(book: Book) -> Book { idle_until(book, game => game.phase is :audience(_)) }

// The patron is put off, and then the builder makes this move.
fn put_off_for(book: Book, move: Move) -> Game { then(book, [:put_off, move]).game() }

fn expect_nobody_waits(game: Game) {
  expect game.phase == :working and game.postponed is none and game.promises.is_empty()
}

// The Bishop asks Aveline for a rose window in the choir, which has only this footing.
fn asked_for_a_rose(footing: Design) -> Book {
  odos_life = idle_until(scripted(43, [:take_office, lay(:choir, footing)]), game => {
    game.phase == :arriving
  })

  at_next_audience(odos_life)
}

test "a patron who is put off takes no time, pays nothing, and can't be put off again" {
  waiting = first_call.game().after(:put_off)
  expect waiting.phase == :working and waiting.waiting() == heard(first_call.game())
  expect waiting.now.year == 1180 and waiting.purse == 70 and waiting.promises.is_empty()
  expect waiting.after(each(Move.put_off, :promise, :refuse)) fails Refusal.out_of_turn

  back = waiting.after(each(Move.collect, lay(:porch, :rubble)))
  expect back.has_come_back() and back.waiting() is none and heard(back) == heard(first_call.game())
  expect back.after(:put_off) fails Refusal.out_of_turn
}

test "a patron doesn't come back for what has been done meanwhile" {
  expect_nobody_waits(put_off_for(first_call, lay(:choir, :rubble)))

  // There'd be room for another rose window, but that's not what was asked.
  game = put_off_for(asked_for_a_rose(:piles), lay(:choir, :rose))
  expect game.cathedral.can_begin(:choir, :rose)
  expect_nobody_waits(game)
}

test "a patron doesn't come back for what can no longer be built" {
  book = asked_for_a_rose(:rubble)
  expect heard(book.game()).wish.want == :design(:rose)
  expect_nobody_waits(put_off_for(book, lay(:choir, :stout_wall)))
}

test "a patron comes back if their request can go on top of a new storey, and it can be kept" {
  book = asked_for_a_rose(:piles)
  back = put_off_for(book, lay(:choir, :arcade))
  (first, again) = (heard(book.game()), heard(back))
  expect (first.wish.spot.level, again.wish.spot.level) == (1, 2)
  expect (again.patron, again.wish.want, again.gift) == (:bishop, :design(:rose), 70)
  expect back.after(:promise).after(lay(:choir, :rose)).annals.any(it => it.event is :kept(_, _))
}

test "a patron comes back only if the builder has the years to do what's asked" {
  // The Abbess calls in 1204 for a footing, which takes 7 years when Odo has the fever.
  book = at_next_audience(scripted(2, [:take_office, :collect]))
  expect book.game().years_left() == 18
  just_enough = put_off_for(book, lay(:nave, :piles))
  expect just_enough.years_left() == 8 and just_enough.has_come_back()

  too_few = put_off_for(book, lay(:nave, :bedrock))
  expect too_few.years_left() == 4
  expect_nobody_waits(too_few)
}

test "a patron comes back for the same better roof, though there's now more to ask for" {
  book = at_next_audience(then(all_roofed(), tours(3)))
  back = put_off_for(book, lay(:nave, :arcade))
  expect heard(book.game()).wish.want == :design(:dome)
  expect not back.cathedral.stack(:nave).is_roofed() and heard(back) == heard(book.game())
}

test "a patron doesn't come back to ask that the builder's own new roof be taken down" {
  book = at_next_audience(then(all_roofed(), tours(3)))
  expect_nobody_waits(put_off_for(book, lay(:porch, :battlement)))
}

// Margery has spent 20 years on a dome, and the Constable has come back.
fn with_both_due() -> Game { put_off_for(with_constable_calling(), lay(:porch, :dome)) }

test "the second patron is heard straight after one who came back, whatever the answer" {
  game = with_both_due()
  expect heard(game).patron == :constable and game.has_come_back()
  next = game.after(each(Move.promise, :refuse))
  expect heard(next).patron == :bishop and not next.has_come_back() and next.now == game.now
  expect_nobody_waits(game.after(:refuse).after(:refuse).after(:collect))
}

test "the second patron at the door doesn't make the first one's promise seem too dear" {
  expect means(with_both_due()) == :enough
}

// When patrons call, what comes of a promise, and whether a patron who was put off comes back.
import ../../testing/samples { random_book, sample_book, sample_count }
import ../../testing/scenes { all_roofed, first_call, with_both_patrons_due }
import ../../testing/scripts { idle_to_the_letter, idle_until, lay, scripted, then, tours }
import ../../testing/witness { watch }
import ../book { Book }
import ../designs { Design }

test "a patron has to be answered before any work is done" {
  var game = Game(0)
  game.play(:take_office)
  expect game.play(:collect) fails Refusal.out_of_turn
  game.play(:refuse)
  expect game.purse == 70 and game.promises.is_empty()
  expect game.play(:promise) fails Refusal.out_of_turn
}

test "the second patron calls when half of a life has gone" {
  book = idle_until(scripted(0, [:take_office, :refuse]), game => game.phase != :working)
  expect book.game().phase is :audience(_) and book.game().now.year == 1204
}

test "a builder hears at most two patrons, and none about a site that's already promised" {
  var callers = List<Credit>()
  _ = watch(sample_book(each(0..sample_count)), (game, witness) => {
    :audience(request) = game.phase else return
    expect not witness.promises.any(it => it.wish.spot.site == request.wish.spot.site)
    if witness.come_back is none { callers.push(game.now) }
  })

  for builder in Builder.all {
    later = callers.filter(it => it.builder == builder and it.year > builder.first_year)
    expect callers.count(it => it.builder == builder and it.year == builder.first_year) <= 1
    expect later.size <= 1
      and later.all(it => 2 * it.year >= builder.first_year + builder.last_year)
  }
}

test "the second patron is never kept waiting, once half of a life has gone and the door is free" {
  var callers = Set<(Builder, Patron)>()
  _ = watch(sample_book(each(0..sample_count)), (game, witness) => {
    (builder, year) = (game.now.builder, game.now.year)
    if game.phase is :audience(request) { callers.add((builder, request.patron)) }
    if game.phase != :working or 2 * year < builder.first_year + builder.last_year { return }

    // A patron could always ask for a footing on an empty site, given 9 years.
    has_field = Site.all.any(site => {
      witness.on(site).is_empty() and not witness.promises.any(it => it.wish.spot.site == site)
    })

    if has_field and game.years_left() >= 9 {
      expect Patron.all.count(patron => callers.has((builder, patron))) == 2
    }
  })
}

test "patrons ask only for what could be granted on the spot" {
  seed = each(0..30) * 7919
  var game = Game(seed), audiences = 0
  for move in random_book(seed, puts_off: each(false, true)).moves {
    game.play(move)
    :audience(request) = game.phase else continue
    audiences += 1

    // Money is the builder's problem, so a job that's only too dear still counts.
    site = request.wish.spot.site
    var promised = game.after(:promise)
    if promised.phase is :audience(_) { promised.play(:refuse) }
    expect request.wish.jobs(game.cathedral, game.now.builder).any(job => {
      next = promised.after(:work(site, job)) catch e { return e == :too_dear }
      request.wish.granted_at(next.cathedral) is not none
    })
  }

  expect audiences >= 7
}

fn last_event(game: Game) -> Event? { game.annals.last()?.event }

// Odo has just promised a patron a footing, for a gift of 25 marks.
fn with_promise() -> (Book, Request) {
  book = scripted(0, [:take_office, :promise])
  (book, book.game().promises[0])
}

test "a gift is paid at once, and kept when the promise is" {
  (book, request) = with_promise()
  expect book.game().purse == 95
  game = then(book, [lay(request.wish.spot.site, :rubble)]).game()
  expect last_event(game) == :kept(request, request.wish.spot)
  expect game.purse == 95 - 20 + 9 * 3 and game.promises.is_empty()
}

test "a gift is given back if the builder's life ends first" {
  (book, request) = with_promise()
  game = idle_to_the_letter(book).game()
  expect last_event(game) == :broke(request)
  expect game.purse == 70 + 42 * 6 and game.promises.is_empty()
}

fn heard(game: Game) -> Request {
  :audience(request) = game.phase else panic("nobody is calling")
  request
}

fn at_next_audience(book: Book) -> Book { idle_until(book, game => game.phase is :audience(_)) }

// The patron is put off, and then the builder makes this move.
fn put_off_for(book: Book, move: Move) -> Game { then(book, [:put_off, move]).game() }

fn expect_nobody_waits(game: Game) {
  expect game.phase == :working and game.postponed is none and game.promises.is_empty()
}

// The Bishop asks Aveline for a rose window in the choir, which has only this footing.
fn asked_for_a_rose(footing: Design) -> Book {
  odos_life = idle_until(scripted(43, [:take_office, lay(:choir, footing)]), game => {
    game.phase == :arriving
  })

  at_next_audience(odos_life)
}

test "a patron who is put off takes no time, pays nothing, and can't be put off again" {
  waiting = first_call.game().after(:put_off)
  expect waiting.phase == :working and waiting.waiting() == heard(first_call.game())
  expect waiting.now.year == 1180 and waiting.purse == 70 and waiting.promises.is_empty()
  expect waiting.after(each(Move.put_off, :promise, :refuse)) fails Refusal.out_of_turn

  back = waiting.after(each(Move.collect, lay(:porch, :rubble)))
  expect back.has_come_back() and back.waiting() is none and heard(back) == heard(first_call.game())
  expect back.after(:put_off) fails Refusal.out_of_turn
}

test "a patron doesn't come back for what has been done meanwhile" {
  expect_nobody_waits(put_off_for(first_call, lay(:choir, :rubble)))

  // There'd be room for another rose window, but that's not what was asked.
  game = put_off_for(asked_for_a_rose(:piles), lay(:choir, :rose))
  expect game.cathedral.can_begin(:choir, :rose)
  expect_nobody_waits(game)
}

test "a patron doesn't come back for what can no longer be built" {
  book = asked_for_a_rose(:rubble)
  expect heard(book.game()).wish.want == :design(:rose)
  expect_nobody_waits(put_off_for(book, lay(:choir, :stout_wall)))
}

test "a patron comes back if their request can go on top of a new storey, and it can be kept" {
  book = asked_for_a_rose(:piles)
  back = put_off_for(book, lay(:choir, :arcade))
  (first, again) = (heard(book.game()), heard(back))
  expect (first.wish.spot.level, again.wish.spot.level) == (1, 2)
  expect (again.patron, again.wish.want, again.gift) == (:bishop, :design(:rose), 70)
  expect back.after(:promise).after(lay(:choir, :rose)).annals.any(it => it.event is :kept(_, _))
}

test "a patron comes back only if the builder has the years to do what's asked" {
  // The Abbess calls in 1204 for a footing, which takes 7 years when Odo has the fever.
  book = at_next_audience(scripted(2, [:take_office, :collect]))
  expect book.game().years_left() == 18
  just_enough = put_off_for(book, lay(:nave, :piles))
  expect just_enough.years_left() == 8 and just_enough.has_come_back()

  too_few = put_off_for(book, lay(:nave, :bedrock))
  expect too_few.years_left() == 4
  expect_nobody_waits(too_few)
}

test "a patron comes back for the same better roof, though there's now more to ask for" {
  book = at_next_audience(then(all_roofed(), tours(3)))
  back = put_off_for(book, lay(:nave, :arcade))
  expect heard(book.game()).wish.want == :design(:dome)
  expect not back.cathedral.stack(:nave).is_roofed() and heard(back) == heard(book.game())
}

test "a patron doesn't come back to ask that the builder's own new roof be taken down" {
  book = at_next_audience(then(all_roofed(), tours(3)))
  expect_nobody_waits(put_off_for(book, lay(:porch, :battlement)))
}

test "the second patron is heard straight after one who came back, whatever the answer" {
  game = with_both_patrons_due().game()
  expect heard(game).patron == :constable and game.has_come_back()
  next = game.after(each(Move.promise, :refuse))
  expect heard(next).patron == :bishop and not next.has_come_back() and next.now == game.now
  expect_nobody_waits(game.after(:refuse).after(:refuse).after(:collect))
}

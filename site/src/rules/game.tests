import ../testing/samples { sample_book, sample_count }
import ../testing/scenes { after_the_dome, odos_life }
import ../testing/scripts {
  all_jobs, convert, idle_to_the_letter, idle_until, idle_until_at_work, lay, prop, resume,
  scripted, then, tours,
}
import ../testing/witness { expect_agreement, watch }
import ./book { Book }

// With this seed, Odo has the floods, Aveline the quarry feud, and so on down the list.
const seed = 0

fn last_event(game: Game) -> Event? { game.annals.last()?.event }

fn verdict_on_letter(game: Game) -> Event? {
  game.annals.last_where(entry => entry.event is :obeyed(_, _) | :defied(_, _))?.event
}

// Odo has just promised a patron a footing, for a gift of 25 marks.
fn with_promise() -> (Book, Request) {
  book = scripted(seed, [:take_office, :promise])
  (book, book.game().promises[0])
}

const dome = Spot { site: :nave, level: 3 }

test "work takes years and marks, while the offerings come in" {
  game = scripted(seed, [:take_office, lay(:choir, :piles)]).game()
  expect game.now.year == 1192 and game.purse == 70 - 35 + 12 * 3
  expect game.cathedral.part(Spot { site: :choir, level: 0 }) == Part {
    design: :piles,
    begun: Credit { builder: :odo, year: 1180 },
    reached: 10,
    finished: Credit { builder: :odo, year: 1192 },
  }
}

test "a builder's last work is left unfinished, and the debt is inherited with interest" {
  // Odo spends 16 + 10 + 10 years, and has 6 left for a 15-year dome.
  game = scripted(seed, odos_life).game()
  expect game.phase == :writing and game.now.year == 1222
  expect game.cathedral.stack(:nave).unfinished()?.reached == 4
  expect game.purse == 70 + 42 * 3 - 60 - 55 - 55 - 50

  next = game.after(:seal(:repay, ""))
  expect next.now == Credit { builder: :aveline, year: 1222 } and next.purse == -30
}

test "a successor can finish abandoned work or reuse it, but not build on it" {
  expect after_the_dome(:repay, [lay(:nave, :timber_roof)]) fails Refusal.impossible
  expect after_the_dome(:repay, [convert(:nave, :alehouse)]) fails Refusal.impossible

  game = after_the_dome(:repay, [convert(:nave, :windmill)]).game()
  expect game.cathedral.part(dome) == Part {
    design: :dome,
    begun: Credit { builder: :odo, year: 1216 },
    reached: 4,
    finished: Credit { builder: :aveline, year: 1225 },
    reuse: :windmill,
  }
}

test "abandoned work isn't taken up by someone who can't live to finish it" {
  late = idle_until(after_the_dome(:repay), game => game.years_left() <= 5)
  expect then(late, [resume(:nave)]) fails Refusal.too_late
}

test "the bankers lend up to their limit" {
  book = after_the_dome(:repay, [lay(:choir, :piles)])
  expect book.game().purse == -30 - 43 + 8 * 3
  expect then(book, [lay(:choir, :rose)]) fails Refusal.too_dear
  expect then(book, [lay(:choir, :arcade)]) succeeds
}

test "every builder has a different trouble, and the book ends in 1480" (any_seed: Seed) {
  var book = Book { seed: any_seed }, troubles = Set<Trouble>()
  for _ in Builder.all {
    book = idle_to_the_letter(book)
    game = book.game()
    troubles.add(game.master().trouble)
    book = then(book, [:seal(game.instructions()[0], "")])
  }

  expect troubles.size == 7 and book.game().phase == :ended and book.game().now.year == 1480
}

test "a patron has to be answered before any work is done" {
  var game = Game(seed)
  game.play(:take_office)
  expect game.play(:collect) fails Refusal.out_of_turn
  game.play(:refuse)
  expect game.purse == 70 and game.promises.is_empty()
  expect game.play(:promise) fails Refusal.out_of_turn
}

test "the second patron calls when half of a life has gone" {
  book = idle_until(scripted(seed, [:take_office, :refuse]), game => game.phase != :working)
  expect book.game().phase is :audience(_) and book.game().now.year == 1204
}

test "a gift is paid at once, and kept when the promise is" {
  (book, request) = with_promise()
  expect book.game().purse == 95
  game = then(book, [lay(request.wish.spot.site, :rubble)]).game()
  expect last_event(game) == :kept(request, request.wish.spot)
  expect game.purse == 95 - 20 + 9 * 3 and game.promises.is_empty()
}

test "a gift is given back if the builder's life ends first" {
  (book, request) = with_promise()
  game = idle_to_the_letter(book).game()
  expect last_event(game) == :broke(request)
  expect game.purse == 70 + 42 * 6 and game.promises.is_empty()
}

test "a letter can only say something that suits the building, and briefly" {
  var game = scripted(seed, odos_life).game()
  expect game.instructions() == [
    :work(Wish { spot: dome, want: :completion }),
    :work(Wish { spot: dome, want: :new_use }),
    :work(Wish { spot: Spot { site: :north_tower, level: 0 }, want: :footing }),
    :spare(:nave),
    :repay,
  ]

  expect game.play(:seal(:spare(:choir), "")) fails Refusal.impossible
  expect game.play(:seal(:repay, "é".repeat(101))) fails Refusal.impossible
  game.play(:seal(:repay, "é".repeat(100)))
}

test "obeying a letter earns the legacy, and doing the opposite forfeits it" {
  book = after_the_dome(:work(Wish { spot: dome, want: :new_use }))
  letter = book.game().letter else panic("no letter came")

  defiant = then(book, [resume(:nave)]).game()
  expect verdict_on_letter(defiant) == :defied(letter, dome)
  expect defiant.purse == -30 + 9 * 3 - 94 and defiant.letter is none

  obedient = then(book, [convert(:nave, :orchard)]).game()
  expect verdict_on_letter(obedient) == :obeyed(letter, dome)
  expect obedient.purse == -30 + 3 * 3 - 10 + 30 and obedient.letter is none
}

test "a site has been spared only when a whole life has passed without touching it" {
  book = after_the_dome(:spare(:nave), [lay(:choir, :rubble)])
  expect verdict_on_letter(book.game()) is none
  expect verdict_on_letter(then(book, [convert(:nave, :orchard)]).game()) is :defied(_, some(_))
  expect verdict_on_letter(idle_to_the_letter(book).game()) is :obeyed(_, none)
}

test "the debt is repaid in the year that the purse is no longer empty" {
  owing = after_the_dome(:repay, tours(1)).game()
  expect owing.purse == -6 and verdict_on_letter(owing) is none
  clear = after_the_dome(:repay, tours(2)).game()
  expect clear.purse == 18 + 30 and verdict_on_letter(clear) is :obeyed(_, none)
}

test "wonder comes from finished parts, reused ones, and faith kept" {
  expect scripted(seed, odos_life).game().wonder() == 3 + 3
  book = after_the_dome(:work(Wish { spot: dome, want: :new_use }), [convert(:nave, :orchard)])
  expect book.game().wonder() == 3 + 3 + 5 + 2
}

test "buttresses can go up beside unfinished work, and defy a letter to leave their site alone" {
  game = after_the_dome(:spare(:nave), [prop(:nave)]).game()
  expect game.now.year == 1228 and game.purse == -30 + 6 * 3 - 50 and game.wonder() == 3 + 3 + 1
  expect game.cathedral.stack(:nave).unfinished()?.design == :dome
  expect verdict_on_letter(game) is :defied(_, some(spot)) and spot.is_buttress
}

test "buttresses are refused to a builder who wouldn't live to finish them" {
  late = idle_until(after_the_dome(:repay), game => game.years_left() <= 5)
  expect then(late, [prop(:nave)]) fails Refusal.too_late
  expect then(late, [prop(:choir)]) fails Refusal.impossible
}

// Aveline has made a windmill of Odo's dome. The nave's lower arcade has 7 to spare without it.
fn with_windmill() -> Book { after_the_dome(:repay, [convert(:nave, :windmill)]) }

test "a roof can be built over only by someone who comes after its finisher" {
  expect then(with_windmill(), [lay(:nave, :vault)]) fails Refusal.impossible
  thibaut = idle_until_at_work(with_windmill(), :thibaut)
  expect then(thibaut, [lay(:nave, :dome)]) succeeds
  expect then(thibaut, [lay(:nave, :arcade)]) fails Refusal.impossible

  margery = idle_until_at_work(then(thibaut, [lay(:nave, :vault)]), :margery)
  expect then(margery, [lay(:nave, :vault)]) fails Refusal.impossible
}

test "a roof comes down as the job begins, but its offerings last until the job ends" {
  before = idle_until_at_work(with_windmill(), :thibaut).game()
  (game, windmill) = (before.after(lay(:nave, :timber_roof)), before.cathedral.part(dome))

  // Thibaut has the fever, and the windmill brought in 2 a year.
  expect game.now.year == 1267 + 5 + 2 + 3 and game.purse == before.purse + 10 * 5 - 30
  expect game.offerings() == 4 and game.wonder() == before.wonder() - 2 + 1
  expect game.cathedral.part(dome) == windmill and game.cathedral.taken_down(dome) == before.now
  expect game.cathedral.part(Spot { ..dome, generation: 1 })?.design == :timber_roof
}

test "a letter that was obeyed stays so when its roof comes down" {
  book = after_the_dome(:work(Wish { spot: dome, want: :new_use }), [convert(:nave, :orchard)])
  game = then(idle_until_at_work(book, :thibaut), [lay(:nave, :timber_roof)]).game()
  expect game.wonder() == 3 + 3 + 1 + 2
}

test "the building, the purse, the duties and the score agree with a witness after each move" {
  _ = watch(sample_book(each(0..sample_count)), expect_agreement)
}

fn refusal_of(game: Game, move: Move) -> Refusal? {
  _ = game.after(move) catch refusal { return refusal }
  none
}

test "at each turn, every job is allowed or refused just as the witness expects" {
  _ = watch(sample_book(each(0..40)), (game, witness) => {
    if game.phase != :working { return }
    for site in Site.all {
      for job in all_jobs {
        expect refusal_of(game, :work(site, job)) == witness.objection(game, site, job)
      }
    }
  })
}

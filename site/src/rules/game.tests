import ../testing/samples { sample_book, sample_count }
import ../testing/scripts { all_jobs }
import ../testing/witness { expect_agreement, watch }

// With this seed, Odo has the floods, Aveline the quarry feud, and so on down the list.
const seed = 0

fn at_work() -> Game {
  var game = Game(seed)
  game.go(:take_office)
  game
}

// Makes a move, and turns away any patron who calls after it.
fn Game.go(edit self, move: Move) {
  @play(move)
  if @phase is :audience(_) { @play(:refuse) }
}

fn Game.build(edit self, site: Site, job: Job) { @go(:work(site, job)) }

fn Game.live_out(edit self) {
  while @phase == :working { @go(:collect) }
}

fn Game.succeed(edit self, instruction: Instruction = :repay) {
  @play(:seal(instruction, ""))
  @go(:take_office)
}

fn Game.last_event(self) -> Event? { @annals.last()?.event }

fn Game.verdict(self) -> Entry? {
  @annals.last_where(entry => entry.event is :obeyed(_, _) | :defied(_, _))
}

// Odo has just promised a patron a footing, for a gift of 25 marks.
fn with_promise() -> (Game, Request) {
  var game = Game(seed)
  game.play(:take_office)
  game.play(:promise)
  request = copy game.promises[0]
  (game, request)
}

const dome = Spot { site: :nave, level: 3 }

// Odo spends 16 + 10 + 10 years, and has 6 left for a 15-year dome.
fn with_dome_abandoned() -> Game {
  var game = at_work()
  game.build(:nave, :begin(:bedrock))
  game.build(:nave, :begin(:arcade))
  game.build(:nave, :begin(:arcade))
  game.build(:nave, :begin(:dome))
  game
}

test "work takes years and marks, while the offerings come in" {
  var game = at_work()
  game.build(:choir, :begin(:piles))
  expect game.now.year == 1192 and game.purse == 70 - 35 + 12 * 3
  expect game.cathedral.part(Spot { site: :choir, level: 0 }) == Part {
    design: :piles,
    begun: Credit { builder: :odo, year: 1180 },
    reached: 10,
    finished: Credit { builder: :odo, year: 1192 },
  }
}

test "a builder's last work is left unfinished, and the debt is inherited with interest" {
  var game = with_dome_abandoned()
  expect game.phase == :writing and game.now.year == 1222
  expect game.cathedral.stack(:nave).unfinished()?.reached == 4
  expect game.purse == 70 + 42 * 3 - 60 - 55 - 55 - 50

  game.play(:seal(:repay, ""))
  expect game.now == Credit { builder: :aveline, year: 1222 } and game.purse == -30
}

test "a successor can finish abandoned work or reuse it, but not build on it" {
  var game = with_dome_abandoned()
  game.succeed()
  expect game.build(:nave, :begin(:timber_roof)) fails Refusal.impossible
  expect game.build(:nave, :reuse(:alehouse)) fails Refusal.impossible

  game.build(:nave, :reuse(:windmill))
  expect game.cathedral.part(Spot { site: :nave, level: 3 }) == Part {
    design: :dome,
    begun: Credit { builder: :odo, year: 1216 },
    reached: 4,
    finished: Credit { builder: :aveline, year: 1225 },
    reuse: :windmill,
  }
}

test "abandoned work isn't taken up by someone who can't live to finish it" {
  var game = with_dome_abandoned()
  game.succeed()
  while game.years_left() > 5 { game.go(:collect) }
  expect game.build(:nave, :resume) fails Refusal.too_late
}

test "the bankers lend up to their limit" {
  var game = with_dome_abandoned()
  game.succeed()
  game.build(:choir, :begin(:piles))
  expect game.purse == -30 - 43 + 8 * 3
  expect game.build(:choir, :begin(:rose)) fails Refusal.too_dear
  game.build(:choir, :begin(:arcade))
}

test "every builder has a different trouble, and the book ends in 1480" (any_seed: Seed) {
  var game = Game(any_seed), troubles = Set<Trouble>()
  for _ in Builder.all {
    troubles.add(game.master().trouble)
    game.go(:take_office)
    game.live_out()
    game.play(:seal(game.instructions()[0], ""))
  }

  expect troubles.size == 7 and game.phase == :ended and game.now.year == 1480
}

test "a patron has to be answered before any work is done" {
  var game = Game(seed)
  game.play(:take_office)
  expect game.play(:collect) fails Refusal.out_of_turn
  game.play(:refuse)
  expect game.purse == 70 and game.promises.is_empty()
  expect game.play(:promise) fails Refusal.out_of_turn
}

test "the second patron calls when half of a life has gone" {
  var game = at_work()
  while game.phase == :working { game.play(:collect) }
  expect game.phase is :audience(_) and game.now.year == 1204
}

test "a gift is paid at once, and kept when the promise is" {
  (start, request) = with_promise()
  var game = copy start
  expect game.purse == 95
  game.build(request.wish.spot.site, :begin(:rubble))
  expect game.last_event() == :kept(request, request.wish.spot)
  expect game.purse == 95 - 20 + 9 * 3 and game.promises.is_empty()
}

test "a gift is given back if the builder's life ends first" {
  (start, request) = with_promise()
  var game = copy start
  game.live_out()
  expect game.last_event() == :broke(request)
  expect game.purse == 70 + 42 * 6 and game.promises.is_empty()
}

test "a letter can only say something that suits the building, and briefly" {
  var game = with_dome_abandoned()
  expect game.instructions() == [
    :work(Wish { spot: dome, want: :completion }),
    :work(Wish { spot: dome, want: :new_use }),
    :work(Wish { spot: Spot { site: :north_tower, level: 0 }, want: :footing }),
    :spare(:nave),
    :repay,
  ]

  expect game.play(:seal(:spare(:choir), "")) fails Refusal.impossible
  expect game.play(:seal(:repay, "é".repeat(101))) fails Refusal.impossible
  game.play(:seal(:repay, "é".repeat(100)))
}

test "obeying a letter earns the legacy, and doing the opposite forfeits it" {
  var game = with_dome_abandoned()
  game.succeed(:work(Wish { spot: dome, want: :new_use }))
  letter = game.letter else panic("no letter came")

  var defiant = copy game
  defiant.build(:nave, :resume)
  expect defiant.verdict()?.event == :defied(letter, dome)
  expect defiant.purse == -30 + 9 * 3 - 94 and defiant.letter is none

  var obedient = copy game
  obedient.build(:nave, :reuse(:orchard))
  expect obedient.verdict()?.event == :obeyed(letter, dome)
  expect obedient.purse == -30 + 3 * 3 - 10 + 30 and obedient.letter is none
}

test "a site has been spared only when a whole life has passed without touching it" {
  var game = with_dome_abandoned()
  game.succeed(:spare(:nave))
  game.build(:choir, :begin(:rubble))
  expect game.verdict() is none

  var meddler = copy game
  meddler.build(:nave, :reuse(:orchard))
  expect meddler.verdict()?.event is :defied(_, some(_))

  game.live_out()
  expect game.verdict()?.event is :obeyed(_, none)
}

test "the debt is repaid in the year that the purse is no longer empty" {
  var game = with_dome_abandoned()
  game.succeed(:repay)
  game.go(:collect)
  expect game.purse == -6 and game.verdict() is none
  game.go(:collect)
  expect game.purse == 18 + 30 and game.verdict()?.event is :obeyed(_, none)
}

test "wonder comes from finished parts, reused ones, and faith kept" {
  var game = with_dome_abandoned()
  expect game.wonder() == 3 + 3
  game.succeed(:work(Wish { spot: dome, want: :new_use }))
  game.build(:nave, :reuse(:orchard))
  expect game.wonder() == 3 + 3 + 5 + 2
}

test "buttresses can go up beside unfinished work, and defy a letter to leave their site alone" {
  var game = with_dome_abandoned()
  game.succeed(:spare(:nave))
  game.build(:nave, :buttress)
  expect game.now.year == 1228 and game.purse == -30 + 6 * 3 - 50 and game.wonder() == 3 + 3 + 1
  expect game.cathedral.stack(:nave).unfinished()?.design == :dome
  expect game.verdict()?.event is :defied(_, some(spot)) and spot.is_buttress
}

test "buttresses are refused to a builder who wouldn't live to finish them" {
  var game = with_dome_abandoned()
  game.succeed()
  while game.years_left() > 5 { game.go(:collect) }
  expect game.build(:nave, :buttress) fails Refusal.too_late
  expect game.build(:choir, :buttress) fails Refusal.impossible
}

// Aveline has made a windmill of Odo's dome. The nave's lower arcade has 7 to spare without it.
fn with_windmill() -> Game {
  var game = with_dome_abandoned()
  game.succeed()
  game.build(:nave, :reuse(:windmill))
  game
}

fn Game.hand_on(edit self, instruction: Instruction = :spare(:north_tower)) {
  @live_out()
  @succeed(instruction)
}

test "a roof can be built over only by someone who comes after its finisher" {
  var game = with_windmill()
  expect game.build(:nave, :begin(:vault)) fails Refusal.impossible
  game.hand_on()
  expect game.after(:work(:nave, :begin(:dome))) succeeds
  expect game.build(:nave, :begin(:arcade)) fails Refusal.impossible

  game.build(:nave, :begin(:vault))
  game.hand_on()
  expect game.build(:nave, :begin(:vault)) fails Refusal.impossible
}

test "a roof comes down as the job begins, but its offerings last until the job ends" {
  var game = with_windmill()
  game.hand_on()
  (before, windmill) = (copy game, game.cathedral.part(dome))
  game.build(:nave, :begin(:timber_roof))

  // Thibaut has the fever, and the windmill brought in 2 a year.
  expect game.now.year == 1267 + 5 + 2 + 3 and game.purse == before.purse + 10 * 5 - 30
  expect game.offerings() == 4 and game.wonder() == before.wonder() - 2 + 1
  expect game.cathedral.part(dome) == windmill and game.cathedral.taken_down(dome) == before.now
  expect game.cathedral.part(Spot { ..dome, generation: 1 })?.design == :timber_roof
}

test "a letter that was obeyed stays so when its roof comes down" {
  var game = with_dome_abandoned()
  game.succeed(:work(Wish { spot: dome, want: :new_use }))
  game.build(:nave, :reuse(:orchard))
  game.hand_on()
  game.build(:nave, :begin(:timber_roof))
  expect game.wonder() == 3 + 3 + 1 + 2
}

test "the building, the purse, the duties and the score agree with a witness after each move" {
  _ = watch(sample_book(each(0..sample_count)), expect_agreement)
}

fn refusal_of(game: Game, move: Move) -> Refusal? {
  _ = game.after(move) catch refusal { return refusal }
  none
}

test "at each turn, every job is allowed or refused just as the witness expects" {
  _ = watch(sample_book(each(0..40)), (game, witness) => {
    if game.phase != :working { return }
    for site in Site.all {
      for job in all_jobs {
        expect refusal_of(game, :work(site, job)) == witness.objection(game, site, job)
      }
    }
  })
}

// With this seed, Odo has the floods, Aveline the quarry feud, and so on down the list.
const seed = 0

fn at_work() -> Game {
  var game = Game(seed)
  game.play(:take_office)
  game
}

fn Game.build(edit self, site: Site, job: Job) { @play(:work(site, job)) }

fn Game.succeed(edit self) {
  @play(:seal)
  @play(:take_office)
}

// Odo spends 16 + 10 + 10 years, and has 6 left for a 15-year dome.
fn with_dome_abandoned() -> Game {
  var game = at_work()
  game.build(:nave, :begin(:bedrock))
  game.build(:nave, :begin(:arcade))
  game.build(:nave, :begin(:arcade))
  game.build(:nave, :begin(:dome))
  game
}

test "work takes years and marks, while the offerings come in" {
  var game = at_work()
  game.build(:choir, :begin(:piles))
  expect game.now.year == 1192 and game.purse == 70 - 35 + 12 * 3
  expect game.cathedral.part(Spot { site: :choir, level: 0 }) == Part {
    design: :piles,
    begun: Credit { builder: :odo, year: 1180 },
    reached: 10,
    finished: Credit { builder: :odo, year: 1192 },
  }
}

test "a builder's last work is left unfinished, and the debt is inherited with interest" {
  var game = with_dome_abandoned()
  expect game.phase == :writing and game.now.year == 1222
  expect game.cathedral.stack(:nave).unfinished()?.reached == 4
  expect game.purse == 70 + 42 * 3 - 60 - 55 - 55 - 50

  game.play(:seal)
  expect game.now == Credit { builder: :aveline, year: 1222 } and game.purse == -30
}

test "a successor can finish abandoned work or reuse it, but not build on it" {
  var game = with_dome_abandoned()
  game.succeed()
  expect game.build(:nave, :begin(:timber_roof)) fails Refusal.impossible
  expect game.build(:nave, :reuse(:alehouse)) fails Refusal.impossible

  game.build(:nave, :reuse(:windmill))
  expect game.cathedral.part(Spot { site: :nave, level: 3 }) == Part {
    design: :dome,
    begun: Credit { builder: :odo, year: 1216 },
    reached: 4,
    finished: Credit { builder: :aveline, year: 1225 },
    reuse: :windmill,
  }
}

test "abandoned work isn't taken up by someone who can't live to finish it" {
  var game = with_dome_abandoned()
  game.succeed()
  while game.years_left() > 5 { game.play(:collect) }
  expect game.build(:nave, :resume) fails Refusal.too_late
}

test "the bankers lend up to their limit" {
  var game = with_dome_abandoned()
  game.succeed()
  game.build(:choir, :begin(:piles))
  expect game.purse == -44
  expect game.build(:choir, :begin(:rose)) fails Refusal.too_dear
  game.build(:choir, :begin(:arcade))
}

test "every builder has a different trouble, and the book ends in 1480" (any_seed: Seed) {
  var game = Game(any_seed), troubles = Set<Trouble>()
  for _ in Builder.all {
    troubles.add(game.master().trouble)
    game.play(:take_office)
    while game.phase == :working { game.play(:collect) }
    game.play(:seal)
  }

  expect troubles.size == 7 and game.phase == :ended and game.now.year == 1480
}

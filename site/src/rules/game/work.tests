// What a job takes, and when it is refused.
import ../../testing/samples { random_book, sample_book }
import ../../testing/scenes { after_the_dome, odos_dome, odos_life }
import ../../testing/scripts {
  all_jobs, convert, idle_until, idle_until_at_work, lay, prop, resume, scripted, then,
}
import ../../testing/witness { watch }
import ../book { Book }

test "work takes years and marks, while the offerings come in" {
  game = scripted(0, [:take_office, lay(:choir, :piles)]).game()
  expect game.now.year == 1192 and game.purse == 70 - 35 + 12 * 3
  expect game.cathedral.part(Spot { site: :choir, level: 0 }) == Part {
    design: :piles,
    begun: Credit { builder: :odo, year: 1180 },
    reached: 10,
    finished: Credit { builder: :odo, year: 1192 },
  }
}

test "a builder's last work is left unfinished, and the debt is inherited with interest" {
  // Odo spends 16 + 10 + 10 years, and has 6 left for a 15-year dome.
  game = scripted(0, odos_life).game()
  expect game.phase == :writing and game.now.year == 1222
  expect game.cathedral.stack(:nave).unfinished()?.reached == 4
  expect game.purse == 70 + 42 * 3 - 60 - 55 - 55 - 50

  next = game.after(:seal(:repay, ""))
  expect next.now == Credit { builder: :aveline, year: 1222 } and next.purse == -30
}

test "a successor can finish abandoned work or reuse it, but not build on it" {
  expect after_the_dome(:repay, [lay(:nave, :timber_roof)]) fails Refusal.impossible
  expect after_the_dome(:repay, [convert(:nave, :alehouse)]) fails Refusal.impossible

  game = after_the_dome(:repay, [convert(:nave, :windmill)]).game()
  expect game.cathedral.part(odos_dome) == Part {
    design: :dome,
    begun: Credit { builder: :odo, year: 1216 },
    reached: 4,
    finished: Credit { builder: :aveline, year: 1225 },
    reuse: :windmill,
  }
}

test "abandoned work isn't taken up by someone who can't live to finish it" {
  late = idle_until(after_the_dome(:repay), game => game.years_left() <= 5)
  expect then(late, [resume(:nave)]) fails Refusal.too_late
}

test "the bankers lend up to their limit" {
  book = after_the_dome(:repay, [lay(:choir, :piles)])
  expect book.game().purse == -30 - 43 + 8 * 3
  expect then(book, [lay(:choir, :rose)]) fails Refusal.too_dear
  expect then(book, [lay(:choir, :arcade)]) succeeds
}

test "nobody builds their way past the bankers' limit" {
  seed = each(0..30) * 7919
  var game = Game(seed)
  for move in random_book(seed).moves {
    (purse, first_new) = (game.purse, game.annals.size)
    game.play(move)
    if move is not :work(_, _) { continue }
    limit = if game.master().trouble == :wary_bankers { 0 } else { 100 }
    expect game.annals[first_new].purse >= min(purse, -limit)
  }
}

test "buttresses are refused to a builder who wouldn't live to finish them" {
  late = idle_until(after_the_dome(:repay), game => game.years_left() <= 5)
  expect then(late, [prop(:nave)]) fails Refusal.too_late
  expect then(late, [prop(:choir)]) fails Refusal.impossible
}

// Aveline has made a windmill of Odo's dome. The nave's lower arcade has 7 to spare without it.
fn with_windmill() -> Book { after_the_dome(:repay, [convert(:nave, :windmill)]) }

test "a roof can be built over only by someone who comes after its finisher" {
  expect then(with_windmill(), [lay(:nave, :vault)]) fails Refusal.impossible
  thibaut = idle_until_at_work(with_windmill(), :thibaut)
  expect then(thibaut, [lay(:nave, :dome)]) succeeds
  expect then(thibaut, [lay(:nave, :arcade)]) fails Refusal.impossible

  margery = idle_until_at_work(then(thibaut, [lay(:nave, :vault)]), :margery)
  expect then(margery, [lay(:nave, :vault)]) fails Refusal.impossible
}

test "a roof comes down as the job begins, but its offerings last until the job ends" {
  before = idle_until_at_work(with_windmill(), :thibaut).game()
  (game, windmill) = (before.after(lay(:nave, :timber_roof)), before.cathedral.part(odos_dome))

  // Thibaut has the fever, and the windmill brought in 2 a year.
  expect game.now.year == 1267 + 5 + 2 + 3 and game.purse == before.purse + 10 * 5 - 30
  expect game.offerings() == 4 and game.wonder() == before.wonder() - 2 + 1
  expect game.cathedral.part(odos_dome) == windmill
    and game.cathedral.taken_down(odos_dome) == before.now
  expect game.cathedral.part(Spot { ..odos_dome, generation: 1 })?.design == :timber_roof
}

fn refusal_of(game: Game, move: Move) -> Refusal? {
  _ = game.after(move) catch refusal { return refusal }
  none
}

test "at each turn, every job is allowed or refused just as the witness expects" {
  _ = watch(sample_book(each(0..40)), (game, witness) => {
    if game.phase != :working { return }
    for site in Site.all {
      for job in all_jobs {
        expect refusal_of(game, :work(site, job)) == witness.objection(game, site, job)
      }
    }
  })
}

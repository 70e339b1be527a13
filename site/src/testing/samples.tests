// Whole games of random moves, and ways to find one that has what a test needs.
import random
import ../rules/book { Book }
import ../rules/designs { Site }
import ../rules/game { Edition, Game, Move, Seed, seed_count }
import ../rules/patrons { Request }
import ./scenes { with_both_patrons_due }
import ./scripts { all_jobs, idle_to_the_tour, then }
import ./witness { Witness, watch, witness_of }

// Every move that the rules allow just now.
pub fn legal_moves(game: Game) -> List<Move> {
  var moves: List<Move> = [:take_office, :promise, :refuse, :put_off, :collect]
  if game.phase == :writing {
    instructions = game.instructions().filter(it => {
      game.edition == :second or not (it is :work(wish) and wish.spot.generation > 0)
    })

    return instructions.map(it => Move.seal(it, ""))
  }

  for site in Site.all {
    for job in all_jobs {
      is_new = job == :buttress or game.cathedral.stack(site).is_roofed()
      if is_new and game.edition == :first { continue }
      if job.is_possible(game.cathedral, site, game.now.builder) { moves.push(:work(site, job)) }
    }
  }

  moves.filter(move => {
    _ = game.after(move) catch _ { return false }
    true
  })
}

// An idle player would usually rather tour the relics, and so leaves some sites empty. A dogged one
// keeps to the first site that has any job, and so builds it as high and as often as it can be.
// A hasty one roofs every site cheaply before doing anything else.
pub type Temper = even | idle | dogged | hasty

fn doggedly(moves: List<Move>) -> List<Move> {
  some(:work(first, _)) = moves.first_where(it => it is :work(_, _)) else return moves
  moves.filter(it => it == :collect or (it is :work(site, _) and site == first))
}

fn hastily(game: Game, moves: List<Move>) -> List<Move> {
  open = Site.all.filter(site => not game.cathedral.stack(site).is_roofed())
  if game.phase != :working or open.is_empty() { return moves }
  cheap = moves.filter(move => {
    :work(site, job) = move else return false
    is_tall_enough = game.cathedral.stack(site).parts.size > site.fewest_storeys
    open.has(site) and match job {
      :begin(:rubble | :piles | :timber_roof) | :resume | :reuse(_) => true
      :begin(:arcade) => not is_tall_enough
      :buttress => game.cathedral.roof_obstacle(site) is not none
      else => false
    }
  })

  if cheap.is_empty() { [:collect] } else { cheap }
}

// A whole book, played by someone who picks each move at random.
pub fn random_book(
  seed: Seed,
  temper: Temper = :even,
  edition: Edition = :second,
  puts_off: Bool = false,
) -> Book {
  var rng = random.new(seed), game = Game(seed, edition: edition), moves = List<Move>()
  while game.phase != :ended {
    moves_to_try: List<Move> = match temper {
      :idle if game.phase == :working and rng.below(4) > 0 => [:collect]
      :dogged => doggedly(legal_moves(game))
      :hasty => hastily(game, legal_moves(game))
      else => legal_moves(game)
    }

    move = rng.choice(moves_to_try.filter(it => puts_off or it != :put_off))
      else panic("the game is stuck")
    game.play(move)
    moves.push(move)
  }

  Book { seed, moves, old_moves: if edition == :first { moves.size } else { 0 } }
}

// The whole games that the guide and the patrons are checked on. Nobody is put off in the first
// `pinned_count`, whose totals date from before that was possible.
pub const sample_count = 280
pub const pinned_count = 200

pub fn sample_book(number: Int, edition: Edition = :second) -> Book {
  // Only a job of half a life brings two patrons at once, which chance seldom arranges.
  if number == sample_count - 1 {
    return idle_to_the_tour(then(with_both_patrons_due(), [:promise, :put_off]))
  }

  temper: Temper = match number % 5 {
    2 if edition == :second => :hasty
    3 if edition == :second => :dogged
    4 => :idle
    else => :even
  }

  random_book(
    number * 7919 % seed_count,
    temper: temper,
    edition: edition,
    puts_off: number >= pinned_count,
  )
}

// The first sample game that ends in this way.
pub fn sample_where(is_wanted: fn(Game, Witness) -> Bool) -> Book {
  for number in 0..2000 {
    book = sample_book(number)
    if is_wanted(book.game(), witness_of(book)) { return book }
  }

  panic("no sample game does")
}

// A game in which a gift clears the debt to the mark, while a letter is asking for that.
pub fn with_exact_rescue() -> Book {
  sample_where((game, witness) => witness.rescues.any(((by, _)) => {
    game.annals.any(it => it.by == by and it.event is :promised(_) and it.purse == 0)
  }))
}

// A whole game that has a part which was never finished, one with a seam, one that was reused,
// buttresses and a lost roof.
pub fn eventful_book() -> Book {
  sample_where((game, _) => {
    parts = game.cathedral.standing_parts().map(((_, part)) => part)
    parts.any(it => it.is_finished() and it.reached < 10 and it.reuse is none)
      and parts.any(it => not it.is_finished())
      and parts.any(it => it.reuse is not none)
      and parts.any(it => it.design == :flying_buttresses)
      and parts.size < game.cathedral.parts_ever_begun().size
  })
}

// A point in a game, just before `move` is made. `book` ends there.
pub data Turn { book: Book, game: Game, witness: Witness, move: Move }

// Each turn after the book's first.
fn turns_of(book: Book) -> List<Turn> {
  var turns = List<Turn>()
  _ = watch(book, (game, witness) => {
    made = turns.size + 1
    move = book.moves.get(made) else return
    turns.push(Turn { book: Book { ..book, moves: book.moves[..made] }, game, witness, move })
  })

  turns
}

pub const all_samples: List<Int> = List.filled_by(sample_count, number => number)

// The first of these sample games to have such a turn, up to that turn.
pub fn first_turn(numbers: [Int], is_wanted: fn(Turn) -> Bool) -> Book {
  for number in numbers {
    if turns_of(sample_book(number)).first_where(is_wanted) is some(turn) { return turn.book }
  }

  panic("none of them has one")
}

// The sample game that has the highest scoring turn, up to that turn.
pub fn turn_with_most(score: fn(Game) -> Int) -> Book {
  var best = Book { seed: 0 }, most = 0
  for number in all_samples {
    for turn in turns_of(sample_book(number)) {
      if score(turn.game) > most { (best, most) = (turn.book, score(turn.game)) }
    }
  }

  best
}

test "the sample games have every way in which putting a patron off can end" {
  var endings = Set<Text>()
  for number in pinned_count..sample_count {
    var waited: Request? = none, was_back = false
    _ = watch(sample_book(number), (game, witness) => {
      if was_back and game.phase is :audience(_) { endings.add("followed by another") }
      if waited is some(first) {
        endings.add(
          if witness.come_back is some(again) {
            if again == first { "back" } else { "back, a level higher" }
          } else if game.phase == :writing {
            "life ended"
          } else if first.wish.granted_at(game.cathedral) is not none {
            "done meanwhile"
          } else if witness.could_still_grant(first.wish, game.now) {
            "too few years"
          } else {
            "impossible"
          }
        )
      }

      (waited, was_back) = (witness.waiting, witness.come_back is not none)
    })
  }

  expected = [
    "back",
    "back, a level higher",
    "followed by another",
    "life ended",
    "done meanwhile",
    "too few years",
    "impossible",
  ]
  expect expected.filter(it => not endings.has(it)).is_empty()
}

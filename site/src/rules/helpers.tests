import random
import ./book { Book }
import ./builders { Builder, Credit }
import ./cathedral { Cathedral }
import ./designs { Design, Reuse, Site }
import ./estimates { Job }
import ./game { Edition, Game, Move, Seed }
import ./stack { Part, Tenths }

pub const by_odo = Credit { builder: :odo, year: 1180 }

pub fn finish_on(edit cathedral: Cathedral, site: Site, designs: [Design]) {
  for design in designs {
    cathedral.add(site, Part { design, begun: by_odo, reached: 10, finished: by_odo })
  }
}

// A cathedral in which Odo has finished these parts on one site.
pub fn with_finished(site: Site, designs: [Design]) -> Cathedral {
  var cathedral = Cathedral()
  finish_on(edit cathedral, site, designs)
  cathedral
}

// A cathedral in which Odo has finished a footing, and left an arcade unfinished on it.
pub fn with_stump(site: Site, reached: Tenths) -> Cathedral {
  var cathedral = with_finished(site, [:piles])
  cathedral.add(site, Part { design: :arcade, begun: by_odo, reached })
  cathedral
}

pub const all_jobs: List<Job> = Design.all.map(it => Job.begin(it))
  + Reuse.all.map(it => Job.reuse(it))
  + [Job.resume, Job.buttress]

// Every move that the rules allow just now.
pub fn legal_moves(game: Game) -> List<Move> {
  var moves: List<Move> = [:take_office, :promise, :refuse, :put_off, :collect]
  if game.phase == :writing {
    instructions = game.instructions().filter(it => {
      game.edition == :second or not (it is :work(wish) and wish.spot.generation > 0)
    })

    return instructions.map(it => Move.seal(it, ""))
  }

  for site in Site.all {
    for job in all_jobs {
      is_new = job == :buttress or game.cathedral.stack(site).is_roofed()
      if is_new and game.edition == :first { continue }
      if job.is_possible(game.cathedral, site, game.now.builder) { moves.push(:work(site, job)) }
    }
  }

  moves.filter(move => {
    _ = game.after(move) catch _ { return false }
    true
  })
}

// An idle player would usually rather tour the relics, and so leaves some sites empty. A dogged one
// keeps to the first site that has any job, and so builds it as high and as often as it can be.
// A hasty one roofs every site cheaply before doing anything else.
pub type Temper = even | idle | dogged | hasty

fn doggedly(moves: List<Move>) -> List<Move> {
  some(:work(first, _)) = moves.first_where(it => it is :work(_, _)) else return moves
  moves.filter(it => it == :collect or (it is :work(site, _) and site == first))
}

fn hastily(game: Game, moves: List<Move>) -> List<Move> {
  open = Site.all.filter(site => not game.cathedral.stack(site).is_roofed())
  if game.phase != :working or open.is_empty() { return moves }
  cheap = moves.filter(move => {
    :work(site, job) = move else return false
    is_tall_enough = game.cathedral.stack(site).parts.size > site.fewest_storeys
    open.has(site) and match job {
      :begin(:rubble | :piles | :timber_roof) | :resume | :reuse(_) => true
      :begin(:arcade) => not is_tall_enough
      :buttress => game.cathedral.roof_obstacle(site) is not none
      else => false
    }
  })

  if cheap.is_empty() { [:collect] } else { cheap }
}

// A whole book, played by someone who picks each move at random.
pub fn random_book(
  seed: Seed,
  temper: Temper = :even,
  edition: Edition = :second,
  puts_off: Bool = false,
) -> Book {
  var rng = random.new(seed), game = Game(seed, edition: edition), moves = List<Move>()
  while game.phase != :ended {
    moves_to_try: List<Move> = match temper {
      :idle if game.phase == :working and rng.below(4) > 0 => [:collect]
      :dogged => doggedly(legal_moves(game))
      :hasty => hastily(game, legal_moves(game))
      else => legal_moves(game)
    }

    move = rng.choice(moves_to_try.filter(it => puts_off or it != :put_off))
      else panic("the game is stuck")
    game.play(move)
    moves.push(move)
  }

  Book { seed, moves, old_moves: if edition == :first { moves.size } else { 0 } }
}

// Each year in the text, with the builder whom a reader would give it to: whoever was named last.
pub fn credits_in(text: Str) -> List<(Builder, Int)> {
  var found = List<(Builder, Int)>(), named: Builder? = none
  for word in text.replace("–", " ").words() {
    named = Builder.all.first_where(it => word.starts_with(it.first_name)) else named
    year = word.first_bytes(4).to_int() else continue
    found.push((named else panic("the year is nobody's"), year))
  }

  found
}

// A book of these moves, in which any patron whom they don't answer is refused.
pub fn scripted(seed: Seed, moves: [Move]) -> Book {
  var game = Game(seed), made = List<Move>()
  for move in moves {
    is_ignored = game.phase is :audience(_) and move is not :promise | :refuse | :put_off
    for step in if is_ignored { [Move.refuse, move][..] } else { [move][..] } {
      game.play(step)
      made.push(step)
    }
  }

  Book { seed, moves: made }
}

// Plays on until `should_stop`, or to the tour. Each builder refuses every patron, only tours the
// relics, and asks that a site be left alone.
pub fn idle_until(take book: Book, should_stop: fn(Game) -> Bool) -> Book {
  var game = book.game()
  while game.phase != :ended and not should_stop(game) {
    move: Move = match game.phase {
      :arriving => :take_office
      :audience(_) => :refuse
      :writing => :seal(
        game.instructions().first_where(it => it is :spare(_)) else panic("it's always there"),
        "",
      )
      else => :collect
    }

    game.play(move)
    book.moves.push(move)
  }

  book
}

pub fn idle_to_the_tour(book: Book) -> Book { idle_until(book, _ => false) }

// The builders take the sites in order, and give each a piled footing, as few arcades as allow a
// roof, and a timber roof. They tour whenever the next job is too dear or would be left unfinished.
// Joan finishes the last roof in 1425.
pub fn all_roofed() -> Book {
  var book = Book { seed: 6 }
  for site in Site.all {
    arcades = List.filled(site.fewest_storeys, Design.arcade)
    for design in [Design.piles] + arcades + [Design.timber_roof] {
      book = idle_until(book, game => {
        next = game.after(lay(site, design)) catch _ { return false }
        next.cathedral.stack(site).unfinished() is none
      })

      book.moves.push(lay(site, design))
    }
  }

  book
}

// Odo has roofed the porch, and the Constable is asking Margery for a footing in 1310.
pub fn with_constable_calling() -> Book {
  odos_work = [lay(:porch, :piles), lay(:porch, :arcade), lay(:porch, :timber_roof)]
  idle_until(scripted(6, [Move.take_office] + odos_work), game => {
    game.now.builder == :margery and game.phase is :audience(_)
  })
}

// The book with these moves added, and any patron whom they don't answer refused.
pub fn then(book: Book, moves: List<Move>) -> Book { scripted(book.seed, book.moves + moves) }

// Plays on idly until this builder is first free to choose a job.
pub fn idle_until_at_work(book: Book, builder: Builder) -> Book {
  idle_until(book, game => game.now.builder == builder and game.phase == :working)
}

pub fn tours(count: Size) -> List<Move> { List.filled(count, Move.collect) }

pub fn prop(site: Site) -> Move { :work(site, :buttress) }

pub fn lay(site: Site, design: Design) -> Move { :work(site, :begin(design)) }

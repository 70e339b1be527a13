// Writing a book move by move. A move that the rules refuse fails the test.
import ../rules/book { Book }
import ../rules/builders { Builder }
import ../rules/designs { Design, Reuse, Site }
import ../rules/estimates { Job }
import ../rules/game { Game, Move, Seed }

pub const all_jobs: List<Job> = Design.all.map(it => Job.begin(it))
  + Reuse.all.map(it => Job.reuse(it))
  + [Job.resume, Job.buttress]

pub fn lay(site: Site, design: Design) -> Move { :work(site, :begin(design)) }

pub fn resume(site: Site) -> Move { :work(site, :resume) }

pub fn convert(site: Site, reuse: Reuse) -> Move { :work(site, :reuse(reuse)) }

pub fn prop(site: Site) -> Move { :work(site, :buttress) }

pub fn tours(count: Size) -> List<Move> { List.filled(count, Move.collect) }

// A book of these moves, in which any patron whom they don't answer is refused.
pub fn scripted(seed: Seed, moves: [Move]) -> Book {
  var game = Game(seed), made = List<Move>()
  for move in moves {
    is_ignored = game.phase is :audience(_) and move is not :promise | :refuse | :put_off
    for step in if is_ignored { [Move.refuse, move][..] } else { [move][..] } {
      game.play(step)
      made.push(step)
    }
  }

  Book { seed, moves: made }
}

// The book with these moves added, and any patron whom they don't answer refused.
pub fn then(book: Book, moves: List<Move>) -> Book { scripted(book.seed, book.moves + moves) }

// Plays on until `should_stop`, or to the tour. Each builder refuses every patron, only tours the
// relics, and asks that a site be left alone.
pub fn idle_until(take book: Book, should_stop: fn(Game) -> Bool) -> Book {
  var game = book.game()
  while game.phase != :ended and not should_stop(game) {
    move: Move = match game.phase {
      :arriving => :take_office
      :audience(_) => :refuse
      :writing => :seal(
        game.instructions().first_where(it => it is :spare(_)) else panic("it's always there"),
        "",
      )
      else => :collect
    }

    game.play(move)
    book.moves.push(move)
  }

  book
}

// Plays on idly until this builder is first free to choose a job.
pub fn idle_until_at_work(book: Book, builder: Builder) -> Book {
  idle_until(book, game => game.now.builder == builder and game.phase == :working)
}

pub fn idle_to_the_letter(book: Book) -> Book { idle_until(book, game => game.phase == :writing) }

pub fn idle_to_the_tour(book: Book) -> Book { idle_until(book, _ => false) }

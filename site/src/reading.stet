// The reader's book, which is saved in the browser, and their place in it.
import json { Json }
import storage
import ./rules/book { Book }
import ./rules/designs { Site }
import ./rules/estimates { Job }
import ./rules/game { Game, Move, seed_count }
import ./rules/spreads { Spread }

data Shelf { book: Book? = none }
Shelf is Json

live shelf = storage.slot("seven-master-builders", Shelf {})

pub live book = @shelf.value.book
pub live game = @book?.game()
pub live spread: Spread = if @game is some(game) { :life(game.now.builder) } else { :title }

// The site whose jobs are on offer.
pub var site = Site.choir

// The job that the reader is pointing at, which the pop-up shows as a ghost.
pub var previewed: Job? = none

pub fn choose_site(chosen: Site) {
  @site = chosen
  @previewed = none
}

pub fn preview(job: Job?) { @previewed = job }

pub fn start_book() {
  @shelf.set(Shelf { book: Book { seed: Random.below(seed_count) } })
}

// The site that a move makes the builder's business, if there is one.
fn site_in_question(game: Game, move: Move) -> Site? {
  match (game.phase, move) {
    (:audience(request), :promise) => request.wish.spot.site
    (_, :take_office) => match game.letter?.instruction {
      some(:work(wish)) => wish.spot.site
      else => none
    }
    else => none
  }
}

pub fn play(move: Move) {
  choose_site(site_in_question(@game else return, move) else @site)
  @shelf.change(it => if edit it.book is some(book) { book.add(move) })
}

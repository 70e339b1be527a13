// The reader's book, which is saved in the browser, and their place in it.
import json { Json }
import storage
import widgets/dialog
import ./rules/book { Book }
import ./rules/designs { Site }
import ./rules/estimates { Job }
import ./rules/game { Game, Move, seed_count }
import ./rules/letters { Instruction }
import ./rules/spreads { Spread }

// The letter that the reader is writing, until it's sealed.
pub data Draft { instruction: Instruction? = none, postscript: Text = "" }

data Shelf { book: Book? = none, draft: Draft = Draft {} }
Shelf is Json { is_saved = true }

live shelf = storage.slot("seven-master-builders", Shelf {})

pub live book = @shelf.value.book
pub live game = @book?.game()
pub live draft = @shelf.value.draft

// The furthest spread that the reader has reached.
pub live bookmark = bookmark_in(@game)

var turned_back_to: Spread? = none

// Another tab may have started a new book, which doesn't have that spread yet.
pub live spread = if @turned_back_to is some(earlier) and earlier.number() < @bookmark.number() {
  earlier
} else {
  @bookmark
}

pub live can_take_back = @book?.can_take_back() else false

// The site whose jobs are on offer.
pub var site = Site.choir

// The job that the reader is pointing at, which the pop-up shows as a ghost.
pub var previewed: Job? = none

fn bookmark_in(game: Game?) -> Spread {
  begun = game else return :title
  if begun.phase == :ended { :tour } else { :life(begun.now.builder) }
}

pub fn turn_to(wanted: Spread) {
  @turned_back_to = if wanted == @bookmark { none } else { some(wanted) }
}

pub fn turn_to_bookmark() { @turned_back_to = none }

pub fn choose_site(chosen: Site) {
  @site = chosen
  @previewed = none
}

pub fn preview(job: Job?) { @previewed = job }

// If there's a book already, the reader is asked first.
pub action start_book() {
  skip if running

  if @book is not none {
    is_sure = await dialog.confirm(
      "Start a new book?",
      detail: "This cathedral will be folded away for good.",
      accept: "Start again",
      decline: "Keep this one",
      is_destructive: true,
    )
    if not is_sure { return }
  }

  turn_to_bookmark()
  choose_site(:choir)
  @shelf.set(Shelf { book: Book { seed: Random.below(seed_count) } })
}

// The site that a move makes the builder's business, if there is one.
fn site_in_question(game: Game, move: Move) -> Site? {
  match (game.phase, move) {
    (:audience(request), :promise) => request.wish.spot.site
    (_, :take_office) => match game.letter?.instruction {
      some(:work(wish)) => wish.spot.site
      else => none
    }
    else => none
  }
}

pub fn play(move: Move) {
  turn_to_bookmark()
  choose_site(site_in_question(@game else return, move) else @site)
  @shelf.change(it => if edit it.book is some(book) {
    book.add(move)
    if book.moves.last() is some(:seal(_, _)) { it.draft = Draft {} }
  })
}

pub fn choose_instruction(chosen: Instruction) {
  @shelf.change(it => it.draft.instruction = chosen)
}

pub fn write_postscript(words: Str) { @shelf.change(it => it.draft.postscript = words) }

pub fn take_back() {
  @shelf.change(it => if edit it.book is some(book) { book.take_back() })
}

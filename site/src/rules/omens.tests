import ../testing/samples { legal_moves, sample_book, sample_count }
import ../testing/witness { Witness, watch }
import ../words/names { capitalized }
import ../words/news { forecast }
import ./game { Move }
import ./offers { outcome_of, tour_omens }

// A false alarm would make a builder give up on a gift or a legacy that could still be had.
test "once there are said to be too few years, no job is ever seen to keep the promise or obey" {
  book = sample_book(each(0..sample_count))
  var game = Game(book.seed), this_life = List<Omen>()
  for move in book.moves {
    next = game.after(move)
    if move == :take_office { this_life.clear() }
    if move is :work(_, _) | :collect { this_life.append(omens_of(game, next)) }
    for omen in this_life {
      if omen is :verdict(:kept(request, _)) {
        expect not this_life.has(:too_late_to_keep(request))
      }

      if omen is :verdict(:obeyed(letter, _)) {
        expect not this_life.has(:too_late_to_obey(letter))
      }
    }

    game = next
  }
}

// What the move should say, in any order. The witness finds that out by watching it being made.
pub fn foreseen(game: Game, before: Witness, move: Move) -> List<Text> {
  var after = before
  after.see(game, move)
  next = game.after(move)

  var due = after.notes().filter(note => note.by == next.now).filter_map(note => match note.deed {
    :kept(request) => some("Keeps your promise to {request.patron.title}")
    :broke(request) => "Breaks your promise to {request.patron.title}: −{request.gift} marks"
    :obeyed(letter) => "Obeys {letter.author.first_name}’s letter: +30 marks"
    :defied(letter) => "Forfeits {letter.author.first_name}’s legacy"
    else => none
  })

  if before.waiting is some(request) and after.come_back is none {
    due.push("{capitalized(request.patron.title)} won’t come back: no gift or shield")
  }

  for request in after.promises {
    if before.has_years_for(game, request.wish) and not after.has_years_for(next, request.wish) {
      due.push("Leaves too few years to keep your promise to {request.patron.title}")
    }
  }

  if after.letter is some(letter) and letter.instruction is :work(wish) {
    if before.has_years_for(game, wish) and not after.has_years_for(next, wish) {
      due.push("Leaves too few years to obey {letter.author.first_name}’s letter")
    }
  }

  due.sorted()
}

test "at every turn of the sample games, every move forecasts just what the witness foresees" {
  set_time_limit(120s)
  _ = watch(sample_book(each(0..sample_count)), (game, witness) => {
    if game.phase != :working { return }
    for move in legal_moves(game) {
      found = if move is :work(site, job) and outcome_of(game, site, job) is :allowed(prospect) {
        prospect.omens
      } else {
        tour_omens(game)
      }

      expect found.map(omen => forecast(omen)).sorted() == foreseen(game, witness, move)
    }
  })
}

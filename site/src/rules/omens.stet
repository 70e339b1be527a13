// What a job or a tour of the relics would mean for the patrons and for the letter.
import ./annals { Event }
import ./estimates { Job }
import ./game { Game }
import ./letters { Letter }
import ./patrons { Request }
import ./wishes { Wish }

// Running short of years settles nothing. The promise or the letter stands until the life ends.
pub type Omen = verdict(Event) | too_late_to_keep(Request) | too_late_to_obey(Letter)

// Whether the builder would live to finish some one job that grants the wish, whatever it costs.
fn has_years_for(game: Game, wish: Wish) -> Bool {
  claim result == any job: Job {
    wish.want.is_answered_by(job)
      and job.is_possible(game.cathedral, wish.spot.site, game.now.builder)
      and game.master().estimate(game.cathedral, wish.spot.site, job).years <= game.years_left()
  }

  wish.estimates(game.cathedral, game.master()).any(it => it.years <= game.years_left())
}

fn runs_out_of_years(game: Game, next: Game, wish: Wish) -> Bool {
  has_years_for(game, wish) and not has_years_for(next, wish)
}

// `next` is the game as the job or the tour would leave it.
pub fn omens_of(game: Game, next: Game) -> List<Omen> {
  require game.annals.size <= next.annals.size
  claim every event: Event {
    result.has(:verdict(event))
      == (event.is_verdict()
        and any entry in next.annals[game.annals.size..] { entry.event == event })
  }

  claim every request: Request {
    result.has(:too_late_to_keep(request))
      == (next.promises.has(request)
        and has_years_for(game, request.wish)
        and not has_years_for(next, request.wish))
  }

  claim every letter: Letter {
    result.has(:too_late_to_obey(letter))
      == (next.letter == letter
        and letter.instruction is :work(wish)
        and has_years_for(game, wish)
        and not has_years_for(next, wish))
  }

  var found = List<Omen>()
  for entry in next.annals[game.annals.size..] {
    if entry.event.is_verdict() { found.push(:verdict(entry.event)) }
  }

  for request in next.promises {
    if runs_out_of_years(game, next, request.wish) { found.push(:too_late_to_keep(request)) }
  }

  if next.letter is some(letter) and letter.instruction is :work(wish) {
    if runs_out_of_years(game, next, wish) { found.push(:too_late_to_obey(letter)) }
  }

  found
}

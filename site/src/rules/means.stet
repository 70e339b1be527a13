// Whether a builder could afford to keep a promise. As with an offer, that's worked out by playing
// the moves on a copy of the game, so it counts loans, offerings and a legacy as the rules do.
import ./designs { Site }
import ./estimates { Job }
import ./game { Game, Move }
import ./wishes { Wish }

pub type Means = enough | enough_after_touring | too_little

// A job that's left unfinished grants nothing.
fn would_grant(game: Game, wish: Wish, site: Site, job: Job) -> Bool {
  next = game.after(:work(site, job)) catch _ { return false }
  wish.granted_at(next.cathedral) is not none
}

// No job grants a wish but those that are listed for it.
proof fn only_listed_jobs_grant(game: Game, wish: Wish, site: Site, job: Job) {
  claim if wish.makes_sense(game.cathedral) and would_grant(game, wish, site, job) {
    site == wish.spot.site and wish.jobs(game.cathedral, game.now.builder).has(job)
  }

  if wish.makes_sense(game.cathedral) and would_grant(game, wish, site, job) {
    prove site == wish.spot.site
    prove job.is_possible(game.cathedral, site, game.now.builder)
    prove wish.want.is_answered_by(job) by { cases wish.want }
  }
}

fn can_grant(game: Game, wish: Wish) -> Bool {
  claim if wish.makes_sense(game.cathedral) {
    result == any site: Site {
      any job: Job { would_grant(game, wish, site, job) }
    }
  }

  prove every site: Site {
    every job: Job {
      if wish.makes_sense(game.cathedral) and would_grant(game, wish, site, job) {
        site == wish.spot.site and wish.jobs(game.cathedral, game.now.builder).has(job)
      }
    }
  } by {
    only_listed_jobs_grant(game, wish, site, job)
  }

  wish.jobs(game.cathedral, game.now.builder)
    .any(job => would_grant(game, wish, wish.spot.site, job))
}

fn suppose(edit game: Game, move: Move) {
  game.play(move) catch _ { panic("the move was out of turn") }
}

// The game once any patron who is calling has been refused.
fn undisturbed(take game: Game) -> Game {
  claim result == if old game.phase is :audience(_) { (old game).after(:refuse) } else { old game }

  if game.phase is :audience(_) { suppose(edit game, :refuse) }
  game
}

// The means of a builder who promises the waiting patron, and refuses any who calls later. If the
// patron has come back, that may be straight after.
pub fn means(game: Game) -> Means {
  claim if game.phase is :audience(request)
      and game.after(:promise) returns promised
      and undisturbed(promised) returns free {
    (result == :enough) == any site: Site {
      any job: Job {
        free.after(:work(site, job)) returns done
          and request.wish.granted_at(done.cathedral) is not none
      }
    }
  }

  :audience(request) = game.phase else panic("no patron is waiting")
  answered = game.after(:promise) catch _ { panic("a waiting patron takes any promise") }
  var later = undisturbed(answered)
  if can_grant(later, request.wish) { return :enough }
  while later.phase == :working {
    suppose(edit later, :collect)
    later = undisturbed(later)
    if can_grant(later, request.wish) { return :enough_after_touring }
  }

  :too_little
}

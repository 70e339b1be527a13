// What the game's claims mean. None of this runs. It says the rules again in its own way, so it has
// to be kept apart from the code that it checks.
part of game

// Time and work. In each of these, `move` has turned `game` into `next`.

// Jobs and tours take time, and only a sealed letter brings the next builder.
spec fn keeps_time(game: Game, move: Move, next: Game) -> Bool {
  builder = game.now.builder
  heir = builder.successor() else builder
  (move is :work(_, _) | :collect) == (next.now.year > game.now.year)
    and next.now.builder == if move is :seal(_, _) { heir } else { builder }
}

// Only a job builds anything. It does what was chosen, on its own site and no other.
spec fn builds_what_was_chosen(game: Game, move: Move, next: Game) -> Bool {
  (before, after) = (game.cathedral, next.cathedral)
  :work(site, job) = move else return after == before
  job.is_possible(before, site, game.now.builder)
    and is_outcome(job, before.stack(site), after.stack(site), game.now, next.now)
    and every other: Site { other == site or after.stack(other) == before.stack(other) }
}

// Whether doing this job from `start` to `end`, and nothing else, turns a site from `was` into
// `now`.
spec fn is_outcome(job: Job, was: Stack, now: Stack, start: Credit, end: Credit) -> Bool {
  (before, after) = (was.parts, now.parts)
  if job == :buttress {
    design = was.next_buttresses() else return false
    set = Part { design, begun: start, reached: 10, finished: end }
    return after == before and now.buttresses == was.buttresses + [set]
  }

  if now.buttresses != was.buttresses { return false }
  top = after.last() else return false
  below = after[..after.size - 1]
  if job is :begin(design) {
    // Work is left unfinished only when its builder's life ends.
    is_whole = top == Part { design, begun: start, reached: 10, finished: end }
    is_cut_short = top == Part { design, begun: start, reached: top.reached }
      and top.reached < 10
      and end.year == end.builder.last_year
    kept = if was.is_roofed() { before[..before.size - 1] } else { before[..] }
    return below == kept and (is_whole or is_cut_short)
  }

  stump = before.last() else return false
  reuse = if job is :reuse(chosen) { some(chosen) } else { none }
  below == before[..before.size - 1]
    and stump.finished is none
    and top == Part { ..stump, finished: end, reuse }
}

// A job takes the years that were estimated, or else the rest of a life, and is then unfinished.
spec fn takes_its_estimate(game: Game, move: Move, next: Game) -> Bool {
  :work(site, job) = move else return true
  if game.master().estimate(game.cathedral, site, job) returns estimate {
    next.now.year == min(game.now.year + estimate.years, next.now.builder.last_year)
      and (estimate.years > game.years_left())
        == (job != :buttress and next.cathedral.stack(site).unfinished() is not none)
  }
}

// A job that the building allows is refused only for want of years or of money. Only abandoned work
// and buttresses can want years, and only what the purse can't cover can want money. Putting off is
// never refused at a patron's first call.
spec fn is_fairly_refused(game: Game, move: Move, refusal: Refusal) -> Bool {
  if move == :put_off { return not game.is_first_call() }
  :work(site, job) = move else return true
  if game.phase != :working { return true }
  if not job.is_possible(game.cathedral, site, game.now.builder) { return refusal == :impossible }
  refusal is :too_late | :too_dear
    and if game.master().estimate(game.cathedral, site, job) returns estimate {
      if refusal == :too_late {
        estimate.years > game.years_left() and job is not :begin(_)
      } else {
        game.purse < estimate.marks
      }
    }
}

// Whether the entries from `first` on can't be taken for the end of an earlier job, and any job
// that they begin ends with the last of them, which has today's purse. That's what the guide takes
// for the job's final purse.
spec fn Game.has_entered_one_move(self, first: Size) -> Bool {
  every at in first..@annals.size {
    (at > first or not @annals[at].event.is_verdict())
      and if @annals[at].event is :began(_) {
        is_whole_job(@annals, at, @annals.size - 1) and @annals.last()?.purse == @purse
      } else {
        true
      }
  }
}

// What a patron may ask for.

// Whether the builder has made no promise about the wish's site, and has the years to grant it.
spec fn Game.may_be_asked(self, wish: Wish) -> Bool {
  site = wish.spot.site
  (every promise in @promises { promise.wish.spot.site != site })
    and any job in wish.jobs(@cathedral, @now.builder) {
      @master().estimate(@cathedral, site, job).years <= @years_left()
    }
}

spec fn Game.has_nothing_to_add(self) -> Bool {
  every wish: Wish { not (wish.is_wishable(@cathedral) and @may_be_asked(wish)) }
}

// A better roof is asked for only when nothing else could be, and then it's the best that may be.
spec fn Game.is_right_to_ask(self, wish: Wish) -> Bool {
  @may_be_asked(wish)
    and if wish.is_for_better_roof(@cathedral) {
      @has_nothing_to_add() and every other: Wish {
        if other.is_for_better_roof(@cathedral) and @may_be_asked(other) {
          wish.is_no_worse_than(other, @cathedral)
        }
      }
    } else {
      true
    }
}

// In the first edition, nobody asked for a better roof.
spec fn Game.has_nothing_to_ask(self) -> Bool {
  @has_nothing_to_add()
    and (@edition == :first or every wish: Wish {
      not (wish.is_for_better_roof(@cathedral) and @may_be_asked(wish))
    })
}

// Whether the wish is still to be granted, and the same thing may be asked of the site today.
spec fn Game.may_be_asked_again(self, first: Wish) -> Bool {
  first.granted_at(@cathedral) is none and any wish: Wish {
    wish.spot.site == first.spot.site
      and wish.want == first.want
      and (wish.is_wishable(@cathedral) or wish.is_for_better_roof(@cathedral))
      and @may_be_asked(wish)
  }
}

// What comes of each answer.

// No answer but a promise brings a gift.
spec fn pays_only_for_a_promise(game: Game, move: Move, next: Game) -> Bool {
  :audience(request) = game.phase else return true
  if move == :promise {
    next.purse == game.purse + request.gift and next.promises == game.promises + [request]
  } else {
    next.purse == game.purse and next.promises == game.promises
  }
}

spec fn Game.is_first_call(self) -> Bool { @phase is :audience(_) and @postponed is none }

// A patron is put off only at a first call. They're left waiting, and only that goes on record.
spec fn puts_off_once(game: Game, move: Move, next: Game) -> Bool {
  if move != :put_off { return true }
  :audience(request) = game.phase else return false
  entry = Entry { by: next.now, event: :put_off(request), purse: next.purse }
  game.is_first_call()
    and next.waiting() == request
    and next.postponed?.year == next.now.year
    and next.promises == game.promises
    and next.annals == game.annals + [entry]
}

// They come back when the next job or tour ends, ahead of anyone else, if they still may. Nobody
// else ever comes back.
spec fn brings_back_who_waited(game: Game, move: Move, next: Game) -> Bool {
  match move {
    :work(_, _) | :collect => next.has_called_back(game.postponed)
    :put_off => true
    else => next.postponed is none
  }
}

// Whether the patron who was put off, if any, is back just if they may be, and otherwise forgotten.
spec fn Game.has_called_back(self, away: Postponed?) -> Bool {
  if away is some(first) and @years_left() > 0 and @may_be_asked_again(first.request.wish) {
    @phase is :audience(_) and @postponed == away
  } else {
    @postponed is none
  }
}

// Whether the entries from `first` on say that the patron who waited stayed away, if they did, and
// that nobody else did.
spec fn Game.has_entered_absence(self, first: Size, waited: Request?) -> Bool {
  gone = if @has_come_back() { none } else { waited }
  (if gone is some(request) {
    @annals.size > first and @annals.last()?.event == :stayed_away(request)
  } else {
    true
  })
    and every at in first..@annals.size {
      if @annals[at].event is :stayed_away(request) { gone == request }
    }
}

// What the game's claims mean. None of this runs. It says the rules again in its own way, so it has
// to be kept apart from the code that it checks.
part of game

// Whether doing this job from `start` to `end`, and nothing else, turns a site from `was` into
// `now`.
spec fn is_outcome(job: Job, was: Stack, now: Stack, start: Credit, end: Credit) -> Bool {
  (before, after) = (was.parts, now.parts)
  if job == :buttress {
    design = was.next_buttresses() else return false
    set = Part { design, begun: start, reached: 10, finished: end }
    return after == before and now.buttresses == was.buttresses + [set]
  }

  if now.buttresses != was.buttresses { return false }
  top = after.last() else return false
  below = after[..after.size - 1]
  if job is :begin(design) {
    // Work is left unfinished only when its builder's life ends.
    is_whole = top == Part { design, begun: start, reached: 10, finished: end }
    is_cut_short = top == Part { design, begun: start, reached: top.reached }
      and top.reached < 10
      and end.year == end.builder.last_year
    kept = if was.is_roofed() { before[..before.size - 1] } else { before[..] }
    return below == kept and (is_whole or is_cut_short)
  }

  stump = before.last() else return false
  reuse = if job is :reuse(chosen) { some(chosen) } else { none }
  below == before[..before.size - 1]
    and stump.finished is none
    and top == Part { ..stump, finished: end, reuse }
}

// Whether the builder has made no promise about the wish's site, and has the years to grant it.
spec fn Game.may_be_asked(self, wish: Wish) -> Bool {
  site = wish.spot.site
  (every promise in @promises { promise.wish.spot.site != site })
    and any job in wish.jobs(@cathedral, @now.builder) {
      @master().estimate(@cathedral, site, job).years <= @years_left()
    }
}

spec fn Game.has_nothing_to_add(self) -> Bool {
  every wish: Wish { not (wish.is_wishable(@cathedral) and @may_be_asked(wish)) }
}

// A better roof is asked for only when nothing else could be, and then it's the best that may be.
spec fn Game.is_right_to_ask(self, wish: Wish) -> Bool {
  @may_be_asked(wish)
    and if wish.is_for_better_roof(@cathedral) {
      @has_nothing_to_add() and every other: Wish {
        if other.is_for_better_roof(@cathedral) and @may_be_asked(other) {
          wish.is_no_worse_than(other, @cathedral)
        }
      }
    } else {
      true
    }
}

// In the first edition, nobody asked for a better roof.
spec fn Game.has_nothing_to_ask(self) -> Bool {
  @has_nothing_to_add()
    and (@edition == :first or every wish: Wish {
      not (wish.is_for_better_roof(@cathedral) and @may_be_asked(wish))
    })
}

// Whether the wish is still to be granted, and the same thing may be asked of the site today.
spec fn Game.may_be_asked_again(self, first: Wish) -> Bool {
  first.granted_at(@cathedral) is none and any wish: Wish {
    wish.spot.site == first.spot.site
      and wish.want == first.want
      and (wish.is_wishable(@cathedral) or wish.is_for_better_roof(@cathedral))
      and @may_be_asked(wish)
  }
}

// Whether the patron who was put off, if any, is back just if they may be, and otherwise forgotten.
spec fn Game.has_called_back(self, away: Postponed?) -> Bool {
  if away is some(first) and @years_left() > 0 and @may_be_asked_again(first.request.wish) {
    @phase is :audience(_) and @postponed == away
  } else {
    @postponed is none
  }
}

// Whether the entries from `first` on say that the patron who waited stayed away, if they did, and
// that nobody else did.
spec fn Game.has_entered_absence(self, first: Size, waited: Request?) -> Bool {
  gone = if @has_come_back() { none } else { waited }
  (if gone is some(request) {
    @annals.size > first and @annals.last()?.event == :stayed_away(request)
  } else {
    true
  })
    and every at in first..@annals.size {
      if @annals[at].event is :stayed_away(request) { gone == request }
    }
}

// Whether the entries from `first` on can't be taken for the end of an earlier job, and any job
// that they begin ends with the last of them, which has today's purse.
spec fn Game.has_entered_one_move(self, first: Size) -> Bool {
  every at in first..@annals.size {
    (at > first or not @annals[at].event.is_verdict())
      and if @annals[at].event is :began(_) {
        is_whole_job(@annals, at, @annals.size - 1) and @annals.last()?.purse == @purse
      } else {
        true
      }
  }
}

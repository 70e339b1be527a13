// A patron, from their first call to their last: when they call and what they ask, the three
// answers, coming back after being put off, and what becomes of a promise.
part of game

// A request whose patron was told to come back later, and the year in which they were told.
pub data Postponed { request: Request, year: Int }

// With nobody waiting, the builder goes on to the letter, to an audience or to work. One patron
// calls when a builder takes office, and another when half of their years are gone.
fn Game.carry_on(edit self) {
  proved require @postponed is none and @phase is not :writing | :ended
  claim @phase != :settling

  has_half_gone = @years_left() <= @now.year - @now.builder.first_year
  if @years_left() == 0 {
    @phase = :writing
  } else if @visits == 0 or (@visits == 1 and has_half_gone) {
    @phase = if @next_request() is some(request) { :audience(request) } else { :working }
    @visits += 1
  } else {
    @phase = :working
  }
}

// Each life has two turns for a patron to call.
fn Game.turn(self) -> Size { 2 * Int(@now.builder) + @visits }

fn Game.visit(self) -> Visit {
  claim every wish: Wish { result.allows(wish, @cathedral) == @may_be_asked(wish) }

  taken = @promises.map(request => request.wish.spot.site)
  Visit { master: @master(), years_left: @years_left(), taken, whim: @seed / 294 + @turn() }
}

fn Game.next_request(self) -> Request? {
  claim if result is some(request) {
    request.wish.makes_sense(@cathedral) and @is_right_to_ask(request.wish)
  }

  claim if result is none { @has_nothing_to_ask() }

  patron = Patron.all[(@seed / 42 + 3 * @turn()) % 7]
  visit = @visit()
  if patron.request(@cathedral, visit) is some(request) { return request }
  if @edition == :first { none } else { patron.request_better_roof(@cathedral, visit) }
}

fn Game.promise(edit self, request: Request) {
  require @phase is :audience(_)

  @purse += request.gift
  @promises.push(request)
  @see_out(:promised(request))
}

fn Game.refuse(edit self, request: Request) {
  require @phase is :audience(_)

  @see_out(:refused(request))
}

fn Game.put_off(edit self, request: Request) {
  require @phase is :audience(_)

  @record(:put_off(request))
  @phase = :working
  @postponed = Postponed { request, year: @now.year }
}

// The request of a patron who has been put off, and is still away.
pub fn Game.waiting(self) -> Request? {
  if @phase == :working { @postponed?.request } else { none }
}

// Whether the patron who is being heard has been put off already.
pub fn Game.has_come_back(self) -> Bool { @phase is :audience(_) and @postponed is not none }

// A job or a tour has ended. A patron who was put off comes back ahead of anyone else, or else
// stays away for good.
fn Game.call_back(edit self) {
  proved require @phase == :settling
  claim @has_called_back(old @postponed)
  claim @has_entered_absence(old @annals.size, (old @postponed)?.request)

  // Either way, no money changes hands, and a patron who comes back leaves nothing on record.
  claim @purse == old @purse and @promises == old @promises and @letter == old @letter
  claim @now == old @now
  claim if @has_come_back() { identical(self, Game { ..old self, phase: @phase }) }

  request = copy @postponed?.request else return @carry_on()
  if @years_left() > 0 and request.renewed(@cathedral, @visit()) is some(renewed) {
    proof sensible_wishes_are_still_open(renewed.wish, @cathedral)
    @phase = :audience(renewed)
  } else {
    @see_out(:stayed_away(request))
  }
}

// Every call ends here, in a promise, a refusal or the patron's staying away. One who was put off
// may have kept the life's second patron at the door.
fn Game.see_out(edit self, outcome: Event) {
  proved require @phase is :audience(_) | :settling

  @record(outcome)
  @postponed = none
  @carry_on()
}

// After each job or tour, a promise has been kept, has been broken or still stands.
fn Game.review_promise(edit self, request: Request) {
  if request.wish.granted_at(@cathedral) is some(spot) {
    @record(:kept(request, spot))
  } else if @is_hopeless(request.wish) {
    @purse -= request.gift
    @record(:broke(request))
  } else {
    @promises.push(request)
  }
}

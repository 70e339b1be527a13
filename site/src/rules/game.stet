// Three centuries of building, one move at a time.
import ./annals { Entry, Event, is_whole_job }
import ./builders { Builder, Credit }
import ./cathedral { Cathedral, Spot }
import ./designs { Site }
import ./estimates { Job, Master, Trouble }
import ./letters { Instruction, Letter }
import ./patrons { Patron, Request, Visit }
import ./stack { Part, Stack, Tenths }
import ./wishes { Wish, all_wishes, sensible_wishes_are_still_open }

const collection_years = 4
pub const wonder_for_faith = 2
const endowment = 70

pub const seed_count = 1_000_000

pub type Seed = Int where 0 <= it < seed_count

pub type Phase = arriving | audience(Request) | working | writing | ended

pub type Move =
  | take_office
  | promise
  | refuse
  | put_off
  | work(Site, Job)
  | collect
  | seal(Instruction, postscript: Text)

pub type Refusal = out_of_turn | impossible | too_late | too_dear

// The first edition's rules are kept only for playing again the moves that were saved under them.
pub type Edition = first | second

// A request whose patron was told to come back later, and the year in which they were told.
pub data Postponed { request: Request, year: Int }

pub type Game {
  pub readonly seed: Seed,
  pub readonly edition: Edition,
  pub readonly now: Credit = Credit { builder: :odo, year: Builder.odo.first_year },
  pub readonly phase: Phase = :arriving,
  pub readonly purse: Int = endowment,
  pub readonly cathedral: Cathedral = Cathedral(),
  pub readonly annals: List<Entry> = [],
  // The promises that are still to be kept, and the letter if it's not yet obeyed or defied.
  pub readonly promises: List<Request> = [],
  pub readonly letter: Letter? = none,
  // This is kept while the patron is away, and until they're answered if they come back.
  pub readonly postponed: Postponed? = none,
  // How many patrons have been due to call on this builder.
  visits: Size = 0,
}
  // A patron who is waiting for an answer is asking about the building as it stands now.
  claim if @phase is :audience(request) { request.wish.makes_sense(@cathedral) }
  claim if @phase is :audience(request) { request.wish.granted_at(@cathedral) is none }
  // A patron who was put off is away or is back with the same request, and never outlasts a life.
  claim if @postponed is some(first) {
    @phase == :working or (@phase is :audience(again) and again.repeats(first.request))
  }
  // A builder works until their years are gone, and only then writes the letter.
  claim (@phase is :writing | :ended) == (@now.year == @now.builder.last_year)
  // The dates on the building are in the past, and in an order in which the work could be done.
  claim @cathedral.is_dated_by(@now)
  claim @cathedral.was_built_upward()
  claim @cathedral.was_built_in_turn()
  claim @cathedral.lost_only_older_roofs()
  // A patron who falls due asks for something that may be asked, unless there's no such thing.
  // One who comes back doesn't choose again, but it must still be something that may be asked.
  claim every method {
    if @phase != old @phase and @phase is :audience(request) {
      if @has_come_back() { @may_be_asked(request.wish) } else { @is_right_to_ask(request.wish) }
    }
  }
  claim every method {
    if @visits > old @visits and @phase is not :audience(_) { @has_nothing_to_ask() }
  }
  // Nobody can come back as if for the first time, since a first call uses up a turn.
  claim every method {
    if @phase != old @phase and @phase is :audience(_) and not @has_come_back() {
      @visits == old @visits + 1
    }
  }
  // Time only goes forward, and the past is never rewritten, even by a method that's added later.
  claim every method {
    @now.year >= old @now.year and Int(@now.builder) >= Int(old @now.builder)
  }
  claim every pub method { @cathedral.continues(old @cathedral) }
  claim every method except [play, work] { @cathedral == old @cathedral }
  claim every method { (old @annals).is_prefix_of(@annals) }
  // What a move adds to the annals is dated to its start or its end.
  claim every method {
    every at in old @annals.size..@annals.size {
      @annals[at].by == old @now or @annals[at].by == @now
    }
  }

pub fn Game.new(seed: Seed, edition: Edition = :second) -> Game { Game { seed, edition } }

// From here on, the game is played by today's rules.
pub fn Game.revise(edit self) {
  claim identical(self, Game { ..old self, edition: :second })

  @edition = :second
}

// The seed deals out the seven troubles. Seven is prime, so any stride gives each builder their
// own.
pub fn Game.master(self) -> Master {
  stride = 1 + @seed / 7 % 6
  Master { builder: @now.builder, trouble: Trouble.all[(@seed + Int(@now.builder) * stride) % 7] }
}

pub fn Game.years_left(self) -> Int { @now.builder.last_year - @now.year }

pub fn Game.offerings(self) -> Int { @master().offerings(@cathedral) }

// The request of a patron who has been put off, and is still away.
pub fn Game.waiting(self) -> Request? {
  if @phase == :working { @postponed?.request } else { none }
}

// Whether the patron who is being heard has been put off already.
pub fn Game.has_come_back(self) -> Bool { @phase is :audience(_) and @postponed is not none }

// The score. Finished parts earn it, and so does keeping faith with patrons and with the dead.
pub fn Game.wonder(self) -> Int {
  times_faithful = @annals.count(entry => entry.event is :kept(_, _) | :obeyed(_, _))
  @cathedral.parts().sum(((_, part)) => part.wonder()) + times_faithful * wonder_for_faith
}

// The letter that this builder left, once a successor has taken office and read it.
pub fn Game.opened_letter(self, author: Builder) -> Letter? {
  reader = try author.successor()
  if @phase == :arriving and reader == @now.builder { return none }
  for entry in @annals {
    if entry.event is :sealed(letter) and letter.author == author { return letter }
  }

  none
}

pub fn Game.instructions(self) -> List<Instruction> {
  letters.instructions(@now.builder, @cathedral, @purse)
}

// What this builder would really put into a job. `share` is less than 10 if their life ends first.
data Effort { years: Int, marks: Int, share: Tenths }

fn Game.effort(self, site: Site, job: Job) -> Effort {
  claim if @master().estimate(@cathedral, site, job) returns estimate {
    spec is_too_long = estimate.years > @years_left()
    if succeeds {
      result.years == min(estimate.years, @years_left())
        and is_too_long == (result.share < 10)
        and (job is :begin(_) or not is_too_long)
        and 0 <= result.marks <= estimate.marks
    } else {
      fails :too_late and is_too_long and job is not :begin(_)
    }
  }

  estimate = @master().estimate(@cathedral, site, job)
  if estimate.years <= @years_left() {
    return Effort { years: estimate.years, marks: estimate.marks, share: 10 }
  }

  // The masons think it bad luck to abandon the same wall twice, or a buttress even once.
  if job is not :begin(_) { fail Refusal.too_late }
  share = max(1, 10 * @years_left() / estimate.years)
  Effort { years: @years_left(), marks: estimate.marks * share / 10, share }
}

// Whether doing this job from `start` to `end`, and nothing else, turns a site from `was` into
// `now`.
spec fn is_outcome(job: Job, was: Stack, now: Stack, start: Credit, end: Credit) -> Bool {
  (before, after) = (was.parts, now.parts)
  if job == :buttress {
    design = was.next_buttresses() else return false
    set = Part { design, begun: start, reached: 10, finished: end }
    return after == before and now.buttresses == was.buttresses + [set]
  }

  if now.buttresses != was.buttresses { return false }
  top = after.last() else return false
  below = after[..after.size - 1]
  if job is :begin(design) {
    // Work is left unfinished only when its builder's life ends.
    is_whole = top == Part { design, begun: start, reached: 10, finished: end }
    is_cut_short = top == Part { design, begun: start, reached: top.reached }
      and top.reached < 10
      and end.year == end.builder.last_year
    kept = if was.is_roofed() { before[..before.size - 1] } else { before[..] }
    return below == kept and (is_whole or is_cut_short)
  }

  stump = before.last() else return false
  reuse = if job is :reuse(chosen) { some(chosen) } else { none }
  below == before[..before.size - 1]
    and stump.finished is none
    and top == Part { ..stump, finished: end, reuse }
}

// Whether the builder has made no promise about the wish's site, and has the years to grant it.
spec fn Game.may_be_asked(self, wish: Wish) -> Bool {
  site = wish.spot.site
  (every promise in @promises { promise.wish.spot.site != site })
    and any job in wish.jobs(@cathedral, @now.builder) {
      @master().estimate(@cathedral, site, job).years <= @years_left()
    }
}

spec fn Game.has_nothing_to_add(self) -> Bool {
  every wish: Wish { not (wish.is_wishable(@cathedral) and @may_be_asked(wish)) }
}

// A better roof is asked for only when nothing else could be, and then it's the best that may be.
spec fn Game.is_right_to_ask(self, wish: Wish) -> Bool {
  @may_be_asked(wish)
    and if wish.is_for_better_roof(@cathedral) {
      @has_nothing_to_add() and every other: Wish {
        if other.is_for_better_roof(@cathedral) and @may_be_asked(other) {
          wish.is_no_worse_than(other, @cathedral)
        }
      }
    } else {
      true
    }
}

// In the first edition, nobody asked for a better roof.
spec fn Game.has_nothing_to_ask(self) -> Bool {
  @has_nothing_to_add()
    and (@edition == :first or every wish: Wish {
      not (wish.is_for_better_roof(@cathedral) and @may_be_asked(wish))
    })
}

// Whether the wish is still to be granted, and the same thing may be asked of the site today.
spec fn Game.may_be_asked_again(self, first: Wish) -> Bool {
  first.granted_at(@cathedral) is none and any wish: Wish {
    wish.spot.site == first.spot.site
      and wish.want == first.want
      and (wish.is_wishable(@cathedral) or wish.is_for_better_roof(@cathedral))
      and @may_be_asked(wish)
  }
}

// Whether the patron who was put off, if any, is back just if they may be, and otherwise forgotten.
spec fn Game.has_called_back(self, away: Postponed?) -> Bool {
  if away is some(first) and @years_left() > 0 and @may_be_asked_again(first.request.wish) {
    @phase is :audience(_) and @postponed == away
  } else {
    @postponed is none
  }
}

// Whether the entries from `first` on say that the patron who waited stayed away, if they did, and
// that nobody else did.
spec fn Game.has_entered_absence(self, first: Size, waited: Request?) -> Bool {
  gone = if @has_come_back() { none } else { waited }
  (if gone is some(request) {
    @annals.size > first and @annals.last()?.event == :stayed_away(request)
  } else {
    true
  })
    and every at in first..@annals.size {
      if @annals[at].event is :stayed_away(request) { gone == request }
    }
}

// Whether the entries from `first` on can't be taken for the end of an earlier job, and any job
// that they begin ends with the last of them, which has today's purse.
spec fn Game.has_entered_one_move(self, first: Size) -> Bool {
  every at in first..@annals.size {
    (at > first or not @annals[at].event.is_verdict())
      and if @annals[at].event is :began(_) {
        is_whole_job(@annals, at, @annals.size - 1) and @annals.last()?.purse == @purse
      } else {
        true
      }
  }
}

pub fn Game.play(edit self, move: Move) {
  // A move that's refused changes nothing.
  claim if fails { identical(self, old self) }
  claim @cathedral.credits_new_work(old @cathedral, old @now, @now)

  // Jobs and collections take time, and only a sealed letter brings the next builder.
  claim if succeeds {
    (move is :work(_, _) | :collect) == (@now.year > old @now.year)
  }

  claim @now.builder
    == if succeeds and move is :seal(_, _) {
      (old @now).builder.successor() else old @now.builder
    } else {
      old @now.builder
    }

  // Only a job builds anything. It does what was chosen, on its own site and no other.
  claim move is :work(_, _) or @cathedral == old @cathedral
  claim if move is :work(site, _) {
    every other: Site {
      other == site or @cathedral.stack(other) == (old @cathedral).stack(other)
    }
  }

  claim if succeeds and move is :work(site, job) {
    is_outcome(job, (old @cathedral).stack(site), @cathedral.stack(site), old @now, @now)
  }

  // A job that the building allows is refused only for want of years or of money.
  claim if old @phase == :working and move is :work(site, job) {
    if job.is_possible(old @cathedral, site, (old @now).builder) {
      succeeds or fails :too_late or fails :too_dear
    } else {
      fails :impossible
    }
  }

  // A job takes the years that were estimated, or else the rest of a life. Only abandoned work and
  // buttresses are ever refused for want of years, and only what the purse can't cover for want of
  // money.
  claim if old @phase == :working and move is :work(site, job) {
    if (old self).master().estimate(old @cathedral, site, job) returns estimate {
      spec is_too_long = estimate.years > (old self).years_left()
      if succeeds {
        @now.year == min(old @now.year + estimate.years, @now.builder.last_year)
          and is_too_long == (job != :buttress and @cathedral.stack(site).unfinished() is not none)
      } else if fails :too_late {
        is_too_long and job is not :begin(_)
      } else {
        fails :impossible or old @purse < estimate.marks
      }
    }
  }

  // What the guide takes for a job's final purse is the one that the move leaves in the ledger.
  claim @has_entered_one_move(old @annals.size)

  // A patron can be put off just when they haven't been already, and is then left waiting.
  claim if move == :put_off {
    succeeds == (old @phase is :audience(_) and old @postponed is none)
  }

  claim if succeeds and move == :put_off and old @phase is :audience(request) {
    @waiting() == request
      and @postponed?.year == @now.year
      and @promises == old @promises
      and @annals == old @annals + [Entry { by: @now, event: :put_off(request), purse: @purse }]
  }

  // They come back when the next job or tour ends, ahead of anyone else, if they still may.
  claim if succeeds and move is :work(_, _) | :collect { @has_called_back(old @postponed) }

  // If they don't, the annals say so, and they never say it of anyone else.
  claim @has_entered_absence(old @annals.size, if succeeds { (old self).waiting() } else { none })

  // Nobody else ever comes back.
  claim if succeeds and move is not :put_off | :work(_, _) | :collect { @postponed is none }

  // No answer but a promise brings a gift.
  claim if succeeds and old @phase is :audience(request) {
    if move == :promise {
      @purse == old @purse + request.gift and @promises == old @promises + [request]
    } else {
      @purse == old @purse and @promises == old @promises
    }
  }

  match (@phase, move) {
    (:arriving, :take_office) => @carry_on()
    (:audience(request), :promise) => @promise(copy request)
    (:audience(request), :refuse) => @refuse(copy request)
    (:audience(request), :put_off) if not @has_come_back() => @put_off(copy request)
    (:working, :work(site, job)) => @work(site, job)
    (:working, :collect) => @collect()
    (:writing, :seal(instruction, postscript)) => @seal(instruction, postscript)
    else => fail Refusal.out_of_turn
  }
}

// The game as it would be after this move.
pub fn Game.after(self, move: Move) -> Game {
  var next = self
  next.play(move)
  next
}

fn Game.promise(edit self, request: Request) {
  require @phase is :audience(_)

  @purse += request.gift
  @promises.push(request)
  @record(:promised(request))
  @end_audience()
}

fn Game.refuse(edit self, request: Request) {
  require @phase is :audience(_)

  @record(:refused(request))
  @end_audience()
}

fn Game.put_off(edit self, request: Request) {
  require @phase is :audience(_)

  @record(:put_off(request))
  @phase = :working
  @postponed = Postponed { request, year: @now.year }
}

// A patron who came back may have kept the life's second patron at the door.
fn Game.end_audience(edit self) {
  require @phase is :audience(_)

  @phase = :working
  if @postponed.take() is not none { @carry_on() }
}

fn Game.work(edit self, site: Site, job: Job) {
  require @phase == :working
  claim @cathedral.continues(old @cathedral)
  claim if succeeds { @has_called_back(old @postponed) }
  claim @has_entered_one_move(old @annals.size)
  claim if succeeds { @has_entered_absence(old @annals.size, (old self).waiting()) }

  if not job.is_possible(@cathedral, site, @now.builder) { fail Refusal.impossible }
  effort = @effort(site, job)
  gain = effort.years * @offerings() - effort.marks
  if gain < 0 and @purse + gain < -@master().credit_limit() { fail Refusal.too_dear }

  (begun, waited) = (@now, @waiting())
  spot = job.spot(@cathedral, site)
  @purse += gain
  if job is :begin(_) | :buttress { @record(:began(spot)) }
  @pass_years(effort.years)
  carry_out(edit @cathedral, site, job, begun, @now, effort.share)
  @record(if effort.share == 10 { :finished(spot) } else { :left_off(spot) })
  @take_stock(spot, waited)
}

// Does `share` tenths of the job, from `start` to `end`.
fn carry_out(
  edit cathedral: Cathedral,
  site: Site,
  job: Job,
  start: Credit,
  end: Credit,
  share: Tenths,
) {
  proved require job.is_possible(cathedral, site, start.builder)
  proved require start.builder == end.builder and start.year < end.year
  proved require share == 10 or (job is :begin(_) and end.year == end.builder.last_year)
  proved require cathedral.is_dated_by(start) and cathedral.was_built_upward()
  proved require cathedral.was_built_in_turn() and cathedral.lost_only_older_roofs()
  claim cathedral.is_dated_by(end)
  claim cathedral.was_built_upward()
  claim cathedral.was_built_in_turn()
  claim cathedral.lost_only_older_roofs()
  claim cathedral.continues(old cathedral)
  claim cathedral.credits_new_work(old cathedral, start, end)
  claim every other: Site {
    other == site or cathedral.stack(other) == (old cathedral).stack(other)
  }

  claim is_outcome(job, (old cathedral).stack(site), cathedral.stack(site), start, end)
  claim (share < 10) == (job != :buttress and cathedral.stack(site).unfinished() is not none)

  prove every level, part in cathedral.stack(site).parts {
    cathedral.part(cathedral.spot_at(site, level)) == part and part.is_dated_by(start)
  }

  match job {
    :begin(design) => {
      finished = if share == 10 { some(end) } else { none }
      cathedral.add(site, Part { design, begun: start, reached: share, finished })
    }
    :resume => cathedral.finish(site, end, none)
    :reuse(reuse) => cathedral.finish(site, end, reuse)
    :buttress => {
      design = cathedral.stack(site).next_buttresses() else panic("there's nothing to buttress")
      cathedral.buttress(site, Part { design, begun: start, reached: 10, finished: end })
    }
  }
}

fn Game.pass_years(edit self, years: Int) {
  proved require @phase == :working and 0 < years <= @years_left()

  if years == @years_left() {
    @phase = :writing
    @postponed = none
  }

  @now = Credit { ..@now, year: @now.year + years }
}

// In the first edition, a builder who had nothing left to build toured for the rest of their life.
pub fn Game.years_to_collect(self) -> Int {
  claim if @edition == :second or any wish: Wish { wish.is_wishable(@cathedral) } {
    result == min(4, @years_left())
  }

  claim if @edition == :first and every wish: Wish { not wish.suits(@cathedral) } {
    result == @years_left()
  }

  if @edition == :first and all_wishes(@cathedral).is_empty() {
    @years_left()
  } else {
    min(collection_years, @years_left())
  }
}

// Touring the parishes with the relics doubles the offerings, while the works stand idle.
pub fn Game.takings(self) -> Int { 2 * @years_to_collect() * @offerings() }

fn Game.collect(edit self) {
  require @phase == :working
  claim @has_called_back(old @postponed)

  (marks, waited) = (@takings(), @waiting())
  @pass_years(@years_to_collect())
  @purse += marks
  @record(:collected(marks))
  @take_stock(none, waited)
}

// Sees what the passing years have settled. `worked` is the part that they were spent on, and
// `waited` is the request of a patron who was waiting as they began, even if the life has now
// ended.
fn Game.take_stock(edit self, worked: Spot?, waited: Request?) {
  proved require @phase is :working | :writing
  claim @now == old @now
  claim @has_called_back(old @postponed)
  claim @has_entered_absence(old @annals.size, waited)
  claim every at in old @annals.size..@annals.size { @annals[at].event.is_verdict() }
  claim if (old @annals).last()?.purse == old @purse { @annals.last()?.purse == @purse }

  for request in replace(edit @promises, []) { @review_promise(request) }
  if @letter is some(letter) { @review_letter(copy letter, worked) }
  @call_back()
  if @postponed is not none { return }
  if waited is some(request) { @record(:stayed_away(request)) }
  @carry_on()
}

// A patron who was put off comes back, or else leaves the ledger.
fn Game.call_back(edit self) {
  proved require @phase is :working | :writing
  claim @has_called_back(old @postponed)

  // Either way, no money changes hands and nothing goes on record.
  claim identical(self, Game { ..old self, phase: @phase, postponed: @postponed })

  request = @waiting() else return
  if request.renewed(@cathedral, @visit()) is some(renewed) {
    proof sensible_wishes_are_still_open(renewed.wish, @cathedral)
    @phase = :audience(renewed)
  } else {
    @postponed = none
  }
}

fn Game.is_hopeless(self, wish: Wish) -> Bool {
  @years_left() == 0 or wish.jobs(@cathedral, @now.builder).is_empty()
}

fn Game.review_promise(edit self, request: Request) {
  if request.wish.granted_at(@cathedral) is some(spot) {
    @record(:kept(request, spot))
  } else if @is_hopeless(request.wish) {
    @purse -= request.gift
    @record(:broke(request))
  } else {
    @promises.push(request)
  }
}

// Whether the instruction has been obeyed, or none while it's too soon to say.
fn Game.has_obeyed(self, instruction: Instruction, worked: Spot?) -> Bool? {
  is_over = @years_left() == 0
  match instruction {
    :work(wish) if wish.granted_at(@cathedral) is not none => true
    :work(wish) if @is_hopeless(wish) => false
    :spare(site) if worked?.site == site => false
    :spare(_) if is_over => true
    :repay if @purse >= 0 => true
    :repay if is_over => false
    else => none
  }
}

fn Game.review_letter(edit self, letter: Letter, worked: Spot?) {
  has_obeyed = @has_obeyed(letter.instruction, worked) else return
  spot = if worked?.site == letter.instruction.site() { worked } else { none }
  if has_obeyed { @purse += letters.legacy }
  @record(if has_obeyed { :obeyed(letter, spot) } else { :defied(letter, spot) })
  @letter = none
}

// One patron calls when a builder takes office, and another when half of their years are gone.
fn Game.carry_on(edit self) {
  proved require @postponed is none

  if @years_left() == 0 { return }
  has_half_gone = @years_left() <= @now.year - @now.builder.first_year
  if @visits == 0 or (@visits == 1 and has_half_gone) {
    @phase = if @next_request() is some(request) { :audience(request) } else { :working }
    @visits += 1
  }
}

// Each life has two turns for a patron to call.
fn Game.turn(self) -> Size { 2 * Int(@now.builder) + @visits }

fn Game.visit(self) -> Visit {
  claim every wish: Wish { result.allows(wish, @cathedral) == @may_be_asked(wish) }

  taken = @promises.map(request => request.wish.spot.site)
  Visit { master: @master(), years_left: @years_left(), taken, whim: @seed / 294 + @turn() }
}

fn Game.next_request(self) -> Request? {
  claim if result is some(request) {
    request.wish.makes_sense(@cathedral) and @is_right_to_ask(request.wish)
  }

  claim if result is none { @has_nothing_to_ask() }

  patron = Patron.all[(@seed / 42 + 3 * @turn()) % 7]
  visit = @visit()
  if patron.request(@cathedral, visit) is some(request) { return request }
  if @edition == :first { none } else { patron.request_better_roof(@cathedral, visit) }
}

fn Game.seal(edit self, instruction: Instruction, postscript: Str) {
  require @phase == :writing

  if not @instructions().has(instruction) or postscript.char_count() > letters.longest_postscript {
    fail Refusal.impossible
  }

  letter = Letter { author: @now.builder, instruction, postscript }
  @record(:sealed(letter))
  @letter = letter
  @hand_over()
}

// The bankers add a quarter to any debt that passes to a new builder.
fn Game.hand_over(edit self) {
  require @phase == :writing

  next = @now.builder.successor() else {
    @phase = :ended
    return
  }

  @now = Credit { builder: next, year: next.first_year }
  @phase = :arriving
  @visits = 0
  if @purse < 0 {
    interest = (-@purse).ceil_div(4)
    @purse -= interest
    @record(:charged_interest(interest))
  }
}

fn Game.record(edit self, event: Event) { @annals.push(Entry { by: @now, event, purse: @purse }) }

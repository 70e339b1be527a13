// Three centuries of building, one move at a time.
import ./annals { Entry, Event }
import ./builders { Builder, Credit }
import ./cathedral { Cathedral, Spot }
import ./designs { Site }
import ./estimates { Job, Master, Trouble }
import ./letters { Instruction, Letter }
import ./patrons { Patron, Request, Visit }
import ./stack { Part, Tenths }
import ./wishes { Wish, all_wishes }

const collection_years = 4
pub const wonder_for_faith = 2
const endowment = 70

pub const seed_count = 1_000_000

pub type Seed = Int where 0 <= it < seed_count

pub type Phase = arriving | audience(Request) | working | writing | ended

pub type Move =
  | take_office
  | promise
  | refuse
  | work(Site, Job)
  | collect
  | seal(Instruction, postscript: Text)

pub type Refusal = out_of_turn | impossible | too_late | too_dear

pub type Game {
  pub readonly seed: Seed,
  pub readonly now: Credit = Credit { builder: :odo, year: Builder.odo.first_year },
  pub readonly phase: Phase = :arriving,
  pub readonly purse: Int = endowment,
  pub readonly cathedral: Cathedral = Cathedral(),
  pub readonly annals: List<Entry> = [],
  // The promises that are still to be kept, and the letter if it's not yet obeyed or defied.
  pub readonly promises: List<Request> = [],
  pub readonly letter: Letter? = none,
  // How many patrons have been due to call on this builder.
  visits: Size = 0,
}
  // A patron who is waiting for an answer is asking about the building as it stands now.
  claim if @phase is :audience(request) { request.wish.suits(@cathedral) }
  claim if @phase is :audience(request) { request.wish.granted_at(@cathedral) is none }

pub fn Game.new(seed: Seed) -> Game { Game { seed } }

// The seed deals out the seven troubles. Seven is prime, so any stride gives each builder their
// own.
pub fn Game.master(self) -> Master {
  stride = 1 + @seed / 7 % 6
  Master { builder: @now.builder, trouble: Trouble.all[(@seed + Int(@now.builder) * stride) % 7] }
}

pub fn Game.years_left(self) -> Int { @now.builder.last_year - @now.year }

pub fn Game.offerings(self) -> Int { @master().offerings(@cathedral) }

// The score. Finished parts earn it, and so does keeping faith with patrons and with the dead.
pub fn Game.wonder(self) -> Int {
  times_faithful = @annals.count(entry => entry.event is :kept(_, _) | :obeyed(_, _))
  @cathedral.parts().sum(((_, part)) => part.wonder()) + times_faithful * wonder_for_faith
}

// The letter that this builder left, once a successor has taken office and read it.
pub fn Game.opened_letter(self, author: Builder) -> Letter? {
  reader = try author.successor()
  if @phase == :arriving and reader == @now.builder { return none }
  for entry in @annals {
    if entry.event is :sealed(letter) and letter.author == author { return letter }
  }

  none
}

pub fn Game.instructions(self) -> List<Instruction> {
  letters.instructions(@now.builder, @cathedral, @purse)
}

// What this builder would really put into a job. `share` is less than 10 if their life ends first.
data Effort { years: Int, marks: Int, share: Tenths }

fn Game.effort(self, site: Site, job: Job) -> Effort {
  estimate = @master().estimate(@cathedral, site, job)
  if estimate.years <= @years_left() {
    return Effort { years: estimate.years, marks: estimate.marks, share: 10 }
  }

  // The masons think it bad luck to abandon the same wall twice.
  if job is not :begin(_) { fail Refusal.too_late }
  share = max(1, 10 * @years_left() / estimate.years)
  Effort { years: @years_left(), marks: estimate.marks * share / 10, share }
}

// Whether doing this job from `start` to `end`, and nothing else, turns a site's parts from
// `before` into `after`.
spec fn is_outcome(job: Job, before: [Part], after: [Part], start: Credit, end: Credit) -> Bool {
  top = after.last() else return false
  below = after[..after.size - 1]
  if job is :begin(design) {
    // Work is left unfinished only when its builder's life ends.
    is_whole = top == Part { design, begun: start, reached: 10, finished: end }
    is_cut_short = top == Part { design, begun: start, reached: top.reached }
      and top.reached < 10
      and end.year == end.builder.last_year
    return below == before and (is_whole or is_cut_short)
  }

  stump = before.last() else return false
  reuse = if job is :reuse(chosen) { some(chosen) } else { none }
  below == before[..before.size - 1]
    and stump.finished is none
    and top == Part { ..stump, finished: end, reuse }
}

pub fn Game.play(edit self, move: Move) {
  // A move that's refused changes nothing.
  claim if fails { identical(self, old self) }
  claim @cathedral.continues(old @cathedral)
  claim @cathedral.credits_new_work(old @cathedral, old @now, @now)
  claim @cathedral == old @cathedral or @now.builder == old @now.builder

  // Only a job builds anything. It does what was chosen, on its own site and no other.
  claim move is :work(_, _) or @cathedral == old @cathedral
  claim if move is :work(site, _) {
    every other: Site {
      other == site or @cathedral.stack(other) == (old @cathedral).stack(other)
    }
  }

  claim if succeeds and move is :work(site, job) {
    is_outcome(
      job,
      (old @cathedral).stack(site).parts,
      @cathedral.stack(site).parts,
      old @now,
      @now,
    )
  }

  // A job that the building allows is refused only for want of years or of money.
  claim if old @phase == :working and move is :work(site, job) {
    if job.is_possible(old @cathedral, site) {
      succeeds or fails :too_late or fails :too_dear
    } else {
      fails :impossible
    }
  }

  claim if move is :work(site, job) and (fails :too_late or fails :too_dear) {
    if (old self).master().estimate(old @cathedral, site, job) returns estimate {
      if fails :too_late {
        job is not :begin(_) and estimate.years > (old self).years_left()
      } else {
        old @purse < estimate.marks
      }
    }
  }

  match (@phase, move) {
    (:arriving, :take_office) => @carry_on()
    (:audience(request), :promise) => @promise(copy request)
    (:audience(request), :refuse) => @refuse(copy request)
    (:working, :work(site, job)) => @work(site, job)
    (:working, :collect) => @collect()
    (:writing, :seal(instruction, postscript)) => @seal(instruction, postscript)
    else => fail Refusal.out_of_turn
  }
}

// The game as it would be after this move.
pub fn Game.after(self, move: Move) -> Game {
  var next = self
  next.play(move)
  next
}

fn Game.promise(edit self, request: Request) {
  @purse += request.gift
  @promises.push(request)
  @record(:promised(request))
  @phase = :working
}

fn Game.refuse(edit self, request: Request) {
  @record(:refused(request))
  @phase = :working
}

fn Game.work(edit self, site: Site, job: Job) {
  require @phase == :working

  if not job.is_possible(@cathedral, site) { fail Refusal.impossible }
  effort = @effort(site, job)
  gain = effort.years * @offerings() - effort.marks
  if gain < 0 and @purse + gain < -@master().credit_limit() { fail Refusal.too_dear }

  begun = @now
  end = Credit { ..begun, year: begun.year + effort.years }
  @purse += gain
  match job {
    :begin(design) => {
      @record(:began(@cathedral.next_spot(site)))
      finished = if effort.share == 10 { some(end) } else { none }
      @cathedral.add(site, Part { design, begun, reached: effort.share, finished })
    }
    :resume => @cathedral.finish(site, end, none)
    :reuse(reuse) => @cathedral.finish(site, end, reuse)
  }

  @now = end
  spot = Spot { site, level: @cathedral.stack(site).parts.size - 1 }
  @record(if effort.share == 10 { :finished(spot) } else { :left_off(spot) })
  @take_stock(spot)
}

// When there's nothing left to build, a builder needn't be asked again every few years.
pub fn Game.years_to_collect(self) -> Int {
  if all_wishes(@cathedral).is_empty() {
    @years_left()
  } else {
    min(collection_years, @years_left())
  }
}

// Touring the parishes with the relics doubles the offerings, while the works stand idle.
pub fn Game.takings(self) -> Int { 2 * @years_to_collect() * @offerings() }

fn Game.collect(edit self) {
  (years, marks) = (@years_to_collect(), @takings())
  @now = Credit { ..@now, year: @now.year + years }
  @purse += marks
  @record(:collected(marks))
  @take_stock(none)
}

// Sees what the passing years have settled. `worked` is the part that they were spent on.
fn Game.take_stock(edit self, worked: Spot?) {
  for request in replace(edit @promises, []) { @review_promise(request) }
  if @letter is some(letter) { @review_letter(copy letter, worked) }
  @carry_on()
}

fn Game.is_hopeless(self, wish: Wish) -> Bool {
  @years_left() == 0 or wish.jobs(@cathedral).is_empty()
}

fn Game.review_promise(edit self, request: Request) {
  if request.wish.granted_at(@cathedral) is some(spot) {
    @record(:kept(request, spot))
  } else if @is_hopeless(request.wish) {
    @purse -= request.gift
    @record(:broke(request))
  } else {
    @promises.push(request)
  }
}

// Whether the instruction has been obeyed, or none while it's too soon to say.
fn Game.has_obeyed(self, instruction: Instruction, worked: Spot?) -> Bool? {
  is_over = @years_left() == 0
  match instruction {
    :work(wish) if wish.granted_at(@cathedral) is not none => true
    :work(wish) if @is_hopeless(wish) => false
    :spare(site) if worked?.site == site => false
    :spare(_) if is_over => true
    :repay if @purse >= 0 => true
    :repay if is_over => false
    else => none
  }
}

fn Game.review_letter(edit self, letter: Letter, worked: Spot?) {
  has_obeyed = @has_obeyed(letter.instruction, worked) else return
  spot = if worked?.site == letter.instruction.site() { worked } else { none }
  if has_obeyed { @purse += letters.legacy }
  @record(if has_obeyed { :obeyed(letter, spot) } else { :defied(letter, spot) })
  @letter = none
}

// One patron calls when a builder takes office, and another when half of their years are gone.
fn Game.carry_on(edit self) {
  has_half_gone = @years_left() <= @now.year - @now.builder.first_year
  if @years_left() == 0 {
    @phase = :writing
  } else if @visits == 0 or (@visits == 1 and has_half_gone) {
    @phase = if @next_request() is some(request) { :audience(request) } else { :working }
    @visits += 1
  }
}

fn Game.next_request(self) -> Request? {
  turn = 2 * Int(@now.builder) + @visits
  patron = Patron.all[(@seed / 42 + 3 * turn) % 7]
  taken = @promises.map(request => request.wish.spot.site)
  patron.request(@cathedral, Visit {
    master: @master(),
    years_left: @years_left(),
    taken,
    whim: @seed / 294 + turn,
  })
}

fn Game.seal(edit self, instruction: Instruction, postscript: Str) {
  if not @instructions().has(instruction) or postscript.char_count() > letters.longest_postscript {
    fail Refusal.impossible
  }

  letter = Letter { author: @now.builder, instruction, postscript }
  @record(:sealed(letter))
  @letter = letter
  @hand_over()
}

// The bankers add a quarter to any debt that passes to a new builder.
fn Game.hand_over(edit self) {
  next = @now.builder.successor() else {
    @phase = :ended
    return
  }

  @now = Credit { builder: next, year: next.first_year }
  @phase = :arriving
  @visits = 0
  if @purse < 0 {
    interest = (-@purse).ceil_div(4)
    @purse -= interest
    @record(:charged_interest(interest))
  }
}

fn Game.record(edit self, event: Event) { @annals.push(Entry { by: @now, event, purse: @purse }) }

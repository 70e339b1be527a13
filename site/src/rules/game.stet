// Three centuries of building, one move at a time.
import ./annals { Entry, Event, is_whole_job }
import ./builders { Builder, Credit }
import ./cathedral { Cathedral }
import ./designs { Site }
import ./estimates { Job, Master, Trouble }
import ./letters { Instruction, Letter }
import ./patrons { Patron, Request, Visit }
import ./spots { Spot }
import ./stack { Part, Stack, Tenths }
import ./wishes { Wish, all_wishes, sensible_wishes_are_still_open }

part game/work, game/audiences, game/succession, game/specs

pub const wonder_for_faith = 2
const endowment = 70

pub const seed_count = 1_000_000

pub type Seed = Int where 0 <= it < seed_count

// A game is `settling` only in the middle of a move, once the years of a job or a tour have passed
// and until the patrons and the letter have been seen to.
pub type Phase = arriving | audience(Request) | working | settling | writing | ended

pub type Move =
  | take_office
  | promise
  | refuse
  | put_off
  | work(Site, Job)
  | collect
  | seal(Instruction, postscript: Text)

pub type Refusal = out_of_turn | impossible | too_late | too_dear

// The first edition's rules are kept only for playing again the moves that were saved under them.
pub type Edition = first | second

pub type Game {
  pub readonly seed: Seed,
  pub readonly edition: Edition,
  pub readonly now: Credit = Credit { builder: :odo, year: Builder.odo.first_year },
  pub readonly phase: Phase = :arriving,
  pub readonly purse: Int = endowment,
  pub readonly cathedral: Cathedral = Cathedral(),
  pub readonly annals: List<Entry> = [],
  // The promises that are still to be kept, and the letter if it's not yet obeyed or defied.
  pub readonly promises: List<Request> = [],
  pub readonly letter: Letter? = none,
  // This is kept while the patron is away, and until they're answered if they come back.
  pub readonly postponed: Postponed? = none,
  // How many patrons have been due to call on this builder.
  visits: Size = 0,
}
  // A patron who is waiting for an answer is asking about the building as it stands now.
  claim if @phase is :audience(request) { request.wish.makes_sense(@cathedral) }
  claim if @phase is :audience(request) { request.wish.granted_at(@cathedral) is none }
  // A patron who was put off is away or is back with the same request, and never outlasts a life.
  claim if @postponed is some(first) {
    @phase is :working | :settling or (@phase is :audience(again) and again.repeats(first.request))
  }
  // A builder works until their years are gone, and only then writes the letter.
  claim if @phase != :settling {
    (@phase is :writing | :ended) == (@now.year == @now.builder.last_year)
  }
  // No move stops halfway.
  claim every pub method { old @phase == :settling or @phase != :settling }
  // The dates on the building are in the past, and in an order in which the work could be done.
  claim @cathedral.is_dated_by(@now)
  claim @cathedral.was_built_upward()
  claim @cathedral.was_built_in_turn()
  claim @cathedral.lost_only_older_roofs()
  // A patron who falls due asks for something that may be asked, unless there's no such thing.
  // One who comes back doesn't choose again, but it must still be something that may be asked.
  claim every method {
    if @phase != old @phase and @phase is :audience(request) {
      if @has_come_back() { @may_be_asked(request.wish) } else { @is_right_to_ask(request.wish) }
    }
  }
  claim every method {
    if @visits > old @visits and @phase is not :audience(_) { @has_nothing_to_ask() }
  }
  // Nobody can come back as if for the first time, since a first call uses up a turn.
  claim every method {
    if @phase != old @phase and @phase is :audience(_) and not @has_come_back() {
      @visits == old @visits + 1
    }
  }
  // Time only goes forward, and the past is never rewritten, even by a method that's added later.
  claim every method {
    @now.year >= old @now.year and Int(@now.builder) >= Int(old @now.builder)
  }
  claim every pub method { @cathedral.continues(old @cathedral) }
  claim every method except [play, work] { @cathedral == old @cathedral }
  claim every method { (old @annals).is_prefix_of(@annals) }
  // What a move adds to the annals is dated to its start or its end.
  claim every method {
    every at in old @annals.size..@annals.size {
      @annals[at].by == old @now or @annals[at].by == @now
    }
  }

pub fn Game.new(seed: Seed, edition: Edition = :second) -> Game {
  claim result.phase == :arriving

  Game { seed, edition }
}

// From here on, the game is played by today's rules.
pub fn Game.revise(edit self) {
  claim identical(self, Game { ..old self, edition: :second })

  @edition = :second
}

// The seed deals out the seven troubles. Seven is prime, so any stride gives each builder their
// own.
pub fn Game.master(self) -> Master {
  stride = 1 + @seed / 7 % 6
  Master { builder: @now.builder, trouble: Trouble.all[(@seed + Int(@now.builder) * stride) % 7] }
}

pub fn Game.years_left(self) -> Int { @now.builder.last_year - @now.year }

pub fn Game.offerings(self) -> Int { @master().offerings(@cathedral) }

// The score. Finished parts earn it, and so does keeping faith with patrons and with the dead.
pub fn Game.wonder(self) -> Int {
  times_faithful = @annals.count(entry => entry.event is :kept(_, _) | :obeyed(_, _))
  @cathedral.standing_parts().sum(((_, part)) => part.wonder()) + times_faithful * wonder_for_faith
}

// What each of these claims means is spelled out in game/specs.stet.
pub fn Game.play(edit self, move: Move) {
  claim if fails { identical(self, old self) }
  claim if fails refusal { is_fairly_refused(old self, move, refusal) }
  claim if succeeds { keeps_time(old self, move, self) }
  claim if succeeds { builds_what_was_chosen(old self, move, self) }
  claim if succeeds { takes_its_estimate(old self, move, self) }
  claim @cathedral.credits_new_work(old @cathedral, old @now, @now)
  claim @has_entered_one_move(old @annals.size)
  claim if succeeds { puts_off_once(old self, move, self) }
  claim if succeeds { brings_back_who_waited(old self, move, self) }
  claim if succeeds { @has_entered_absence(old @annals.size, (old self).waiting()) }
  claim if succeeds { pays_only_for_a_promise(old self, move, self) }

  match (@phase, move) {
    (:arriving, :take_office) => @carry_on()
    (:audience(request), :promise) => @promise(copy request)
    (:audience(request), :refuse) => @refuse(copy request)
    (:audience(request), :put_off) if not @has_come_back() => @put_off(copy request)
    (:working, :work(site, job)) => @work(site, job)
    (:working, :collect) => @collect()
    (:writing, :seal(instruction, postscript)) => @seal(instruction, postscript)
    else => fail Refusal.out_of_turn
  }
}

// The game as it would be after this move.
pub fn Game.after(self, move: Move) -> Game {
  var next = self
  next.play(move)
  next
}

fn Game.is_hopeless(self, wish: Wish) -> Bool {
  @years_left() == 0 or wish.jobs(@cathedral, @now.builder).is_empty()
}

fn Game.record(edit self, event: Event) { @annals.push(Entry { by: @now, event, purse: @purse }) }

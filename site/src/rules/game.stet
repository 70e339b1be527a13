// Three centuries of building, one move at a time.
import ./annals { Entry, Event }
import ./builders { Builder, Credit }
import ./cathedral { Cathedral, Spot }
import ./designs { Site }
import ./estimates { Job, Master, Trouble }
import ./stack { Part, Tenths }

pub const collection_years = 4
const endowment = 70

pub type Seed = Int where 0 <= it < 1_000_000

pub type Phase = arriving | working | writing | ended

pub type Move = take_office | work(Site, Job) | collect | seal

pub type Refusal = out_of_turn | impossible | too_late | too_dear

pub type Game {
  pub readonly seed: Seed,
  pub readonly now: Credit = Credit { builder: :odo, year: Builder.odo.first_year },
  pub readonly phase: Phase = :arriving,
  pub readonly purse: Int = endowment,
  pub readonly cathedral: Cathedral = Cathedral(),
  pub readonly annals: List<Entry> = [],
}

pub fn Game.new(seed: Seed) -> Game { Game { seed } }

// The seed deals out the seven troubles. Seven is prime, so any stride gives each builder their
// own.
pub fn Game.master(self) -> Master {
  stride = 1 + @seed / 7 % 6
  Master { builder: @now.builder, trouble: Trouble.all[(@seed + Int(@now.builder) * stride) % 7] }
}

pub fn Game.years_left(self) -> Int { @now.builder.last_year - @now.year }

pub fn Game.offerings(self) -> Int { @master().offerings(@cathedral) }

// What this builder would really put into a job. `share` is less than 10 if their life ends first.
data Effort { years: Int, marks: Int, share: Tenths }

fn Game.effort(self, site: Site, job: Job) -> Effort {
  estimate = @master().estimate(@cathedral, site, job)
  if estimate.years <= @years_left() {
    return Effort { years: estimate.years, marks: estimate.marks, share: 10 }
  }

  // The masons think it bad luck to abandon the same wall twice.
  if job is not :begin(_) { fail Refusal.too_late }
  share = max(1, 10 * @years_left() / estimate.years)
  Effort { years: @years_left(), marks: estimate.marks * share / 10, share }
}

// A move that's refused changes nothing.
pub fn Game.play(edit self, move: Move) {
  claim if fails { identical(self, old self) }
  claim @cathedral.continues(old @cathedral)
  claim @cathedral.credits_new_work(old @cathedral, old @now, @now)
  claim @cathedral == old @cathedral or @now.builder == old @now.builder

  match (@phase, move) {
    (:arriving, :take_office) => @phase = :working
    (:working, :work(site, job)) => @work(site, job)
    (:working, :collect) => @collect()
    (:writing, :seal) => @hand_over()
    else => fail Refusal.out_of_turn
  }
}

fn Game.work(edit self, site: Site, job: Job) {
  if not job.is_possible(@cathedral, site) { fail Refusal.impossible }
  effort = @effort(site, job)
  gain = effort.years * @offerings() - effort.marks
  if gain < 0 and @purse + gain < -@master().credit_limit() { fail Refusal.too_dear }

  begun = @now
  end = Credit { ..begun, year: begun.year + effort.years }
  @purse += gain
  match job {
    :begin(design) => {
      @record(:began(@cathedral.next_spot(site)))
      finished = if effort.share == 10 { some(end) } else { none }
      @cathedral.add(site, Part { design, begun, reached: effort.share, finished })
    }
    :resume => @cathedral.finish(site, end, none)
    :reuse(reuse) => @cathedral.finish(site, end, reuse)
  }

  @now = end
  spot = Spot { site, level: @cathedral.stack(site).parts.size - 1 }
  @record(if effort.share == 10 { :finished(spot) } else { :left_off(spot) })
  @take_stock()
}

// Touring the parishes with the relics doubles the offerings, while the works stand idle.
fn Game.collect(edit self) {
  years = min(collection_years, @years_left())
  marks = 2 * years * @offerings()
  @now = Credit { ..@now, year: @now.year + years }
  @purse += marks
  @record(:collected(marks))
  @take_stock()
}

fn Game.take_stock(edit self) {
  if @years_left() == 0 { @phase = :writing }
}

// The bankers add a quarter to any debt that passes to a new builder.
fn Game.hand_over(edit self) {
  next = @now.builder.successor() else {
    @phase = :ended
    return
  }

  @now = Credit { builder: next, year: next.first_year }
  @phase = :arriving
  if @purse < 0 {
    interest = (-@purse).ceil_div(4)
    @purse -= interest
    @record(:charged_interest(interest))
  }
}

fn Game.record(edit self, event: Event) { @annals.push(Entry { by: @now, event, purse: @purse }) }

// The jobs that a builder is shown for a site, and what would come of each. An offer is worked out
// by playing the move on a copy of the game, so it can't promise what the rules wouldn't deliver.
import ./builders { Builder }
import ./cathedral { Cathedral, Obstacle }
import ./designs { Design, Reuse, Site }
import ./estimates { Estimate, Job }
import ./game { Game, Refusal }
import ./omens { Omen, omens_of }
import ./spots { Spot }
import ./stack { Part }

// `purse` is what's in hand when the work stops. `omens` has what becomes of the patrons and of
// the letter, which may add to that or take from it.
pub data Prospect {
  spot: Spot,
  part: Part,
  purse: Int,
  omens: List<Omen>,
  roof_obstacle: Obstacle?,
}

pub type Outcome = allowed(Prospect) | refused(Refusal)

// `part` is what the job would make if it were allowed and seen through, and has today's date.
pub data Offer { job: Job, part: Part, estimate: Estimate, outcome: Outcome }

// The jobs that have a place on top of the site or in its roof's stead, including designs that are
// too heavy for it.
fn jobs_for(cathedral: Cathedral, site: Site, builder: Builder) -> List<Job> {
  stack = cathedral.stack(site)
  if stack.unfinished() is some(stump) {
    reuses = Reuse.all.filter(reuse => reuse.tier == stump.design.tier)
    return [Job.resume] + reuses.map(reuse => Job.reuse(reuse))
  }

  var designs = Design.all.filter(design => design.belongs(site, stack.next_level()))
  if stack.roof() is some(roof) {
    designs.retain(design => roof.is_roof_older_than(builder) and not roof.is_a(design))
  }

  designs.map(design => Job.begin(design))
}

// The ledger's own purse may have gained a legacy or lost a gift since then. An offer lists those
// as omens, so to use it would be to count them twice.
fn purse_when_work_stopped(game: Game) -> Int {
  stop = game.annals.last_where(entry => entry.event is :finished(_) | :left_off(_))
  stop?.purse else panic("no work has been done")
}

pub fn outcome_of(game: Game, site: Site, job: Job) -> Outcome {
  next = game.after(:work(site, job)) catch refusal { return :refused(refusal) }
  spot = job.spot(game.cathedral, site)
  :allowed(Prospect {
    spot,
    part: next.cathedral.part(spot) else panic("the work left nothing"),
    purse: purse_when_work_stopped(next),
    omens: omens_of(game, next),
    roof_obstacle: next.cathedral.roof_obstacle(site),
  })
}

pub fn offers(game: Game, site: Site) -> List<Offer> {
  var jobs = jobs_for(game.cathedral, site, game.now.builder)
  if Job.buttress.is_possible(game.cathedral, site, game.now.builder) { jobs.push(:buttress) }
  jobs.map(job => Offer {
    job,
    part: job.finished_part(game.cathedral.stack(site), game.now, game.now),
    estimate: game.master().estimate(game.cathedral, site, job),
    outcome: outcome_of(game, site, job),
  })
}

pub fn tour_omens(game: Game) -> List<Omen> {
  next = game.after(:collect) catch _ { panic("a builder who is at work can always tour") }
  omens_of(game, next)
}

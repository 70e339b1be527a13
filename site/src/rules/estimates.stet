// What a job costs in years and marks, which depends on who is asked to do it.
import ./builders { Builder, Credit }
import ./cathedral { Cathedral }
import ./designs { Design, Reuse, Site }
import ./spots { Spot }
import ./stack { Part, Stack }

// Each builder has one of these for life.
pub type Trouble = floods | quarry_feud | fever | vertigo | war_tax | dear_lead | wary_bankers

// What can be done on a site: begin the next part, which on a roofed site is in the roof's place,
// deal with an unfinished one, or build the next set of buttresses.
pub type Job = begin(Design) | resume | reuse(Reuse) | buttress

pub data Estimate { years: Int, marks: Int }

pub data Master { builder: Builder, trouble: Trouble }

const usual_credit = 100
const years_to_take_down = 3
pub const reuse_estimate = Estimate { years: 3, marks: 10 }

// The most that this builder may borrow up to.
pub fn Master.credit_limit(self) -> Int {
  if @trouble == :wary_bankers { 0 } else { usual_credit }
}

// The marks that come in each year.
pub fn Master.offerings(self, cathedral: Cathedral) -> Int {
  from_parts = Site.all.sum(site => cathedral.stack(site).parts.sum(part => part.income()))
  tax = if @trouble == :war_tax { 1 } else { 0 }
  3 + from_parts - tax
}

fn Master.years_for(self, design: Design, level: Size) -> Int {
  mood = if design == @builder.loves { -3 } else if design == @builder.loathes { 4 } else { 0 }
  delay = match @trouble {
    :floods if design.tier == :footing => 4
    :vertigo if level > 1 => 3
    :fever => 2
    else => 0
  }

  design.years + mood + delay
}

// Wages rise by a quarter of their first rate in each generation.
fn Master.marks_for(self, design: Design) -> Int {
  usual = design.marks * (4 + Int(@builder)) / 4
  priced = match (@trouble, design.tier) {
    (:quarry_feud, :storey) => usual * 4 / 3
    (:dear_lead, :crown) => usual * 3 / 2
    else => usual
  }

  if design == @builder.loves { priced * 3 / 4 } else { priced }
}

// Whether the building allows the builder this job, leaving time and money aside.
pub fn Job.is_possible(self, cathedral: Cathedral, site: Site, builder: Builder) -> Bool {
  match self {
    :begin(design) => if cathedral.stack(site).roof() is some(roof) {
      roof.is_roof_older_than(builder) and cathedral.can_build_over(site, design)
    } else {
      cathedral.can_begin(site, design)
    }
    :resume => cathedral.stack(site).unfinished() is not none
    :reuse(reuse) => cathedral.stack(site).unfinished()?.design.tier == reuse.tier
    :buttress => cathedral.stack(site).next_buttresses() is not none
  }
}

// The part that a possible job would work on.
pub fn Job.spot(self, cathedral: Cathedral, site: Site) -> Spot {
  match self {
    :begin(_) => cathedral.next_spot(site)
    :resume | :reuse(_) => cathedral.spot_at(site, cathedral.stack(site).parts.size - 1)
    :buttress => cathedral.next_buttress_spot(site)
  }
}

// The part that the job would leave on the stack, if it were seen through from `start` to `end`.
pub fn Job.finished_part(self, stack: Stack, start: Credit, end: Credit) -> Part {
  design = match self {
    :begin(chosen) => chosen
    :buttress => stack.next_buttresses() else panic("there's nothing to buttress")
    :resume | :reuse(_) => {
      stump = stack.unfinished() else panic("there's no work to take up")
      reuse = if self is :reuse(chosen) { some(chosen) } else { none }
      return Part { ..stump, finished: end, reuse }
    }
  }

  Part { design, begun: start, reached: 10, finished: end }
}

// What it would take to see the job through.
pub fn Master.estimate(self, cathedral: Cathedral, site: Site, job: Job) -> Estimate {
  stack = cathedral.stack(site)
  match job {
    :begin(design) => Estimate {
      years: @years_for(design, stack.next_level())
        + if stack.is_roofed() { years_to_take_down } else { 0 },
      marks: @marks_for(design),
    }
    :reuse(_) => reuse_estimate
    :buttress => {
      // Buttresses rise from the ground, so a fear of heights doesn't slow them.
      design = stack.next_buttresses() else panic("there's nothing to buttress")
      Estimate { years: @years_for(design, 0), marks: @marks_for(design) }
    }
    :resume => {
      part = stack.unfinished() else panic("there's nothing to resume")
      tenths_left = 10 - part.reached
      Estimate {
        years: max(1, (@years_for(part.design, stack.parts.size - 1) * tenths_left).ceil_div(10)),
        marks: (@marks_for(part.design) * tenths_left).ceil_div(10),
      }
    }
  }
}

// The workshop tells the reader that no trouble, taste or wage touches a new use.
pub proof fn new_uses_cost_the_same(
  master: Master,
  cathedral: Cathedral,
  site: Site,
  reuse: Reuse,
) {
  claim master.estimate(cathedral, site, :reuse(reuse)) == Estimate { years: 3, marks: 10 }
}

// Nothing changes the terms of buttresses but wages and the fever.
pub proof fn buttresses_cost_what_is_listed(master: Master, cathedral: Cathedral, site: Site) {
  claim if cathedral.stack(site).next_buttresses() is some(design) {
    spec is_flying = design == :flying_buttresses
    spec estimate = master.estimate(cathedral, site, :buttress)
    estimate.years
        == (if is_flying { 9 } else { 6 }) + (if master.trouble == :fever { 2 } else { 0 })
      and estimate.marks == (if is_flying { 20 } else { 10 }) * (4 + Int(master.builder))
  }
}

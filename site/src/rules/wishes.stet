// Something that a patron, or a builder's letter, wants done to the building.
import ./builders { Builder }
import ./cathedral { Cathedral }
import ./designs { Design, Reuse, Site }
import ./estimates { Estimate, Job, Master }
import ./spots { Spot }
import ./stack { Part }

pub type Want = footing | design(Design) | roof | completion | new_use

// The spot is where the work would be done on the day of the wish.
pub data Wish { spot: Spot, want: Want }

// Whether both want the same thing done to the same site, at whatever level.
pub fn Wish.is_same_errand(self, other: Wish) -> Bool {
  @spot.site == other.spot.site and @want == other.want
}

fn Want.is_met_by(self, part: Part) -> Bool {
  part.is_finished() and match self {
    :footing => true
    :design(design) => part.design == design and part.reuse is none
    :roof => part.design.tier == :crown
    :completion => part.reuse is none
    :new_use => part.reuse is not none
  }
}

// Whether the part at this spot is what was wished for. A builder who is asked for a spire may put
// in another storey first, but a wish about unfinished work is about that very part.
pub spec fn Wish.is_granted_by(self, cathedral: Cathedral, spot: Spot) -> Bool {
  part = cathedral.stack(@spot.site).parts.get(spot.level) else return false
  spot == cathedral.spot_at(@spot.site, spot.level) and part.finished is not none and match @want {
    :footing => spot == @spot
    :design(design) => spot.level >= @spot.level and part.design == design and part.reuse is none
    :roof => spot.level >= @spot.level and part.design.tier == :crown
    :completion => spot == @spot and part.reuse is none
    :new_use => spot == @spot and part.reuse is not none
  }
}

// The part that grants the wish, if one does.
pub fn Wish.granted_at(self, cathedral: Cathedral) -> Spot? {
  claim if result is some(spot) { @is_granted_by(cathedral, spot) }
  claim if result is none {
    every spot: Spot { not @is_granted_by(cathedral, spot) }
  }

  for level, part in cathedral.stack(@spot.site).parts {
    spot = cathedral.spot_at(@spot.site, level)
    is_in_place = if @want is :design(_) | :roof { level >= @spot.level } else { spot == @spot }
    if is_in_place and @want.is_met_by(part) { return spot }
  }

  none
}

// The jobs that would give what's wanted, if the building allowed them.
fn Want.jobs(self) -> List<Job> {
  match self {
    :footing =>
      Design.all.filter(design => design.tier == :footing).map(design => Job.begin(design))
    :design(design) => [:begin(design)]
    :roof => Design.all.filter(design => design.tier == :crown).map(design => Job.begin(design))
    :completion => [:resume]
    :new_use => Reuse.all.map(reuse => Job.reuse(reuse))
  }
}

pub spec fn Want.is_answered_by(self, job: Job) -> Bool {
  match (self, job) {
    (:footing, :begin(design)) => design.tier == :footing
    (:design(wanted), :begin(design)) => design == wanted
    (:roof, :begin(design)) => design.tier == :crown
    (:completion, :resume) | (:new_use, :reuse(_)) => true
    else => false
  }
}

// The jobs that the builder could start today, and would give what's wanted.
pub fn Wish.jobs(self, cathedral: Cathedral, builder: Builder) -> List<Job> {
  claim every job: Job {
    result.has(job)
      == (@want.is_answered_by(job) and job.is_possible(cathedral, @spot.site, builder))
  }

  @want.jobs().filter(job => job.is_possible(cathedral, @spot.site, builder))
}

// What it would take this builder to see each of those jobs through.
pub fn Wish.estimates(self, cathedral: Cathedral, master: Master) -> List<Estimate> {
  @jobs(cathedral, master.builder).map(job => master.estimate(cathedral, @spot.site, job))
}

// Whether the wish makes sense for the building as it stands, with nothing taken down.
pub spec fn Wish.suits(self, cathedral: Cathedral) -> Bool {
  parts = cathedral.stack(@spot.site).parts
  is_next = @spot == cathedral.next_spot(@spot.site)
  match @want {
    :footing => is_next and parts.is_empty()
    :design(design) => is_next and cathedral.can_begin(@spot.site, design)
    :roof => is_next and cathedral.can_begin(@spot.site, :timber_roof)
    :completion | :new_use => cathedral.stack(@spot.site).unfinished() is not none
      and @spot == cathedral.spot_at(@spot.site, parts.size - 1)
  }
}

// Anything that suits may be wished for, except that nobody minds which kind of footing they get.
pub spec fn Wish.is_wishable(self, cathedral: Cathedral) -> Bool {
  @suits(cathedral) and not (@want is :design(design) and design.tier == :footing)
}

// How much more wonder the wished-for design has than the site's roof, if it has one.
pub fn Wish.gain(self, cathedral: Cathedral) -> Int {
  roof = cathedral.stack(@spot.site).roof() else return 0
  if @want is :design(design) { design.wonder - roof.wonder() } else { 0 }
}

// Whether the wish is for a roof that could take the place of one with less wonder.
pub spec fn Wish.is_for_better_roof(self, cathedral: Cathedral) -> Bool {
  :design(design) = @want else return false
  roof = cathedral.stack(@spot.site).roof() else return false
  @spot == cathedral.next_spot(@spot.site)
    and design.tier == :crown
    and design.wonder > roof.wonder()
    and cathedral.can_build_over(@spot.site, design)
}

// Whether this roof gains more than the other, or as much and on a site that comes no later.
pub spec fn Wish.is_no_worse_than(self, other: Wish, cathedral: Cathedral) -> Bool {
  (mine, theirs) = (@gain(cathedral), other.gain(cathedral))
  mine > theirs or (mine == theirs and Int(@spot.site) <= Int(other.spot.site))
}

// A wish that's neither of these is never made.
pub spec fn Wish.makes_sense(self, cathedral: Cathedral) -> Bool {
  @suits(cathedral) or @is_for_better_roof(cathedral)
}

// Nobody is asked for what they have already built.
pub proof fn sensible_wishes_are_still_open(wish: Wish, cathedral: Cathedral) {
  claim if wish.makes_sense(cathedral) { wish.granted_at(cathedral) is none }
}

// Unless they want a better roof, a patron says that the site is a field, has a stump or is open to
// the sky, and so must not be asking about one that has its roof.
pub proof fn suitable_wishes_are_for_open_sites(wish: Wish, cathedral: Cathedral) {
  claim if wish.suits(cathedral) { not cathedral.stack(wish.spot.site).is_roofed() }
}

// All that could be wished for on one site.
fn wishes_on(cathedral: Cathedral, site: Site) -> List<Wish> {
  claim every wish in result { wish.is_wishable(cathedral) }
  claim every wish: Wish {
    if wish.spot.site == site and wish.is_wishable(cathedral) { result.has(wish) }
  }

  next = cathedral.next_spot(site)
  if cathedral.stack(site).parts.is_empty() { return [Wish { spot: next, want: :footing }] }
  if cathedral.stack(site).unfinished() is not none {
    spot = cathedral.spot_at(site, next.level - 1)
    return [Wish { spot, want: :completion }, Wish { spot, want: :new_use }]
  }

  var found = List<Wish>()
  if cathedral.can_begin(site, :timber_roof) { found.push(Wish { spot: next, want: :roof }) }
  for design in Design.all {
    if cathedral.can_begin(site, design) { found.push(Wish { spot: next, want: :design(design) }) }
  }

  found
}

pub fn all_wishes(cathedral: Cathedral) -> List<Wish> {
  claim every wish in result { wish.is_wishable(cathedral) }
  claim every wish: Wish {
    if wish.is_wishable(cathedral) { result.has(wish) }
  }

  var found = List<Wish>()
  for site in Site.all { found.append(wishes_on(cathedral, site)) }
  found
}

fn better_roofs_on(cathedral: Cathedral, site: Site) -> List<Wish> {
  claim every wish in result { wish.is_for_better_roof(cathedral) }
  claim every wish: Wish {
    if wish.spot.site == site and wish.is_for_better_roof(cathedral) { result.has(wish) }
  }

  var found = List<Wish>()
  for design in Design.all {
    wish = Wish { spot: cathedral.next_spot(site), want: :design(design) }
    is_better = design.tier == :crown and wish.gain(cathedral) > 0
    if is_better and cathedral.can_build_over(site, design) { found.push(wish) }
  }

  found
}

pub fn better_roofs(cathedral: Cathedral) -> List<Wish> {
  claim every wish in result { wish.is_for_better_roof(cathedral) }
  claim every wish: Wish {
    if wish.is_for_better_roof(cathedral) { result.has(wish) }
  }

  var found = List<Wish>()
  for site in Site.all { found.append(better_roofs_on(cathedral, site)) }
  found
}

// Of these roofs, the one that would gain the most wonder. A tie goes to the first site.
pub fn best_of(roofs: [Wish], cathedral: Cathedral) -> Wish? {
  claim (result is none) == roofs.is_empty()
  claim if result is some(best) {
    roofs.has(best) and every other in roofs { best.is_no_worse_than(other, cathedral) }
  }

  roofs.max_by(wish => (wish.gain(cathedral), -Int(wish.spot.site)))
}

// The whole building: a stack on each site.
import ./builders { Credit }
import ./designs { Design, Reuse, Site, buttress_sets }
import ./spots { Spot }
import ./stack { Part, Stack }

pub type Cathedral { stacks: List<Stack> } where stacks.size == Site.all.size
  // Nothing stands on bare ground but a footing, and a footing stands nowhere else.
  claim every stack in @stacks {
    every level, part in stack.parts { (level == 0) == (part.design.tier == :footing) }
  }
  claim every stack in @stacks {
    every part in stack.parts { part.design.tier != :buttress }
  }

// No roof has anything on it.
pub proof fn roofs_are_on_top(cathedral: Cathedral, site: Site, level: Size) {
  spec parts = cathedral.stack(site).parts
  claim if level < parts.size - 1 { parts[level].design.tier != :crown }
}

pub fn Cathedral.new() -> Cathedral { Cathedral { stacks: List.filled(Site.all.size, Stack()) } }

pub fn Cathedral.stack(self, site: Site) -> read Stack { @stacks[Int(site)] }

// The part that the spot names, even if it has been taken down.
pub fn Cathedral.part(self, spot: Spot) -> Part? {
  stack = @stack(spot.site)
  if spot.sets_before() is some(sets) {
    return if spot.generation == 0 { stack.buttresses.get(sets) } else { none }
  }

  lost = try stack.lost.get(spot.level)
  if spot.generation == lost.size { stack.parts[spot.level] } else { lost.get(spot.generation) }
}

// The spot of the part that stands at this level today.
pub fn Cathedral.spot_at(self, site: Site, level: Size) -> Spot {
  require level < @stack(site).parts.size

  Spot { site, level, generation: @stack(site).lost[level].size }
}

// Whether the spot is that of a roof which has been taken down.
pub fn Cathedral.is_lost(self, spot: Spot) -> Bool {
  lost = @stack(spot.site).lost.get(spot.level) else return false
  not spot.is_buttress and spot.generation < lost.size
}

// The part that was begun in a lost roof's place.
pub fn Cathedral.replacement(self, spot: Spot) -> Part? {
  if @is_lost(spot) { @part(spot.next_in_place()) } else { none }
}

// Who took down the part at this spot and when, which was as they began its replacement.
pub fn Cathedral.taken_down(self, spot: Spot) -> Credit? { @replacement(spot)?.begun }

// Where the next part on this site would go, which is in the roof's place if there is one.
pub fn Cathedral.next_spot(self, site: Site) -> Spot {
  stack = @stack(site)
  level = stack.next_level()
  if stack.is_roofed() { @spot_at(site, level).next_in_place() } else { Spot { site, level } }
}

// Where the site's next set of buttresses would go.
pub fn Cathedral.next_buttress_spot(self, site: Site) -> Spot {
  claim result.sets_before() == @stack(site).buttresses.size

  Spot.of_buttresses(site, @stack(site).buttresses.size)
}

// Every part that the site has had, lost roofs included, with its spot. They go from the ground up,
// and then its buttresses.
pub fn Cathedral.parts_ever_on(self, site: Site) -> List<(Spot, Part)> {
  claim every (spot, part) in result { spot.site == site and @part(spot) == part }
  claim every spot: Spot {
    if spot.site == site and @part(spot) is some(part) { result.has((spot, part)) }
  }

  claim every later in 0..result.size {
    every earlier in 0..later { result[earlier].0.is_told_before(result[later].0) }
  }

  var found = List<(Spot, Part)>()
  for level, part in @stack(site).parts {
    invariant @is_told_up_to(found, Spot { site, level })

    for generation, roof in @stack(site).lost[level] {
      invariant @is_told_up_to(found, Spot { site, level, generation })

      found.push((Spot { site, level, generation }, roof))
    }

    found.push((@spot_at(site, level), part))
  }

  for sets_before, set in @stack(site).buttresses {
    invariant @is_told_up_to(found, Spot.of_buttresses(site, sets_before))

    found.push((Spot.of_buttresses(site, sets_before), set))
  }

  found
}

// Whether `found` has, in order, just those parts of a site that are told of before `next`.
spec fn Cathedral.is_told_up_to(self, found: [(Spot, Part)], next: Spot) -> Bool {
  (every (spot, part) in found {
    spot.site == next.site and @part(spot) == part and spot.is_told_before(next)
  })
    and (every spot: Spot {
      if spot.site == next.site and spot.is_told_before(next) and @part(spot) is some(part) {
        found.has((spot, part))
      }
    })
    and every later in 0..found.size {
      every earlier in 0..later { found[earlier].0.is_told_before(found[later].0) }
    }
}

// The same, for one site after another.
pub fn Cathedral.parts_ever_begun(self) -> List<(Spot, Part)> {
  Site.all.flat_map(site => @parts_ever_on(site))
}

// Those that stand today, finished or not. That's all but the lost roofs.
pub fn Cathedral.standing_parts(self) -> List<(Spot, Part)> {
  @parts_ever_begun().filter(((spot, _)) => not @is_lost(spot))
}

// Whether every part of `earlier` is still on record, with the credits that it had then.
pub spec fn Cathedral.continues(self, earlier: Cathedral) -> Bool {
  every spot: Spot {
    if earlier.part(spot) is some(before) { @part(spot) is some(now) and now.continues(before) }
  }
}

// Whether whatever was begun since `earlier` is credited to `start`, and whatever was finished is
// credited to `end`.
pub spec fn Cathedral.credits_new_work(
  self,
  earlier: Cathedral,
  start: Credit,
  end: Credit,
) -> Bool {
  every spot: Spot {
    if @part(spot) is some(part) {
      (earlier.part(spot) is not none or part.begun == start)
        and (part.finished == earlier.part(spot)?.finished or part.finished == end)
    }
  }
}

pub spec fn Cathedral.is_dated_by(self, now: Credit) -> Bool {
  every spot: Spot {
    if @part(spot) is some(part) { part.is_dated_by(now) }
  }
}

// The masons work on one part at a time, so the register can tell parts apart by their years.
pub spec fn Cathedral.was_built_in_turn(self) -> Bool {
  every a: Spot {
    every b: Spot {
      if a != b and @part(a) is some(one) and @part(b) is some(other) {
        one.begun.year != other.begun.year
      }
    }
  }
}

// Whether nothing has been taken down but a roof that an earlier builder had finished.
pub spec fn Cathedral.lost_only_older_roofs(self) -> Bool {
  every spot: Spot {
    if @taken_down(spot) is some(by) {
      @part(spot) is some(roof)
        and roof.design.tier == :crown
        and roof.finished is some(end)
        and Int(end.builder) < Int(by.builder)
        and end.year <= by.year
    }
  }
}

// Whether each part was begun only after all of its supports had been finished.
pub spec fn Cathedral.was_built_upward(self) -> Bool {
  every upper: Spot {
    every level in 0..upper.support_count() {
      if @part(upper) is some(part) {
        @stack(upper.site).parts.get(level) is some(support)
          and support.design.tier != :crown
          and support.finished is some(ready)
          and ready.year <= part.begun.year
      }
    }
  }
}

pub fn Cathedral.can_begin(self, site: Site, design: Design) -> Bool {
  design.belongs(site, @stack(site).parts.size) and @stack(site).can_carry(design)
}

// Whether the design could take the place of the site's roof, whoever finished that.
pub fn Cathedral.can_build_over(self, site: Site, design: Design) -> Bool {
  // The old roof's weight doesn't count.
  claim if @stack(site).roof() is some(old_roof) {
    spec under = @stack(site).parts[..@stack(site).parts.size - 1]
    result
      == (design.belongs(site, under.size)
        and (design != old_roof.design or old_roof.reuse is not none)
        and every level, support in under {
          under[level + 1..].sum(part => part.design.weight) + design.weight
            <= support.strength_with(@stack(site).buttresses.size)
        })
  }

  stack = @stack(site)
  roof = stack.roof() else return false
  design.belongs(site, stack.next_level())
    and not roof.is_a(design)
    and stack.below(stack.next_level()).can_carry(design)
}

// Whether the stack has too little strength left for even the lightest storeys and roof.
fn rules_out_roof(stack: Stack, site: Site) -> Bool {
  weakest = stack.weakest() else return false
  if stack.parts.last()?.design.tier == :crown { return false }
  storeys_needed = max(0, site.fewest_storeys + 1 - stack.parts.size)
  stack.spare_at(weakest) < storeys_needed * Design.glass_wall.weight + Design.timber_roof.weight
}

// Why a site couldn't be roofed as it stands.
pub type Obstacle = needs(buttresses: Design) | dead_end

// A site is never short of more strength than its next set of buttresses would give it.
pub fn Cathedral.roof_obstacle(self, site: Site) -> Obstacle? {
  stack = @stack(site)
  if not rules_out_roof(stack, site) { return none }
  next = buttress_sets.get(stack.buttresses.size) else return :dead_end
  :needs(next)
}

// A site that has such an obstacle, up to the part that caused it, since later builders may have
// added to it anyway. A reused part is given as it was drawn, unless it was the reuse that did the
// harm.
pub fn Cathedral.up_to_last_straw(self, site: Site) -> Stack? {
  stack = @stack(site)
  for level, part in stack.parts {
    for decision in [Part { ..part, reuse: none }, part] {
      var then = stack.below(level)
      then.add(decision)
      if rules_out_roof(then, site) { return then }
    }
  }

  none
}

// If the site has a roof, that comes down.
pub fn Cathedral.add(edit self, site: Site, part: Part) {
  require @can_begin(site, part.design) or @can_build_over(site, part.design)
  spec added = (old self).next_spot(site)
  claim @part(added) == part
  claim every spot: Spot { spot == added or @part(spot) == (old self).part(spot) }
  claim @stack(site).parts == (old self).stack(site).parts[..added.level] + [part]
  claim @stack(site).buttresses == (old self).stack(site).buttresses

  edit stack = @stacks[Int(site)]
  if stack.is_roofed() { stack.build_over(part) } else { stack.add(part) }
}

pub fn Cathedral.buttress(edit self, site: Site, set: Part) {
  require @stack(site).next_buttresses() == set.design and set.is_finished()
  spec added = (old self).next_buttress_spot(site)
  claim @part(added) == set
  claim every spot: Spot { spot == added or @part(spot) == (old self).part(spot) }

  @stacks[Int(site)].buttress(set)
}

pub fn Cathedral.finish(edit self, site: Site, credit: Credit, reuse: Reuse?) {
  require @stack(site).unfinished() is not none
  spec top = (old self).spot_at(site, (old self).stack(site).parts.size - 1)
  claim (old self).part(top) is some(stump)
    and @part(top) == Part { ..stump, finished: credit, reuse }
  claim every spot: Spot { spot == top or @part(spot) == (old self).part(spot) }
  claim @continues(old self) and @credits_new_work(old self, credit, credit)

  @stacks[Int(site)].finish(credit, reuse)
}

test "a site starts with a footing, and leaves the others alone" {
  var cathedral = Cathedral()
  expect not cathedral.can_begin(:nave, :arcade)

  credit = Credit { builder: :odo, year: 1180 }
  cathedral.add(:nave, Part { design: :piles, begun: credit, reached: 10, finished: credit })
  expect cathedral.can_begin(:nave, :arcade) and not cathedral.can_begin(:nave, :piles)
  expect not cathedral.can_begin(:choir, :arcade)
  expect cathedral.standing_parts().map(((spot, _)) => spot) == [Spot { site: :nave, level: 0 }]
}

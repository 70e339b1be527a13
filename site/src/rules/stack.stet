// The rules of load. A Stack is all that stands on one site, from the footing up.
import ./builders { Builder, Credit }
import ./designs { Design, Reuse, buttress_sets, buttress_strength }

pub type Tenths = Int where 1 <= it <= 10

// `reached` is how much of the part its first builder raised. `reuse` is what a successor turned it
// into, in place of finishing it as it was drawn.
pub data Part {
  design: Design,
  begun: Credit,
  reached: Tenths,
  finished: Credit? = none,
  reuse: Reuse? = none,
}

pub fn Part.is_finished(self) -> Bool { @finished is not none }

// Whether the part is of this design today. A windmill isn't a vault, though it was begun as one.
pub fn Part.is_a(self, design: Design) -> Bool { @design == design and @reuse is none }

// An alehouse was never meant to hold up a tower, so reused work has half of its design's strength.
pub fn Part.strength(self) -> Int {
  claim result <= @design.strength
  claim if @reuse is none {
    result == @design.strength
  } else {
    0 <= @design.strength - 2 * result <= 1
  }

  if @reuse is none { @design.strength } else { @design.strength / 2 }
}

pub fn Part.wonder(self) -> Int {
  if @is_finished() { @reuse?.wonder else @design.wonder } else { 0 }
}

// What the part adds to the offerings each year. Pilgrims give a mark more for a roof that they can
// stand under, and some new uses pay rent.
pub fn Part.income(self) -> Int {
  is_roof = @design.tier == :crown and @is_finished()
  (if is_roof { 1 } else { 0 }) + (@reuse?.rent else 0)
}

// Whether this is the part that `earlier` was, with all the credits that it had then.
pub spec fn Part.continues(self, earlier: Part) -> Bool {
  @design == earlier.design
    and @begun == earlier.begun
    and @reached == earlier.reached
    and (not earlier.is_finished() or self == earlier)
}

// Whether the part's credits tell of something that could have happened by `now`. It was finished
// after it was begun, and by a successor just if its first builder's life ended first.
pub spec fn Part.is_dated_by(self, now: Credit) -> Bool {
  beginner = @begun.builder
  @begun.year < beginner.last_year and match @finished {
    none => @reached < 10 and @reuse is none and beginner.last_year <= now.year
    some(end) => @begun.year < end.year <= now.year
      and if @reached == 10 {
        end.builder == beginner and @reuse is none
      } else {
        Int(end.builder) > Int(beginner)
      }
  }
}

// What the part can carry, on a site that has this many finished sets of buttresses.
pub fn Part.strength_with(self, sets: Size) -> Int {
  claim result == @strength() + if @design.tier is :footing | :storey { 3 * sets } else { 0 }

  if @design.tier is :footing | :storey {
    @strength() + sets * buttress_strength
  } else {
    @strength()
  }
}

// Whether this is a roof that was finished by someone who came before the builder.
pub fn Part.is_roof_older_than(self, builder: Builder) -> Bool {
  @design.tier == :crown and @finished is some(end) and Int(end.builder) < Int(builder)
}

// `parts` stand on each other, and `buttresses` stand against them. For each level, `lost` has the
// roofs that were there before today's part, oldest first.
pub type Stack {
  pub readonly parts: List<Part> = [],
  pub readonly buttresses: List<Part> = [],
  pub readonly lost: List<List<Part>> = [],
}
  claim @lost.size == @parts.size
  // Whatever has something standing on it is finished.
  claim every level in 0..@parts.size - 1 { @parts[level].is_finished() }
  // No part carries more than its strength. Work that's only begun counts at its full weight.
  claim every level in 0..@parts.size {
    @parts[level + 1..].sum(part => part.design.weight)
      <= @parts[level].strength_with(@buttresses.size)
  }
  // Each set of buttresses is there once at most, and is finished.
  claim @buttresses.size <= buttress_sets.size
  claim every index, set in @buttresses { set.design == buttress_sets[index] and set.is_finished() }

pub fn Stack.new() -> Stack { Stack {} }

pub fn Stack.load_on(self, level: Size) -> Int {
  require level < @parts.size

  @parts[level + 1..].sum(part => part.design.weight)
}

pub fn Stack.strength_at(self, level: Size) -> Int {
  require level < @parts.size

  @parts[level].strength_with(@buttresses.size)
}

// How much more the part at this level could carry.
pub fn Stack.spare_at(self, level: Size) -> Int {
  require level < @parts.size

  @strength_at(level) - @load_on(level)
}

// The level that has the least to spare, and so limits what can be added.
pub fn Stack.weakest(self) -> Size? {
  claim (result is none) == @parts.is_empty()
  claim if result is some(weakest) {
    weakest < @parts.size
      and every level in 0..@parts.size { @spare_at(weakest) <= @spare_at(level) }
  }

  if @parts.is_empty() { return none }
  var weakest: Size = 0
  for level in 0..@parts.size {
    if @spare_at(level) < @spare_at(weakest) { weakest = level }
  }

  weakest
}

// The part on top, if it's still waiting to be finished.
pub fn Stack.unfinished(self) -> Part? {
  top = try @parts.last()
  if top.is_finished() { none } else { top }
}

// The part on top, if it's a finished roof.
pub fn Stack.roof(self) -> Part? {
  top = try @parts.last()
  if top.design.tier == :crown and top.is_finished() { top } else { none }
}

pub fn Stack.is_roofed(self) -> Bool { @roof() is not none }

// The level that the next part would have, which is the roof's if there is one.
pub fn Stack.next_level(self) -> Size {
  if @is_roofed() { @parts.size - 1 } else { @parts.size }
}

pub fn Stack.can_carry(self, design: Design) -> Bool {
  claim result == every level in 0..@parts.size {
    @parts[level].is_finished() and @load_on(level) + design.weight <= @strength_at(level)
  }

  weakest = @weakest() else return true
  @unfinished() is none and design.weight <= @spare_at(weakest)
}

// The set of buttresses that could be built next. Each set needs one more finished storey.
pub fn Stack.next_buttresses(self) -> Design? {
  storey = try @parts.get(@buttresses.size + 1)
  if storey.design.tier != :storey or not storey.is_finished() { return none }
  buttress_sets.get(@buttresses.size)
}

// The parts under this level, with the buttresses that the site has today.
pub fn Stack.below(self, level: Size) -> Stack {
  require level <= @parts.size
  claim result.parts == @parts[..level] and result.buttresses == @buttresses

  Stack { parts: @parts[..level], buttresses: @buttresses, lost: @lost[..level] }
}

pub fn Stack.add(edit self, part: Part) {
  require @can_carry(part.design)
  claim @parts == old @parts + [part] and @buttresses == old @buttresses
  claim @lost == old @lost + [[]]

  @parts.push(part)
  @lost.push([])
}

// Takes down the roof, and puts the part in its place.
pub fn Stack.build_over(edit self, part: Part) {
  require @is_roofed() and @below(@parts.size - 1).can_carry(part.design)
  spec top = old @parts.size - 1
  claim @parts == (old @parts)[..top] + [part] and @buttresses == old @buttresses
  claim @lost == (old @lost)[..top] + [(old @lost)[top] + [(old @parts)[top]]]

  level = @parts.size - 1
  @lost[level].push(replace(edit @parts[level], part))
}

pub fn Stack.buttress(edit self, set: Part) {
  require @next_buttresses() == set.design and set.is_finished()
  claim @parts == old @parts and @buttresses == old @buttresses + [set] and @lost == old @lost

  @buttresses.push(set)
}

// Finishes the part on top, either as it was drawn or as something else.
pub fn Stack.finish(edit self, credit: Credit, reuse: Reuse?) {
  require @unfinished() is not none
  spec top = old @parts.size - 1
  claim @parts.size == old @parts.size and @buttresses == old @buttresses and @lost == old @lost
  claim every level in 0..top { @parts[level] == (old @parts)[level] }
  claim @parts[top] == Part { ..(old @parts)[top], finished: credit, reuse }

  edit part = @parts[@parts.size - 1]
  part.finished = credit
  part.reuse = reuse
}

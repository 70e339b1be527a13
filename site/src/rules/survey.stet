// What is peculiar about the finished building, and the decision that lies behind each thing.
import ./annals { Entry, end_of_job, is_whole_job }
import ./builders { Credit }
import ./cathedral { Cathedral }
import ./designs { Design, Reuse, Site, buttress_strength }
import ./game { Game }
import ./letters { Letter }
import ./ornaments { Ornament, ornaments }
import ./spots { Spot }
import ./stack { Part }

pub type Peculiarity =
  | never_finished
  | seam(finisher: Credit)
  | reused(Reuse, finisher: Credit)
  | makeshift(wanted: Design, support: Part, spare: Int)
  | overbuilt(load: Int)
  | first_needed_by(Spot)
  | never_needed
  | favorite
  | pet_hate
  | caused_debt(marks: Int)
  | obeyed(Letter, reader: Credit)
  | defied(Letter, reader: Credit)
  | ornament(Ornament)

// What the guide has to go on for one part.
pub data Account {
  spot: Spot,
  part: Part,
  taken_down: Credit?,
  plaque: Text,
  peculiarities: List<Peculiarity>,
}

// The claim gives the whole text, so that each name and year has its own place and there's no room
// for another.
fn making(part: Part) -> Text {
  spec beginning = "Begun by {part.begun.builder.full_name} in {part.begun.year}, and "
  claim result
    == beginning + match part.finished {
      none => "never finished."
      some(end) if end.builder == part.begun.builder => "finished in {end.year}."
      some(end) if part.reuse is none => "finished by {end.builder.full_name} in {end.year}."
      some(end) => "converted by {end.builder.full_name} in {end.year}."
    }

  start = "Begun by {part.begun.builder.full_name} in {part.begun.year}"
  end = part.finished else return "{start}, and never finished."
  if end.builder == part.begun.builder { return "{start}, and finished in {end.year}." }
  verb = if part.reuse is none { "finished" } else { "converted" }
  "{start}, and {verb} by {end.builder.full_name} in {end.year}."
}

pub fn plaque(part: Part, taken_down: Credit?) -> Text {
  claim result
    == making(part) + match taken_down {
      none => ""
      some(by) => " Taken down by {by.builder.full_name} in {by.year}."
    }

  by = taken_down else return making(part)
  "{making(part)} Taken down by {by.builder.full_name} in {by.year}."
}

// What the part at this level of `parts` has left, after carrying all that's above it with the help
// of this many sets of buttresses.
spec fn spare_in(parts: [Part], level: Int, sets: Int) -> Int {
  require 0 <= level < parts.size

  parts[level].strength() + 3 * sets - parts[level + 1..].sum(part => part.design.weight)
}

// Whether `support` is one of `below`, has `spare` left, and none of the others has less.
spec fn is_weakest(support: Part, spare: Int, below: [Part], sets: Int) -> Bool {
  (any level in 0..below.size {
    below[level] == support and spare_in(below, level, sets) == spare
  }) and every level in 0..below.size { spare <= spare_in(below, level, sets) }
}

// Whether the part at `spot` would have overloaded a support, but for the buttresses at `set`.
spec fn has_needed(cathedral: Cathedral, spot: Spot, set: Spot) -> Bool {
  part = cathedral.part(spot) else return false
  sets = set.sets_before() else return false
  spot.site == set.site and not spot.is_buttress and any level in 0..spot.level {
    spare_in(cathedral.stack(spot.site).parts[..spot.level], level, sets) < part.design.weight
  }
}

spec fn was_first_to_need(cathedral: Cathedral, spot: Spot, set: Spot) -> Bool {
  first = cathedral.part(spot) else return false
  has_needed(cathedral, spot, set) and every other: Spot {
    if has_needed(cathedral, other, set) and cathedral.part(other) is some(part) {
      first.begun.year <= part.begun.year
    }
  }
}

spec fn was_never_needed(cathedral: Cathedral, set: Spot) -> Bool {
  every spot: Spot { not has_needed(cathedral, spot, set) }
}

// What the site's footing carried once this part had been begun.
fn load_with(cathedral: Cathedral, spot: Spot, part: Part) -> Int {
  require cathedral.part(spot) == part and not spot.is_buttress

  cathedral.stack(spot.site).parts[..spot.level].sum(below => below.design.weight)
    + part.design.weight
}

// Whether `load` is the most that the site's footing has ever carried.
spec fn is_heaviest(load: Int, cathedral: Cathedral, site: Site) -> Bool {
  (any spot: Spot {
    spot.site == site
      and not spot.is_buttress
      and cathedral.part(spot) is some(part)
      and load_with(cathedral, spot, part) == load
  })
    and every spot: Spot {
      if spot.site == site and not spot.is_buttress and cathedral.part(spot) is some(part) {
        load_with(cathedral, spot, part) <= load
      }
    }
}

// How many sets of buttresses the part's site had when it was begun.
fn sets_at_start(cathedral: Cathedral, spot: Spot, part: Part) -> Size {
  cathedral.stack(spot.site).buttresses.count(set => set.begun.year < part.begun.year)
}

// Whether the part was begun on borrowed money, and this was the debt once that job was all over.
spec fn was_left_owing(annals: [Entry], spot: Spot, marks: Int) -> Bool {
  any first, start in annals {
    start.event == :began(spot)
      and start.purse < 0
      and any last, end in annals { is_whole_job(annals, first, last) and end.purse == -marks }
  }
}

// Whether the building and the annals bear the peculiarity out, for the part at this spot.
pub spec fn Peculiarity.is_true_of(self, game: Game, spot: Spot) -> Bool {
  part = game.cathedral.part(spot) else return false
  parts = game.cathedral.stack(spot.site).parts
  match self {
    :never_finished => part.finished is none
    :seam(finisher) =>
      part.finished == finisher and finisher.builder != part.begun.builder and part.reuse is none
    :reused(reuse, finisher) => part.finished == finisher and part.reuse == reuse
    :makeshift(wanted, support, spare) => is_weakest(
      support,
      spare,
      parts[..spot.level],
      sets_at_start(game.cathedral, spot, part),
    ) and spare < wanted.weight
    :first_needed_by(first) => spot.is_buttress and was_first_to_need(game.cathedral, first, spot)
    :never_needed => spot.is_buttress and was_never_needed(game.cathedral, spot)
    :overbuilt(load) => part.design == :bedrock and is_heaviest(load, game.cathedral, spot.site)
    :favorite => part.design == part.begun.builder.loves
    :pet_hate => part.design == part.begun.builder.loathes
    :caused_debt(marks) => marks > 0 and was_left_owing(game.annals, spot, marks)
    :obeyed(letter, reader) => any entry in game.annals {
      entry.event == :obeyed(letter, spot) and entry.by == reader
    }
    :defied(letter, reader) => any entry in game.annals {
      entry.event == :defied(letter, spot) and entry.by == reader
    }
    :ornament(ornament) =>
      ornament.place(game.cathedral) == spot and ornament.is_recorded_in(game.annals)
  }
}

// Whether a second builder's hand in the part, or the lack of any, is among the peculiarities.
pub spec fn Account.tells_of_interruption(self) -> Bool {
  finisher = @part.finished else return @peculiarities.has(:never_finished)
  if @part.reuse is some(reuse) { return @peculiarities.has(:reused(reuse, finisher)) }
  finisher.builder == @part.begun.builder or @peculiarities.has(:seam(finisher))
}

// One account of each part that the site has had, from the ground up, and then of its buttresses.
pub fn accounts(game: Game, site: Site) -> List<Account> {
  claim every spot: Spot {
    if spot.site == site and game.cathedral.part(spot) is not none {
      any account in result { account.spot == spot }
    }
  }

  claim every later in 0..result.size {
    every earlier in 0..later { result[earlier].spot.is_told_before(result[later].spot) }
  }

  claim every account in result {
    account.spot.site == site
      and game.cathedral.part(account.spot) == account.part
      and account.taken_down == game.cathedral.taken_down(account.spot)
      and account.plaque == plaque(account.part, account.taken_down)
  }

  claim every account in result {
    every peculiarity in account.peculiarities { peculiarity.is_true_of(game, account.spot) }
  }

  claim every account in result { account.tells_of_interruption() }

  game.cathedral.parts_ever_on(site).map(((spot, part)) => account_of(game, spot, part))
}

fn account_of(game: Game, spot: Spot, part: Part) -> Account {
  require game.cathedral.part(spot) == part

  taken_down = game.cathedral.taken_down(spot)
  Account {
    spot,
    part,
    taken_down,
    plaque: plaque(part, taken_down),
    peculiarities: peculiarities(game, spot, part),
  }
}

fn peculiarities(game: Game, spot: Spot, part: Part) -> List<Peculiarity> {
  require game.cathedral.part(spot) == part
  claim every peculiarity in result { peculiarity.is_true_of(game, spot) }
  claim if interruption(part) is some(found) { result.has(found) }

  of_the_work = [
    interruption(part),
    makeshift(game.cathedral, spot, part),
    overbuilding(game.cathedral, spot, part),
    need(game.cathedral, spot),
    taste(part),
    borrowing(game.annals, spot),
  ]

  of_letters = game.annals.filter_map(entry => verdict_at(entry, spot))
  of_patrons = ornaments(game.annals).filter(ornament => {
    ornament.spot.site == spot.site and ornament.place(game.cathedral) == spot
  })

  of_the_work.filter_map(it => it) + of_letters + of_patrons.map(it => Peculiarity.ornament(it))
}

fn interruption(part: Part) -> Peculiarity? {
  finisher = part.finished else return :never_finished
  if part.reuse is some(reuse) { return :reused(reuse, finisher) }
  if finisher.builder == part.begun.builder { none } else { :seam(finisher) }
}

// The weakest of the supports under this spot, and what it had to spare for a part there when the
// site had this many sets of buttresses.
fn weakest_under(cathedral: Cathedral, spot: Spot, sets: Size) -> (Part, Int)? {
  require cathedral.part(spot) is not none and not spot.is_buttress
  claim (result is none) == (spot.level == 0)
  claim if result is some((support, spare)) {
    is_weakest(support, spare, cathedral.stack(spot.site).parts[..spot.level], sets)
  }

  below = cathedral.stack(spot.site).below(spot.level)
  weakest = try below.weakest()
  added_since = (below.buttresses.size - sets) * buttress_strength
  (below.parts[weakest], below.spare_at(weakest) - added_since)
}

// The builder's favorite, or a grand roof in place of a humble one, that would have fitted here if
// only the supports had been stronger at the time.
fn makeshift(cathedral: Cathedral, spot: Spot, part: Part) -> Peculiarity? {
  require cathedral.part(spot) == part
  claim if result is some(found) {
    found is :makeshift(wanted, support, spare)
      and is_weakest(
        support,
        spare,
        cathedral.stack(spot.site).parts[..spot.level],
        sets_at_start(cathedral, spot, part),
      )
      and spare < wanted.weight
  }

  if spot.is_buttress { return none }
  (support, spare) = try weakest_under(cathedral, spot, sets_at_start(cathedral, spot, part))
  var wishes: List<Design> = [part.begun.builder.loves]
  if part.design is :timber_roof | :battlement { wishes.extend([:vault, :spire]) }

  wanted = try wishes.first_where(design => {
    design.tier == part.design.tier
      and design.belongs(spot.site, spot.level)
      and spare < design.weight
  })

  :makeshift(wanted, support, spare)
}

// A footing that went down to the rock, where the next cheapest would have done, even for a roof
// that has since come down.
fn overbuilding(cathedral: Cathedral, spot: Spot, part: Part) -> Peculiarity? {
  claim if result is some(found) {
    found is :overbuilt(load)
      and part.design == :bedrock
      and is_heaviest(load, cathedral, spot.site)
  }

  if part.design != :bedrock or part.reached < 10 { return none }
  stacked = cathedral.parts_ever_on(spot.site).filter(((at, _)) => not at.is_buttress)
  load = try stacked.map(((at, it)) => load_with(cathedral, at, it)).max()
  if load <= Design.piles.strength { :overbuilt(load) } else { none }
}

fn needs(cathedral: Cathedral, spot: Spot, part: Part, set: Spot) -> Bool {
  require cathedral.part(spot) == part and spot.site == set.site
  claim result == has_needed(cathedral, spot, set)

  if spot.is_buttress { return false }
  sets = set.sets_before() else return false
  (_, spare) = weakest_under(cathedral, spot, sets) else return false
  spare < part.design.weight
}

// Of the parts that couldn't have been begun without this set of buttresses, the earliest.
fn need(cathedral: Cathedral, set: Spot) -> Peculiarity? {
  claim (result is not none) == set.is_buttress
  claim if result is some(found) {
    (found is :first_needed_by(spot) and was_first_to_need(cathedral, spot, set))
      or (found == :never_needed and was_never_needed(cathedral, set))
  }

  if not set.is_buttress { return none }
  needy =
    cathedral.parts_ever_on(set.site).filter(((spot, part)) => needs(cathedral, spot, part, set))
  (first, _) = needy.min_by(((_, part)) => part.begun.year) else return :never_needed
  :first_needed_by(first)
}

fn taste(part: Part) -> Peculiarity? {
  if part.design == part.begun.builder.loves { return :favorite }
  if part.design == part.begun.builder.loathes { :pet_hate } else { none }
}

// The debt that was left when the job ended, if beginning this part is what took the works from
// credit into debt. A legacy may have paid it off by then, or a gift taken back added to it.
fn borrowing(annals: [Entry], spot: Spot) -> Peculiarity? {
  claim if result is some(found) {
    found is :caused_debt(marks) and marks > 0 and was_left_owing(annals, spot, marks)
  }

  first = try annals.find_where(entry => entry.event == :began(spot))
  was_solvent = first == 0 or annals[first - 1].purse >= 0
  if not was_solvent or annals[first].purse >= 0 { return none }
  purse = annals[end_of_job(annals, first)].purse
  if purse < 0 { :caused_debt(-purse) } else { none }
}

fn verdict_at(entry: Entry, spot: Spot) -> Peculiarity? {
  match entry.event {
    :obeyed(letter, at) if at == spot => :obeyed(letter, entry.by)
    :defied(letter, at) if at == spot => :defied(letter, entry.by)
    else => none
  }
}

// The broken promises and the letters that no part accounts for. Each belongs to a site, or to
// none if it's about the debt.
pub fn loose_ends(game: Game, site: Site?) -> List<Entry> {
  game.annals.filter(entry => match entry.event {
    :broke(request) => request.wish.spot.site == site
    :obeyed(letter, none) | :defied(letter, none) => letter.instruction.site() == site
    else => false
  })
}

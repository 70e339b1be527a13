// What is peculiar about the finished building, and the decision that lies behind each thing.
import ./annals { Entry }
import ./builders { Credit }
import ./cathedral { Cathedral, Spot }
import ./designs { Design, Reuse, Site }
import ./game { Game }
import ./letters { Letter }
import ./ornaments { Ornament, ornaments }
import ./stack { Part }

pub type Peculiarity =
  | never_finished
  | seam(finisher: Credit)
  | reused(Reuse, finisher: Credit)
  | makeshift(wanted: Design, support: Part, spare: Int)
  | overbuilt(load: Int)
  | favorite
  | pet_hate
  | caused_debt(marks: Int)
  | obeyed(Letter, reader: Credit)
  | defied(Letter, reader: Credit)
  | ornament(Ornament)

// What the guide has to go on for one part.
pub data Account { spot: Spot, part: Part, plaque: Text, peculiarities: List<Peculiarity> }

// The claim gives the whole text, so that each name and year has its own place and there's no room
// for another.
pub fn plaque(part: Part) -> Text {
  spec beginning = "Begun by {part.begun.builder.full_name} in {part.begun.year}, and "
  claim result
    == beginning + match part.finished {
      none => "never finished."
      some(end) if end.builder == part.begun.builder => "finished in {end.year}."
      some(end) if part.reuse is none => "finished by {end.builder.full_name} in {end.year}."
      some(end) => "converted by {end.builder.full_name} in {end.year}."
    }

  start = "Begun by {part.begun.builder.full_name} in {part.begun.year}"
  end = part.finished else return "{start}, and never finished."
  if end.builder == part.begun.builder { return "{start}, and finished in {end.year}." }
  verb = if part.reuse is none { "finished" } else { "converted" }
  "{start}, and {verb} by {end.builder.full_name} in {end.year}."
}

// What the part at this level of `parts` has left, after carrying all that's above it.
spec fn spare_in(parts: [Part], level: Int) -> Int {
  require 0 <= level < parts.size

  parts[level].strength() - parts[level + 1..].sum(part => part.design.weight)
}

// Whether `support` is one of `below`, has `spare` left, and none of the others has less.
spec fn is_weakest(support: Part, spare: Int, below: [Part]) -> Bool {
  (any level in 0..below.size { below[level] == support and spare_in(below, level) == spare })
    and every level in 0..below.size { spare <= spare_in(below, level) }
}

// Whether the building and the annals bear the peculiarity out, for the part at this spot.
pub spec fn Peculiarity.is_true_of(self, game: Game, spot: Spot) -> Bool {
  part = game.cathedral.part(spot) else return false
  parts = game.cathedral.stack(spot.site).parts
  match self {
    :never_finished => part.finished is none
    :seam(finisher) =>
      part.finished == finisher and finisher.builder != part.begun.builder and part.reuse is none
    :reused(reuse, finisher) => part.finished == finisher and part.reuse == reuse
    :makeshift(wanted, support, spare) =>
      is_weakest(support, spare, parts[..spot.level]) and spare < wanted.weight
    :overbuilt(load) =>
      part.design == :bedrock and load == parts[spot.level + 1..].sum(above => above.design.weight)
    :favorite => part.design == part.begun.builder.loves
    :pet_hate => part.design == part.begun.builder.loathes
    :caused_debt(marks) => marks > 0
      and any entry in game.annals { entry.event == :began(spot) and entry.purse == -marks }
    :obeyed(letter, reader) => any entry in game.annals {
      entry.event == :obeyed(letter, spot) and entry.by == reader
    }
    :defied(letter, reader) => any entry in game.annals {
      entry.event == :defied(letter, spot) and entry.by == reader
    }
    :ornament(ornament) => ornament.spot == spot and ornament.is_recorded_in(game.annals)
  }
}

// Whether a second builder's hand in the part, or the lack of any, is among the peculiarities.
pub spec fn Account.tells_of_interruption(self) -> Bool {
  finisher = @part.finished else return @peculiarities.has(:never_finished)
  if @part.reuse is some(reuse) { return @peculiarities.has(:reused(reuse, finisher)) }
  finisher.builder == @part.begun.builder or @peculiarities.has(:seam(finisher))
}

// An account of each part on the site, from the ground up.
pub fn accounts(game: Game, site: Site) -> List<Account> {
  spec standing = game.cathedral.stack(site).parts
  claim result.size == standing.size
  claim every level, account in result {
    account.spot == Spot { site, level }
      and account.part == standing[level]
      and account.plaque == plaque(standing[level])
  }

  claim every account in result {
    every peculiarity in account.peculiarities { peculiarity.is_true_of(game, account.spot) }
  }

  claim every account in result { account.tells_of_interruption() }

  var found = List<Account>()
  for level, part in game.cathedral.stack(site).parts {
    spot = Spot { site, level }
    found.push(Account {
      spot,
      part,
      plaque: plaque(part),
      peculiarities: peculiarities(game, spot, part),
    })
  }

  found
}

fn peculiarities(game: Game, spot: Spot, part: Part) -> List<Peculiarity> {
  require game.cathedral.part(spot) == part
  claim every peculiarity in result { peculiarity.is_true_of(game, spot) }

  of_the_work = [
    interruption(part),
    makeshift(game.cathedral, spot, part),
    overbuilding(game.cathedral, spot, part),
    taste(part),
    borrowing(game.annals, spot),
  ]

  of_letters = game.annals.filter_map(entry => verdict_at(entry, spot))
  of_patrons = ornaments(game.annals).filter(ornament => ornament.spot == spot)
  of_the_work.filter_map(it => it) + of_letters + of_patrons.map(it => Peculiarity.ornament(it))
}

fn interruption(part: Part) -> Peculiarity? {
  finisher = part.finished else return :never_finished
  if part.reuse is some(reuse) { return :reused(reuse, finisher) }
  if finisher.builder == part.begun.builder { none } else { :seam(finisher) }
}

// The builder's favorite, or a grand roof in place of a humble one, that would have fitted here if
// only the supports had been stronger.
fn makeshift(cathedral: Cathedral, spot: Spot, part: Part) -> Peculiarity? {
  require cathedral.part(spot) == part
  claim if result is some(found) {
    found is :makeshift(wanted, support, spare)
      and is_weakest(support, spare, cathedral.stack(spot.site).parts[..spot.level])
      and spare < wanted.weight
  }

  below = cathedral.stack(spot.site).below(spot.level)
  weakest = try below.weakest()
  var wishes: List<Design> = [part.begun.builder.loves]
  if part.design is :timber_roof | :battlement { wishes.extend([:vault, :spire]) }

  wanted = try wishes.first_where(design => {
    design.tier == part.design.tier
      and design.belongs(spot.site, spot.level)
      and not below.can_carry(design)
  })

  :makeshift(wanted, below.parts[weakest], below.spare_at(weakest))
}

// A footing that went down to the rock, where the next cheapest would have done.
fn overbuilding(cathedral: Cathedral, spot: Spot, part: Part) -> Peculiarity? {
  load = cathedral.stack(spot.site).load_on(spot.level)
  is_wasted = part.design == :bedrock and part.reached == 10 and load <= Design.piles.strength
  if is_wasted { :overbuilt(load) } else { none }
}

fn taste(part: Part) -> Peculiarity? {
  if part.design == part.begun.builder.loves { return :favorite }
  if part.design == part.begun.builder.loathes { :pet_hate } else { none }
}

// Whether beginning this part is what took the works from credit into debt.
fn borrowing(annals: [Entry], spot: Spot) -> Peculiarity? {
  at = try annals.find_where(entry => entry.event == :began(spot))
  was_solvent = at == 0 or annals[at - 1].purse >= 0
  if was_solvent and annals[at].purse < 0 { :caused_debt(-annals[at].purse) } else { none }
}

fn verdict_at(entry: Entry, spot: Spot) -> Peculiarity? {
  match entry.event {
    :obeyed(letter, at) if at == spot => :obeyed(letter, entry.by)
    :defied(letter, at) if at == spot => :defied(letter, entry.by)
    else => none
  }
}

// The broken promises and the letters that no part accounts for. Each belongs to a site, or to
// none if it's about the debt.
pub fn loose_ends(game: Game, site: Site?) -> List<Entry> {
  game.annals.filter(entry => match entry.event {
    :broke(request) => request.wish.spot.site == site
    :obeyed(letter, none) | :defied(letter, none) => letter.instruction.site() == site
    else => false
  })
}

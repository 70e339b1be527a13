// The guide's story about each part.
import ../rules/builders { Builder, Credit }
import ../rules/cathedral { Cathedral }
import ../rules/designs { Design, Reuse }
import ../rules/letters { Letter }
import ../rules/ornaments { Ornament }
import ../rules/patrons { Patron }
import ../rules/spots { Spot }
import ../rules/stack { Part }
import ../rules/survey { Account, Peculiarity }
import ./names { capitalized, marks, with_article }

pub table stone(builder: Builder) -> Str {
  :odo     => "honey limestone"
  :aveline => "white chalk"
  :thibaut => "pink sandstone"
  :margery => "greenstone"
  :wenzel  => "red brick"
  :joan    => "checkered flint"
  :lucia   => "striped marble"
}

// Why anyone would choose the design. The guide falls back on this for a part with no other story.
table reason(design: Design) -> Str {
  :rubble            => "wanted it done quickly, and felt that the weight was somebody else’s problem"
  :piles             => "sank a small forest here, in a spirit of compromise"
  :bedrock           => "dug all the way down to the rock, for the sake of people who hadn’t been born"
  :stout_wall        => "was thinking of what might go on top, and not of anyone who’d want to read inside"
  :arcade            => "found that arches are mostly air, which weighs less"
  :belfry            => "thought that the town had been sleeping too well"
  :rose              => "wanted the congregation to have something to look at during the sermon"
  :glass_wall        => "wanted light, and was willing to be cold for it"
  :timber_roof       => "decided that dry today was better than glorious some day"
  :battlement        => "wasn’t expecting an attack, but liked to be thought ready"
  :vault             => "put a ceiling of stone over everyone’s heads, and asked them to have faith"
  :spire             => "meant it to be seen from the next diocese"
  :dome              => "had heard about Italy"
  :buttresses        => "had been listening to the walls at night"
  :flying_buttresses => "saw no reason why a prop shouldn’t show off"
}

table inspiration(reuse: Reuse) -> Str {
  :wine_cellar => "noticed how cool the hole stayed in August"
  :eel_pond    => "found that it had filled with rain, and that the eels had already decided"
  :alehouse    => "saw that the masons were drinking there anyway, and began to charge"
  :dovecote    => "couldn’t get the pigeons out, and so made it official"
  :windmill    => "went up to inspect the stump, lost a hat, and had an idea"
  :orchard     => "found a pear seedling in the mortar, and hadn’t the heart"
}

table likeness(patron: Patron) -> Str {
  :bishop     => "The rain comes out of it at about the length of a sermon."
  :countess   => "The family still maintains that it’s a spaniel."
  :fishmonger => "They say that in warm weather you can smell it."
  :abbess     => "The nuns are known to have waved to it."
  :constable  => "He tried to have it arrested."
  :merchant   => "He offered to buy it, and was refused again."
  :alewife    => "She was delighted, and put it on her sign."
}

// A letter in its author's own words.
pub fn quote(letter: Letter, cathedral: Cathedral) -> Text {
  order = capitalized(names.order(letter.instruction, cathedral, speaker: letter.author))
  postscript = if letter.postscript.is_empty() { "" } else { " P.S. {letter.postscript}" }
  "{letter.author.first_name}’s sealed letter said, “{order}.{postscript}”"
}

fn late_start(part: Part) -> Text {
  years_left = part.begun.builder.last_year - part.begun.year
  "{part.begun.builder.first_name} began it with only {names.years(years_left)} left"
}

fn ornament_story(ornament: Ornament, cathedral: Cathedral) -> Text {
  (patron, builder) = (ornament.request.patron, ornament.by.builder.first_name)
  errand = names.errand(ornament.request.wish, cathedral)
  origin = match ornament.kind {
    :shield => "The shield with the {patron.emblem} is {patron.title}’s, who paid {builder} "
      + "{marks(ornament.request.gift)} to {errand}."
    :gargoyle =>
      "The gargoyle is {patron.title}, who in {ornament.by.year} asked {builder} to {errand}, "
        + "and was refused. {likeness(patron)}"
  }

  if not cathedral.is_lost(ornament.spot) { return origin }
  roof = cathedral.part(ornament.spot) else panic("no roof stood there")
  "{origin} It was moved here when {names.owned(roof)} came down."
}

fn defiance(part: Part, reader: Credit, is_lost: Bool) -> Text {
  ran_out = part.begun.builder == reader.builder and part.reached < 10
  name = reader.builder.first_name
  match (ran_out, is_lost) {
    (true, false) => "{name} read it, and spent the last years on this."
    (true, true) => "{name} read it, and spent the last years on that roof."
    (false, false) => "{name} read it carefully, and did this."
    (false, true) => "{name} read it carefully, and went ahead."
  }
}

// Such as "Odo’s second stout wall". It's named as it was drawn, since that's what had the weight.
fn burden(spot: Spot, cathedral: Cathedral) -> Text {
  part = cathedral.part(spot) else panic("nothing was built there")
  alike = cathedral.parts_ever_on(spot.site).filter(((_, other)) => {
    other.design == part.design and other.begun.builder == part.begun.builder
  })

  earlier = alike.count(((_, other)) => other.begun.year < part.begun.year)
  ordinal = if alike.size > 1 { "{names.ordinals[earlier]} " } else { "" }
  name = "{part.begun.builder.first_name}’s {ordinal}{part.design.label}"
  var fates = List<Text>()
  if part.reuse is some(reuse) { fates.push("became {with_article(reuse.label)}") }
  if cathedral.is_lost(spot) { fates.push("has since been taken down") }
  if fates.is_empty() { name } else { "{name}, which {names.list(fates)}" }
}

// The guide doesn't point at a roof that's lost.
fn explain(peculiarity: Peculiarity, account: Account, cathedral: Cathedral) -> Text {
  (part, is_lost) = (account.part, account.taken_down is not none)
  builder = part.begun.builder.first_name
  match peculiarity {
    :never_finished =>
      "{late_start(part)}, and nobody ever took it up. The crane is now a protected monument."
    :seam(finisher) => {
      (lower, upper) = (stone(part.begun.builder), stone(finisher.builder))
      seam: Text = if is_lost {
        "It was {lower} below, and {upper} above."
      } else {
        "See where {lower} turns into {upper}?"
      }

      "{seam} {late_start(part)}. {finisher.builder.first_name} was willing to finish it, but not "
        + "to match it."
    }
    :reused(reuse, finisher) => {
      origin = "It was meant to be {with_article(part.design.label)}, but {late_start(part)}. "
        + "{finisher.builder.first_name} {inspiration(reuse)}."
      if is_lost { origin } else { "Yes, that’s {with_article(reuse.label)}. {origin}" }
    }
    :makeshift(wanted, support, spare) =>
      "{builder} couldn’t have had {with_article(wanted.label)} here. That weighs "
        + "{wanted.weight}, and {names.owned(support)} had {spare} to spare."
    :overbuilt(load) =>
      "{builder} dug down to the rock so that it could carry {part.strength()}, and it has "
        + "only ever been asked for {load}."
    :first_needed_by(spot) => "The first part to need them was {burden(spot, cathedral)}."
    :never_needed => "As it turned out, nothing needed them."
    :favorite => "{builder} loved {with_article(part.design.label)}, and never needed much excuse."
    :pet_hate if part.reuse is not none or is_lost =>
      "{builder} loathed {with_article(part.design.label)}, and dragged it out to make that clear."
    :pet_hate => "{builder} loathed this sort of thing, and dragged it out to make that clear."
    :caused_debt(debt) => {
      it = if part.design.tier == :buttress { "them" } else { "it" }
      "{builder} borrowed to build {it}, and left the works owing {marks(debt)}."
    }
    :obeyed(letter, reader) => "{quote(letter, cathedral)} And so {reader.builder.first_name} did."
    :defied(letter, reader) => "{quote(letter, cathedral)} {defiance(part, reader, is_lost)}"
    :ornament(ornament) => ornament_story(ornament, cathedral)
  }
}

fn explanation(account: Account, cathedral: Cathedral) -> Text {
  part = account.part
  explanations = account.peculiarities.map(it => explain(it, account, cathedral))
  if not account.peculiarities.all(
    it => it is :ornament(_) | :caused_debt(_) | :first_needed_by(_) | :never_needed
  ) {
    return explanations.join(" ")
  }

  opening: List<Text> = ["{part.begun.builder.first_name} {reason(part.design)}."]
  (opening + explanations).join(" ")
}

pub fn story(account: Account, cathedral: Cathedral) -> Text {
  told = explanation(account, cathedral)
  by = account.taken_down else return told
  wanted = cathedral.replacement(account.spot)?.design else panic("nothing took its place")
  "There was once {with_article(names.noun(account.part))} here. {told} "
    + "{by.builder.first_name} took it down to make way for {with_article(wanted.label)}."
}

// What things are called in a sentence.
import ../rules/builders { Builder }
import ../rules/cathedral { Cathedral }
import ../rules/designs { Site, Tier }
import ../rules/letters { Instruction }
import ../rules/spots { Spot }
import ../rules/stack { Part }
import ../rules/wishes { Wish }

pub const ordinals = ["first", "second", "third", "fourth", "fifth", "sixth", "seventh"]

pub fn capitalized(words: Str) -> Text {
  if words.is_empty() { "" } else { words[..1].upper_ascii() + words[1..] }
}

pub fn with_article(noun: Str) -> Text {
  if noun[0] is 'a' | 'e' | 'i' | 'o' | 'u' { "an {noun}" } else { "a {noun}" }
}

// Such as "a, b and c".
pub fn list(items: [Text]) -> Text {
  if items.size < 2 { return items.join("") }
  "{items[..items.size - 1].join(", ")} and {items[items.size - 1]}"
}

pub fn marks(count: Int) -> Text { count.with_noun("mark", "marks") }

pub fn years(count: Int) -> Text { count.with_noun("year", "years") }

pub fn balance(purse: Int) -> Text {
  if purse < 0 { "a debt of {marks(-purse)}" } else { "{marks(purse)} in the purse" }
}

pub fn place(tier: Tier, site: Site) -> Text {
  match tier {
    :footing => "for the {site.label}"
    :storey => "in the {site.label}"
    :crown => "on the {site.label}"
    :buttress => "against the {site.label}"
  }
}

// What the part is today, such as "alehouse".
pub fn noun(part: Part) -> Str { part.reuse?.label else part.design.label }

// Such as "Odo's arcade". An alehouse belongs to whoever thought of it.
pub fn owned(part: Part) -> Text {
  owner = if part.reuse is none { part.begun } else { part.finished else part.begun }
  "{owner.builder.first_name}’s {noun(part)}"
}

// The dates to put after `owned`, such as "1180–1192". A year that isn't the owner's has a name.
pub fn dates(part: Part) -> Text {
  start = part.begun
  end = part.finished else return "begun {start.year}"
  if part.reuse is not none {
    "{end.year}, from work that {start.builder.first_name} began in {start.year}"
  } else if end.builder != start.builder {
    "begun {start.year}, finished by {end.builder.first_name} in {end.year}"
  } else {
    "{start.year}–{end.year}"
  }
}

// The part as it was drawn, such as "my arcade in the nave" if `speaker` began it.
pub fn drawn_work(cathedral: Cathedral, spot: Spot, speaker: Builder? = none) -> Text {
  part = cathedral.part(spot) else panic("nothing stands there")
  owner = if speaker == part.begun.builder { "my" } else { "{part.begun.builder.first_name}’s" }
  "{owner} {part.design.label} {place(part.design.tier, spot.site)}"
}

// What has to be done to grant a wish, such as "give the nave a rose window".
pub fn errand(wish: Wish, cathedral: Cathedral, speaker: Builder? = none) -> Text {
  site = wish.spot.site.label
  match wish.want {
    :footing => "lay a footing for the {site}"
    :design(design) => {
      // These are the parts that stood on the day of the wish, whatever has been built since.
      standing = cathedral.stack(wish.spot.site).parts[..wish.spot.level]
      if standing.any(part => part.design == design and part.reuse is none) {
        "give the {site} another {design.label}"
      } else {
        "give the {site} {with_article(design.label)}"
      }
    }
    :roof => "put a roof of any kind on the {site}"
    :completion => "finish {drawn_work(cathedral, wish.spot, speaker: speaker)}"
    :new_use => "find a new use for {drawn_work(cathedral, wish.spot, speaker: speaker)}"
  }
}

pub fn order(instruction: Instruction, cathedral: Cathedral, speaker: Builder? = none) -> Text {
  match instruction {
    :work(wish) => errand(wish, cathedral, speaker: speaker)
    :spare(site) => "leave the {site.label} alone"
    :repay => "pay off the debt"
  }
}

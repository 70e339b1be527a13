// Who the builders and the patrons are.
import ../rules/builders { Builder }
import ../rules/cathedral { Cathedral }
import ../rules/designs { Site }
import ../rules/estimates { Trouble }
import ../rules/game { Game }
import ../rules/patrons { Patron, Request }
import ./names { capitalized }

pub fn arrival(builder: Builder) -> Text {
  match builder {
    :odo =>
      "Odo comes up the river with a barge of honey-colored stone. He has seen one church fall "
        + "down, and does not intend to see another."
    :aveline =>
      "Aveline learned the pointed arch in France, and brings white chalk to cut it in. She "
        + "finds Odo’s work very sincere."
    :thibaut =>
      "Thibaut was a glazier first, and thinks of a wall as the part that’s left over. He orders "
        + "pink sandstone without asking anyone."
    :margery =>
      "Margery is the daughter, sister and widow of masons, and better than all three. Her stone "
        + "is green, and her arches flicker like flames."
    :wenzel =>
      "Wenzel comes from a coast that has no stone at all, and sees no reason to start now. The "
        + "brick kilns are lit before he has unpacked."
    :joan => "Joan rules her drawings so finely that the carvers need spectacles. She builds in "
      + "checkered flint, and flattens every arch she meets."
    :lucia =>
      "Lucia has measured the ruins of Rome, and is very polite about all this. She has sent "
        + "home for striped marble."
  }
}

pub fn departure(builder: Builder) -> Text {
  match builder {
    :odo => "Odo’s hands have grown too stiff for the compasses. He thumps the nearest stone, is "
      + "satisfied, and calls for a pen."
    :aveline =>
      "Aveline can no longer climb a ladder, and is tired of being told what things look like "
        + "from the top. She calls for a pen."
    :thibaut =>
      "Thibaut’s eyes have clouded, until everything is colored light. He says it’s what he was "
        + "aiming for, and calls for a pen."
    :margery =>
      "The pestilence has come up the river. Margery pays off her crew, bars the door of the "
        + "lodge from inside, and finds a pen."
    :wenzel =>
      "Wenzel has counted his bricks, and makes it eleven short. It troubles him to the last, "
        + "but he calls for a pen."
    :joan =>
      "Joan rolls up her drawings, labels them, and labels the labels. With that done she feels "
        + "free to go, and picks up a pen."
    :lucia =>
      "The chapter has voted that three hundred years is enough. Lucia will have no successor, "
        + "but she calls for a pen all the same."
  }
}

pub table trouble_title(trouble: Trouble) -> Str {
  :floods       => "The river floods"
  :quarry_feud  => "A feud at the quarry"
  :fever        => "Fever in the town"
  :vertigo      => "No head for heights"
  :war_tax      => "The King is at war"
  :dear_lead    => "Lead is dear"
  :wary_bankers => "The bankers are wary"
}

pub table trouble_effect(trouble: Trouble) -> Str {
  :floods       => "Footings take 4 years longer."
  :quarry_feud  => "Storeys cost a third more."
  :fever        => "Every design takes 2 years longer."
  :vertigo      => "Any design above the first storey takes 3 years longer."
  :war_tax      => "Offerings are 1 mark a year less."
  :dear_lead    => "Roofs of every kind cost half as much again."
  :wary_bankers => "They will lend nothing more."
}

// All seven patrons have had their first turn by the middle of the middle life.
const second_round = (Builder.margery.first_year + Builder.margery.last_year) / 2

// Each patron calls twice in the three centuries, and has a different reason the second time.
table motive(patron: Patron, is_late: Bool) -> Str {
  :bishop     | false => "The Archbishop is coming to stay, and he notices things."
  :bishop     | true  => "I have chosen the place for my tomb, and I dislike the view from it."
  :countess   | false => "My late husband needs a great deal of praying for."
  :countess   | true  => "My sister has endowed an abbey, and mentions it daily."
  :fishmonger | false => "It has been a blessed year for herring, and we’d like it known."
  :fishmonger | true  => "The Butchers have given a candlestick. A candlestick!"
  :abbess     | false => "I was shown it in a vision, with measurements."
  :abbess     | true  => "Forty nuns have prayed about this, and we’re tired of waiting."
  :constable  | false => "The King has done something that he’s sorry for."
  :constable  | true  => "The French can see this from the road, and they’re laughing."
  :merchant   | false => "I’m told there is a difficulty about camels and needles."
  :merchant   | true  => "I thank God, and ever shall, it is the sheep have paid for all."
  :alewife    | false => "Your masons drank this money, so you may as well have it back."
  :alewife    | true  => "Pilgrims who have something to look at stay for a second jug."
}

// What anyone can see on the site today.
fn observation(cathedral: Cathedral, site: Site) -> Text {
  top = cathedral.stack(site).parts.last()
    else return "I went to see the {site.label}, and found a field."

  finished = top.finished else {
    work = "{names.owned(top)} {names.place(top.design.tier, site)}"
    return "{work} has stood unfinished since {top.begun.builder.last_year}."
  }

  // A part that was finished as drawn keeps its first builder's name, but the year isn't theirs.
  date = if top.reuse is none and finished.builder != top.begun.builder {
    ", which {finished.builder.first_name} finished in {finished.year}"
  } else {
    " of {finished.year}"
  }

  if top.design.tier == :crown {
    return "The {site.label} has to make do with {names.owned(top)}{date}."
  }

  "The {site.label} stops at {names.owned(top)}{date}, and is open to the sky."
}

pub fn plea(request: Request, cathedral: Cathedral, year: Int) -> Text {
  seen = observation(cathedral, request.wish.spot.site)
  errand = capitalized(names.errand(request.wish, cathedral))
  "{seen} {motive(request.patron, year >= second_round)} {errand}."
}

// What the patron says at today's audience. One who has come back keeps the reason that they gave.
pub fn speech(game: Game, request: Request) -> Text {
  first_call = game.postponed else return plea(request, game.cathedral, game.now.year)
  "I was told to come back. {plea(request, game.cathedral, first_call.year)}"
}

// What the guide says about a whole site, and about the whole building.
import ../rules/annals { Entry }
import ../rules/builders { Builder }
import ../rules/cathedral { Cathedral }
import ../rules/designs { Site }
import ../rules/game { Game }
import ../rules/letters { Instruction }
import ../rules/survey
import ./names { marks }
import ./stories { quote }

pub fn welcome(cathedral: Cathedral) -> Text {
  parts = cathedral.standing_parts().size
  if parts == 0 {
    return "Gather round, everyone. This is the only cathedral in Europe that you can see "
      + "straight through. Seven builders worked here for three hundred years, and never "
      + "laid a stone."
  }

  "Gather round, and mind the paper. This took three hundred years, and comes in "
    + "{parts.with_noun("part", "parts")}. People ask me who designed it, and I tell them: "
    + "nobody. But there’s a person behind every odd thing that you can see, and you can tell "
    + "who by the stone."
}

// Why the site has no roof, if it hasn't.
fn rooflessness(cathedral: Cathedral, site: Site) -> Text? {
  stack = cathedral.stack(site)
  top = stack.parts.last()
    else return "Please admire the lawn. Seven builders in a row walked past it, and each "
      + "had something more pressing to do."

  if stack.is_roofed() or not top.is_finished() { return none }
  obstacle = cathedral.roof_obstacle(site)
    else return "It could have gone on from {names.owned(top)}, but the years and the money went "
      + "elsewhere. You may want your umbrellas."

  doomed = cathedral.up_to_last_straw(site) else panic("some part is to blame")
  weakest = doomed.weakest() else panic("a dead end has a part")
  (culprit, support) = (doomed.parts[doomed.parts.size - 1], doomed.parts[weakest])
  spare = doomed.spare_at(weakest)
  reason = if culprit == support {
    "{names.owned(culprit)} can carry only {spare}."
  } else {
    "After {names.owned(culprit)}, {names.owned(support)} had {spare} to spare."
  }

  outlook: Text = match obstacle {
    :needs(set) => "needs {set.label} before it can have one"
    :dead_end => "never can have"
  }

  "It has no roof, and {outlook}. {reason} We say that it’s open to heaven."
}

fn mismatched_towers(cathedral: Cathedral) -> Text? {
  (north, south) = (cathedral.stack(:north_tower).parts, cathedral.stack(:south_tower).parts)
  if north.is_empty() or south.is_empty() { return none }
  level = try List
    .filled_by(min(north.size, south.size), i => i)
    .first_where(i => names.noun(north[i]) != names.noun(south[i]))
  "No, the towers don’t match. They part company where the north has "
    + "{names.owned(north[level])}, and the south has {names.owned(south[level])}."
}

// What became of a letter about the debt, in a life that ended with the works still owing.
fn unpaid_debt(builder: Builder, annals: [Entry]) -> Text {
  for entry in annals {
    if entry.by.builder == builder and entry.event is :promised(request) and entry.purse >= 0 {
      return "{builder.first_name} was out of debt in {entry.by.year}, on "
        + "{request.patron.title}’s gift, but it didn’t last."
    }
  }

  "{builder.first_name} never got round to it."
}

fn loose_end(entry: Entry, game: Game) -> Text {
  (builder, cathedral) = (entry.by.builder.first_name, game.cathedral)
  match entry.event {
    :broke(request) =>
      "{builder} promised {request.patron.title} to {names.errand(request.wish, cathedral)}, "
        + "and had to give the {marks(request.gift)} back in {entry.by.year}."
    :obeyed(letter, _) if letter.instruction == :repay =>
      "{quote(letter, cathedral)} {builder} had done it by {entry.by.year}."
    :obeyed(letter, _) => "{quote(letter, cathedral)} {builder} didn’t lay a finger on it."
    :defied(letter, _) if letter.instruction == :repay =>
      "{quote(letter, cathedral)} {unpaid_debt(entry.by.builder, game.annals)}"
    :defied(letter, _) => "{quote(letter, cathedral)} {builder} never got round to it."
    else => panic("this isn't a loose end")
  }
}

// What's left to say about a site after each of its parts has had its story.
pub fn remarks(game: Game, site: Site) -> List<Text> {
  towers = if site == :south_tower { mismatched_towers(game.cathedral) } else { none }
  [rooflessness(game.cathedral, site), towers].filter_map(it => it)
    + survey.loose_ends(game, site).map(entry => loose_end(entry, game))
}

pub fn finances(game: Game) -> List<Text> {
  closing: Text = if game.purse < 0 {
    "The works closed owing {marks(-game.purse)}, which is why the way out is through the gift shop."
  } else {
    "The works closed with {marks(game.purse)} in hand, which nobody has been able to find."
  }

  survey.loose_ends(game, none).map(entry => loose_end(entry, game)) + [closing]
}

// The guide's answer to the last builder's letter, which had no successor to open it.
pub table reply(instruction: Instruction) -> Str {
  :work(_)  => "Ah. Well, there’s a collecting box by the door."
  :spare(_) => "And I’m proud to say that we have."
  :repay    => "We’re in correspondence with the bank."
}

pub table verdict(wonder: Int) -> (Int, Str) {
  110..    => (4, "Worth a pilgrimage")
  85..=109 => (3, "Worth a journey")
  55..=84  => (2, "Worth a detour")
  else     => (1, "Worth a look, if it’s raining")
}

// How many parts the builder began, and how many of other people's they saw through. Lost roofs
// still count.
pub fn tally(cathedral: Cathedral, builder: Builder) -> Text {
  parts = cathedral.parts_ever_begun().map(((_, part)) => part)
  begun = parts.count(part => part.begun.builder == builder)
  inherited =
    parts.count(part => part.begun.builder != builder and part.finished?.builder == builder)
  if inherited == 0 { "began {begun}" } else { "began {begun}, took over {inherited}" }
}

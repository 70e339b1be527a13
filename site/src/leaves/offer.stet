// One job that the builder might take on, with its price and its consequences.
import ../art/parts { Thumbnail }
import ../reading
import ../rules/designs { Site, buttress_strength }
import ../rules/game { Game, Refusal }
import ../rules/offers { Offer, Prospect }
import ../rules/omens { Omen }
import ../rules/stack { Part }
import ../words/names
import ../words/news
import ./controls { MoveButton }

pub view OfferButton(game: Game, site: Site, offer: Offer) {
  part = offer.part
  builder = game.now.builder
  id = "{part.design.name}-{part.reuse?.name else "as-drawn"}"

  <MoveButton
    move={:work(site, offer.job)}
    class="plain choice offer"
    aria-label={title(offer)}
    aria-describedby="price-{id} terms-{id}"
    disabled={offer.outcome is :refused(_)}
    on.pointerenter={reading.preview(offer.job)}
    on.pointerleave={reading.preview(none)}
    on.focus={reading.preview(offer.job)}
    on.blur={reading.preview(none)}
  >
    <Thumbnail part={part}/>
    <strong>
      {title(offer)}
      if part.reuse is none and part.design == builder.loves {
        <small class="taste">" loved"</small>
      }
      if part.reuse is none and part.design == builder.loathes {
        <small class="taste">" loathed"</small>
      }
    </strong>
    <span class="price" id="price-{id}">
      "{names.years(offer.estimate.years)}, {names.marks(offer.estimate.marks)}"
    </span>
    <span class="terms" id="terms-{id}">
      if offer.job is :begin(_) and game.cathedral.stack(site).roof() is some(roof) {
        <small class="loss">{loss(roof)}</small>
      }
      match offer.outcome {
        :allowed(prospect) => <Terms
          part={part}
          sets={game.cathedral.stack(site).buttresses.size}
          prospect={prospect}
        />
        :refused(refusal) => <small class="objection">{objection(game, site, part, refusal)}</small>
      }
    </span>
  </MoveButton>
}

// `sets` is how many sets of buttresses the site has.
view Terms(part: Part, sets: Size, prospect: Prospect) {
  <small class="qualities">{qualities(part, sets)}</small>
  <small class="outlook" class.in-debt={prospect.purse < 0}>
    if prospect.purse < 0 { "→ debt {-prospect.purse}" } else { "→ purse {prospect.purse}" }
  </small>
  <span class="omens"><Consequences prospect={prospect}/></span>
}

// What the job would mean for the building, and then for the patrons and the letter.
view Consequences(prospect: Prospect) {
  if not prospect.part.is_finished() {
    <small class="omen">"You’ll live to build, and pay for, only {prospect.part.reached}0%"</small>
  }
  match prospect.roof_obstacle {
    some(:needs(set)) => <small class="omen">
      "The site would need {set.label} before it could be roofed"
    </small>
    some(:dead_end) => <small class="omen bad">"It could never be roofed after this"</small>
    none => {}
  }
  <Omens omens={prospect.omens}/>
}

pub view Omens(omens: [Omen]) {
  for i, omen in omens key i {
    is_good = omen is :verdict(:kept(_, _) | :obeyed(_, _))
    <small class={if is_good { "omen good" } else { "omen bad" }}>
      {news.forecast(omen)}
    </small>
  }
}

fn title(offer: Offer) -> Text {
  if offer.job == :resume { "Finish it" } else { names.capitalized(names.noun(offer.part)) }
}

fn loss(roof: Part) -> Text {
  "Takes down {names.owned(roof)}: −{roof.wonder()} wonder, −{roof.income()} a year"
}

fn qualities(part: Part, sets: Size) -> Text {
  tier = part.design.tier
  var found = List<Text>()
  if tier is :storey | :crown { found.push("weighs {part.design.weight}") }
  if tier is :footing | :storey { found.push("carries {part.strength_with(sets)}") }
  if tier == :buttress { found.push("supports carry {buttress_strength} more") }
  if part.wonder() > 0 { found.push("wonder {part.wonder()}") }
  if part.income() > 0 { found.push("+{part.income()} a year") }
  names.capitalized(found.join(", "))
}

fn objection(game: Game, site: Site, part: Part, refusal: Refusal) -> Text {
  limit = game.master().credit_limit()
  match refusal {
    :too_late if part.design.tier == :buttress => "You wouldn’t live to finish them."
    :too_late => "You wouldn’t live to finish it, and no wall is abandoned twice."
    :too_dear if limit == 0 => "Too dear. The bankers will lend you nothing."
    :too_dear => "Too dear. The bankers won’t let the debt pass {names.marks(limit)}."
    else => {
      standing = game.cathedral.stack(site)
      stack = standing.below(standing.next_level())
      weakest = stack.weakest() else panic("bare ground carries anything")
      support = names.owned(stack.parts[weakest])
      "Too heavy. It weighs {part.design.weight}, and {support} has {stack.spare_at(weakest)} to spare."
    }
  }
}

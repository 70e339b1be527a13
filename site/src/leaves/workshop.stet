// The builder picks a site, and chooses what to do there.
import widgets/tabs
import ../reading
import ../rules/designs { Site, buttress_strength }
import ../rules/estimates { reuse_estimate }
import ../rules/game { Game }
import ../rules/offers { offers, tour_omens }
import ../rules/stack { Stack }
import ../words/names
import ./offer { OfferButton, Omens }
import ./controls { MoveButton, Passage, TakeBack }

pub view Workshop(game: Game) {
  site = reading.site
  years = game.years_to_collect()

  <Passage>
    <tabs.Tabs
      id="sites"
      class="sites"
      aria-label="Sites"
      items={Site.all}
      selected={site}
      on.select={reading.choose_site(value)}
    >
      view label(item) {
        {names.capitalized(item.label)}
        <Courses stack={game.cathedral.stack(item)}/>
      }
    </tabs.Tabs>
    <tabs.Panel id="sites" class="site-panel">
      <Supports stack={game.cathedral.stack(site)}/>
      <h3>{prompt(game, site)}</h3>
      for offer in offers(game, site) key offer.job {
        <OfferButton game={game} site={site} offer={offer}/>
      }
      if game.cathedral.stack(site).unfinished() is not none {
        <p class="footnote">
          "A new use always takes {names.years(reuse_estimate.years)} and "
          "{names.marks(reuse_estimate.marks)}, whatever your troubles."
        </p>
      }
    </tabs.Panel>
  </Passage>
  <footer>
    <TakeBack/>
    <MoveButton
      move={:collect}
      class="main"
      aria-label="Tour the relics"
      aria-describedby="takings tour-omens"
    >
      <span class="stacked">
        "Tour the relics"
        <small id="takings">
          "Spend {names.years(years)} to raise {names.marks(game.takings())}"
        </small>
        <span class="omens" id="tour-omens"><Omens omens={tour_omens(game)}/></span>
      </span>
    </MoveButton>
  </footer>
}

fn prompt(game: Game, site: Site) -> Text {
  stack = game.cathedral.stack(site)
  if stack.roof() is some(roof) and roof.is_roof_older_than(game.now.builder) {
    return "Build over {names.owned(roof)}, or let it stand"
  }

  if stack.is_roofed() { return "The {site.label} is complete." }
  if stack.unfinished() is some(stump) { return "What is to become of {names.owned(stump)}?" }
  if stack.parts.is_empty() { return "Lay a footing for the {site.label}" }
  match game.cathedral.roof_obstacle(site) {
    some(:needs(set)) => return "The {site.label} needs {set.label} before it can be roofed"
    some(:dead_end) => return "The {site.label} can never be roofed"
    none => {}
  }

  if stack.parts.size <= site.fewest_storeys { return "Raise the {site.label}" }
  if stack.parts.size <= site.most_storeys { return "Raise the {site.label}, or roof it" }
  "Roof the {site.label}"
}

// A site at a glance, with a block of its builder's stone for each part.
view Courses(stack: Stack) {
  <span class="courses" aria-hidden="true">
    for i, part in stack.parts + stack.buttresses key i {
      <i
        class="by-{part.begun.builder.name} {part.design.tier.name}"
        class.unfinished={not part.is_finished()}
      ></i>
    }
  </span>
}

// What stands on the site, from the top down, and how much of each part's strength is in use.
// Its buttresses come last.
view Supports(stack: Stack) {
  if not stack.parts.is_empty() {
    <ol class="supports" reversed aria-label="What stands here">
      for level, part in reverse stack.parts key level {
        <li class="by-{part.begun.builder.name}">
          <span>"{names.owned(part)}, " <small>{names.dates(part)}</small></span>
          if not part.is_finished() {
            <small class="load">"unfinished"</small>
          } else if part.design.tier != :crown {
            <small class="load">
              "carries {stack.load_on(level)} of {stack.strength_at(level)}"
            </small>
            <span
              class="gauge"
              style.--used="{100 * stack.load_on(level) / stack.strength_at(level)}%"
            ></span>
          }
        </li>
      }
      for i, set in stack.buttresses key i {
        <li class="by-{set.begun.builder.name}">
          <span>"{names.owned(set)}, " <small>{names.dates(set)}</small></span>
          <small class="help">"+{buttress_strength} to each"</small>
        </li>
      }
    </ol>
  }
}

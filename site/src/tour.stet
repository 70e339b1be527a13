// The last spread, where a guide takes visitors round the whole building.
import ./art/people { GuidePortrait }
import ./leaves/register { Register }
import ./leaves/stops { Farewell, SiteStop, Welcome, account_id }
import ./popup { Highlights, PopUp }
import ./reading
import ./rules/designs { Site }
import ./rules/game { Game }
import ./rules/spots { Spot }
import ./words/names

type Stop = welcome | site(Site) | farewell

const route: List<Stop> = [Stop.welcome] + Site.all.map(site => Stop.site(site)) + [Stop.farewell]

fn place(stop: Stop) -> Text {
  match stop {
    :welcome => "the whole cathedral"
    :site(site) => "the {site.label}"
    :farewell => "the way out"
  }
}

pub view TourSpread(game: Game) {
  var position = 0
  var shows_register = false

  // The part that the guide is pointing at.
  var lit: Spot? = none
  live stop = route[@position]
  live site = if @stop is :site(site) { some(site) } else { none }

  fn walk(steps: Int) {
    @position = (@position + steps).clamp(0, route.size - 1)
    @lit = none

    // On a phone the button that was pressed is far below the start of the next stop.
    Window.scroll_into_view("tour-heading")
  }

  fn ask_about(spot: Spot) {
    @position = route.find(:site(spot.site)) else panic("the tour misses a site")
    @lit = spot
    await next_draw()
    Window.scroll_into_view(account_id(spot))
  }

  <div class="theatre">
    <PopUp
      spread={:tour}
      cathedral={game.cathedral}
      annals={game.annals}
      highlights={Highlights { close_up: @site, lit: @lit, is_pickable: true }}
      on.pick={await ask_about(value)}
    />
    <div class="aside">
      <p>"Choose any part of the building to ask the guide about it."</p>
      <button on.click={@shows_register = true}>"Register of works"</button>
    </div>
  </div>
  <article class="leaf">
    <header id="tour-heading" class="nameplate" aria-live="polite">
      <GuidePortrait/>
      <div>
        <p class="kicker">"The tour, stop {@position + 1} of {route.size}"</p>
        <h2>{names.capitalized(place(@stop))}</h2>
      </div>
    </header>
    <div
      class="passage"
      key={@position}
      tabindex="0"
      autofocus={@position == 0}
      role="region"
      aria-label="What the guide says"
    >
      match @stop {
        :welcome => <Welcome game={game}/>
        :site(site) => <SiteStop game={game} site={site} lit={edit @lit}/>
        :farewell => <Farewell game={game}/>
      }
    </div>
    <footer>
      <button disabled={@position == 0} on.click={walk(-1)}>"Back"</button>
      if route.get(@position + 1) is some(next) {
        <button class="primary" on.click={walk(1)}>"On to {place(next)}"</button>
      } else {
        <button class="main" on.click={if event.click_count < 2 { reading.start_book() }}>
          "Start a new book"
        </button>
      }
    </footer>
  </article>
  if @shows_register {
    <Register cathedral={game.cathedral} on.close={@shows_register = false}/>
  }
}

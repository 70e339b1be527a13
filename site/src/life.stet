// The spread for one builder's working life.
import ./art/people { Portrait }
import ./leaves/arrival { Arrival }
import ./leaves/audience { Audience }
import ./leaves/chronicle { Chronicle }
import ./leaves/deathbed { Deathbed }
import ./leaves/workshop { Workshop }
import ./ledger { Ledger }
import ./popup { Highlights, PopUp }
import ./reading
import ./rules/game { Game }
import ./rules/letters { Letter }
import ./rules/offers { outcome_of }
import ./rules/spots { Spot }
import ./rules/stack { Part }
import ./words/lives
import ./words/names
import ./words/news

pub view LifeSpread(game: Game) {
  <div class="theatre">
    <p class="news" role="status">{latest_news(game)}</p>
    <PopUp
      spread={:life(game.now.builder)}
      cathedral={game.cathedral}
      annals={game.annals}
      highlights={highlights(game)}
      on.pick={reading.choose_site(value.site)}
    />
    <Ledger game={game}/>
  </div>
  <article class="leaf" key={game.now.builder}>
    <Nameplate game={game}/>
    match game.phase {
      :arriving => <Arrival game={game}/>
      // One audience can follow another, and the second starts at the top, with a fresh focus.
      :audience(request) => <Audience game={game} request={request} key={request.patron}/>
      :working => <Workshop game={game}/>
      :writing => <Deathbed game={game}/>
      :settling | :ended => {}
    }
  </article>
}

// A life that's over. `game` is as that builder left it.
pub view PastSpread(game: Game, letter: Letter?) {
  <div class="theatre">
    <p class="news">"The cathedral as {game.now.builder.first_name} left it"</p>
    <PopUp spread={:life(game.now.builder)} cathedral={game.cathedral} annals={game.annals}/>
    <Ledger game={game}/>
  </div>
  <article class="leaf" key={game.now.builder}>
    <Nameplate game={game}/>
    <Chronicle game={game} letter={letter}/>
  </article>
}

// All that this builder has seen happen this year.
fn latest_news(game: Game) -> Text {
  entries = game.annals.filter(entry => entry.by == game.now)
  reports = entries.filter_map(entry => news.report(entry, game.cathedral))
  if reports.is_empty() { "" } else { "{game.now.year}. {reports.join(" ")}" }
}

fn highlights(game: Game) -> Highlights {
  match game.phase {
    :audience(request) => Highlights { site: request.wish.spot.site, caller: request.patron }
    :working => Highlights { site: reading.site, ghost: ghost(game), is_pickable: true }
    else => Highlights {}
  }
}

// The part that would come of the job that the reader is pointing at.
fn ghost(game: Game) -> (Spot, Part)? {
  :allowed(prospect) = outcome_of(game, reading.site, try reading.previewed) else return none
  (prospect.spot, prospect.part)
}

view Nameplate(game: Game) {
  builder = game.now.builder

  <header class="nameplate">
    <Portrait builder={builder}/>
    <div>
      <p class="kicker">
        "The {names.ordinals[Int(builder)]} builder, {builder.first_year}–{builder.last_year}"
      </p>
      <h2>{builder.full_name}</h2>
      if game.phase != :arriving {
        trouble = game.master().trouble
        <small>"{lives.trouble_title(trouble)}. {lives.trouble_effect(trouble)}"</small>
      }
    </div>
  </header>
}

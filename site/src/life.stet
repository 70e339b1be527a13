// The spread for one builder's working life.
import ./art/people { Portrait }
import ./leaves/arrival { Arrival }
import ./leaves/audience { Audience }
import ./ledger { Ledger }
import ./popup { PopUp }
import ./rules/builders { Builder }
import ./rules/game { Game }
import ./words/lives

pub view LifeSpread(game: Game) {
  <div class="theatre">
    <PopUp spread={:life(game.now.builder)} cathedral={game.cathedral}/>
    <Ledger game={game}/>
  </div>
  <article class="leaf">
    <Nameplate game={game}/>
    match game.phase {
      :arriving => <Arrival game={game}/>
      :audience(request) => <Audience game={game} request={request}/>
      else => {}
    }
  </article>
}

const ordinals = ["first", "second", "third", "fourth", "fifth", "sixth", "seventh"]

view Nameplate(game: Game) {
  builder = game.now.builder

  <header class="nameplate">
    <Portrait builder={builder}/>
    <div>
      <p class="kicker">
        "The {ordinals[Int(builder)]} builder, {builder.first_year}–{builder.last_year}"
      </p>
      <h2>{builder.full_name}</h2>
    </div>
  </header>
}

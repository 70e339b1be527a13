// The figures under the book, and what the builder has still to honor.
import ./art/heraldry { Arms }
import ./leaves/letter { Wax }
import ./rules/game { Game }
import ./rules/letters { Letter }
import ./words/names

pub view Ledger(game: Game) {
  builder = game.now.builder
  lifetime = builder.last_year - builder.first_year

  <section class="ledger" aria-label="Ledger">
    <dl>
      <div class="calendar">
        <dt>"Year {game.now.year}"</dt>
        <dd>"{names.years(game.years_left())} left"</dd>
        <dd
          class="candle"
          class.out={game.years_left() == 0}
          style.--left="{100 * game.years_left() / lifetime}%"
        ></dd>
      </div>
      <div class.in-debt={game.purse < 0}>
        <dt>
          if game.purse < 0 { "Debt" } else { "Purse" }
        </dt>
        <dd>{names.marks(game.purse.abs())}</dd>
      </div>
      <div><dt>"Offerings"</dt><dd>"{game.offerings()} a year"</dd></div>
      <div><dt>"Wonder"</dt><dd>"{game.wonder()}"</dd></div>
    </dl>
    <ul class="duties">
      // The letter is still sealed while the builder is arriving.
      if game.letter is some(letter) and game.phase != :arriving {
        <li><Wax letter={letter}/> {reminder(game, letter)}</li>
      }
      for i, request in game.promises key i {
        <li>
          <Arms patron={request.patron}/>
          "For {request.patron.title}: {names.errand(request.wish, game.cathedral)}"
        </li>
      }
      if game.waiting() is some(request) {
        patron = names.capitalized(request.patron.title)
        <li>
          <Arms patron={request.patron}/>
          "{patron} is waiting: {names.errand(request.wish, game.cathedral)}"
        </li>
      }
    </ul>
  </section>
}

fn reminder(game: Game, letter: Letter) -> Text {
  duty = "For {letter.author.first_name}: {names.order(letter.instruction, game.cathedral)}"
  if letter.instruction != :repay or game.purse < 0 { return duty }

  // Only a gift can have cleared the debt, since anything else would have settled the letter.
  "{duty}. A gift alone doesn’t count. End a job or a tour of the relics owing nothing."
}

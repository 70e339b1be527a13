// A builder arrives, and learns what they have been left.
import ../rules/game { Game }
import ../words/lives
import ../words/names
import ./controls { MoveButton, Passage }
import ./letter { OpenLetter, SealedLetter }

pub view Arrival(game: Game) {
  var has_broken_seal = false

  builder = game.now.builder
  trouble = game.master().trouble

  <Passage>
    <p class="opening">{lives.arrival(builder)}</p>
    <dl class="character">
      <dt>"Loves"</dt>
      <dd>
        <strong>"The {builder.loves.label}. "</strong>"It’s 3 years quicker, and a quarter cheaper."
      </dd>
      <dt>"Loathes"</dt>
      <dd><strong>"The {builder.loathes.label}. "</strong>"It takes 4 years longer."</dd>
      <dt>"Trouble"</dt>
      <dd><strong>"{lives.trouble_title(trouble)}. "</strong>{lives.trouble_effect(trouble)}</dd>
      <dt>"Inherits"</dt>
      <dd class="inheritance">{inheritance(game)}</dd>
    </dl>
    if game.letter is some(letter) {
      if @has_broken_seal {
        <OpenLetter letter={letter} cathedral={game.cathedral}/>
      } else {
        <SealedLetter letter={letter} on.open={@has_broken_seal = true}/>
      }
    }
  </Passage>
  <footer>
    <MoveButton
      move={:take_office}
      class="primary"
      disabled={game.letter is not none and not @has_broken_seal}
    >
      "Take up the compasses"
    </MoveButton>
  </footer>
}

fn inheritance(game: Game) -> Text {
  parts = game.cathedral.parts()
  stumps = parts.filter(((_, part)) => not part.is_finished())
  works = stumps.map(((spot, _)) => names.drawn_work(game.cathedral, spot))
  site = if parts.is_empty() {
    "A wet meadow"
  } else if works.is_empty() {
    "A tidy site"
  } else {
    "{names.list(works)}, still unfinished"
  }

  "{site}, and {names.balance(game.purse)}."
}

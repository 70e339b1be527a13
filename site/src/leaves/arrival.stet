// A builder arrives, and learns what they have been left.
import ../rules/game { Game }
import ../words/lives
import ../words/names
import ./controls { MoveButton, Passage }

pub view Arrival(game: Game) {
  builder = game.now.builder
  trouble = game.master().trouble

  <Passage>
    <p class="opening">{lives.arrival(builder)}</p>
    <dl class="character">
      <dt>"Loves"</dt>
      <dd>
        <strong>"The {builder.loves.label}. "</strong>"It’s 3 years quicker, and a quarter cheaper."
      </dd>
      <dt>"Loathes"</dt>
      <dd><strong>"The {builder.loathes.label}. "</strong>"It takes 4 years longer."</dd>
      <dt>"Trouble"</dt>
      <dd><strong>"{lives.trouble_title(trouble)}. "</strong>{lives.trouble_effect(trouble)}</dd>
      <dt>"Inherits"</dt>
      <dd class="inheritance">{inheritance(game)}</dd>
    </dl>
  </Passage>
  <footer>
    <MoveButton move={:take_office} class="primary">"Take up the compasses"</MoveButton>
  </footer>
}

fn inheritance(game: Game) -> Text { "A wet meadow, and {names.balance(game.purse)}." }

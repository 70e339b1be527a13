// A builder arrives, and learns what they have been left.
import ../rules/game { Game }
import ../words/lives
import ../words/names
import ./controls { MoveButton, Passage }
import ./letter { OpenLetter, SealedLetter }

pub view Arrival(game: Game) {
  var has_broken_seal = false

  builder = game.now.builder
  trouble = game.master().trouble

  <Passage>
    <p class="opening">{lives.arrival(builder)}</p>
    <dl class="character">
      <dt>"Loves"</dt>
      <dd>
        <strong>"The {builder.loves.label}. "</strong>"It’s 3 years quicker, and a quarter cheaper."
      </dd>
      <dt>"Loathes"</dt>
      <dd><strong>"The {builder.loathes.label}. "</strong>"It takes 4 years longer."</dd>
      <dt>"Trouble"</dt>
      <dd><strong>"{lives.trouble_title(trouble)}. "</strong>{lives.trouble_effect(trouble)}</dd>
      <dt>"Inherits"</dt>
      <dd class="inheritance">{inheritance(game)}</dd>
    </dl>
    if builder == :odo { <LodgeRules/> }
    if game.letter is some(letter) {
      if @has_broken_seal {
        <OpenLetter letter={letter} cathedral={game.cathedral}/>
      } else {
        <SealedLetter letter={letter} on.open={@has_broken_seal = true}/>
      }
    }
  </Passage>
  <footer>
    <MoveButton
      move={:take_office}
      class="primary"
      disabled={game.letter is not none and not @has_broken_seal}
    >
      "Take up the compasses"
    </MoveButton>
  </footer>
}

// The first builder has no letter to open, so there's room to say how the work goes.
view LodgeRules() {
  <section class="letter lodge-rules">
    <h3>"Nailed to the lodge door"</h3>
    <ul>
      <li>
        "Each part must carry the weight of "
        <em>"everything"</em>
        " above it. Buttresses help a little, but only a predecessor’s roof can be pulled down, so choose footings with care."
      </li>
      <li>
        "Offerings come in every year, and each roof adds to them. The bankers usually lend up to 100 marks, and add a quarter to a debt that’s handed on."
      </li>
      <li>
        "Fine work earns wonder, and so does each promise kept or letter obeyed. Posterity will judge by it."
      </li>
    </ul>
  </section>
}

fn inheritance(game: Game) -> Text {
  parts = game.cathedral.standing_parts()
  stumps = parts.filter(((_, part)) => not part.is_finished())
  works = stumps.map(((spot, _)) => names.drawn_work(game.cathedral, spot))
  site = if parts.is_empty() {
    "A wet meadow"
  } else if works.is_empty() {
    "A tidy site"
  } else {
    "{names.list(works)}, still unfinished"
  }

  "{site}, and {names.balance(game.purse)}."
}

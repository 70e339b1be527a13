// A builder's years are over, and there's time for one instruction.
import unicode
import ../reading
import ../rules/game { Game }
import ../rules/letters
import ../words/lives
import ../words/names
import ./controls { Passage, TakeBack }

pub view Deathbed(game: Game) {
  live instructions = game.instructions()

  // After a move has been taken back, the draft's instruction may no longer be on offer.
  live chosen = @instructions.first_where(it => it == reading.draft.instruction)

  fn seal() {
    instruction = @chosen else return
    reading.play(:seal(instruction, unicode.trim(reading.draft.postscript)))
  }

  builder = game.now.builder

  <Passage>
    <p class="opening">{lives.departure(builder)}</p>
    <fieldset class="instructions">
      <legend>"Leave one instruction for whoever comes next"</legend>
      for i, instruction in @instructions key i {
        <label class="choice">
          <input
            type="radio"
            name="instruction"
            checked={@chosen == instruction}
            on.change={reading.choose_instruction(instruction)}
          />
          "{names.capitalized(names.order(instruction, game.cathedral, speaker: builder))}."
        </label>
      }
    </fieldset>
    <label class="postscript-field">
      "A postscript in your own words, if you like"
      <input
        maxlength={letters.longest_postscript}
        autocomplete="off"
        value={reading.draft.postscript}
        on.input={reading.write_postscript(value)}
      />
    </label>
    <small>"Your savings of {names.marks(letters.legacy)} go to the works if you’re obeyed."</small>
  </Passage>
  <footer>
    <TakeBack/>
    <button class="primary" disabled={@chosen is none} on.click={seal()}>
      "Seal it, and turn the page"
    </button>
  </footer>
}

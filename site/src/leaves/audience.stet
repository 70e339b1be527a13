// A patron calls, and waits for an answer.
import ../art/people { CallerPortrait }
import ../rules/game { Game }
import ../rules/means { Means, means }
import ../rules/patrons { Request }
import ../words/lives
import ../words/names
import ./controls { MoveButton, Passage, TakeBack }

pub view Audience(game: Game, request: Request) {
  gift = names.marks(request.gift)

  <Passage>
    <div class="patron">
      <CallerPortrait patron={request.patron}/>
      <h3>"{names.capitalized(request.patron.title)} calls"</h3>
    </div>
    <blockquote class="speech">"“{lives.speech(game, request)}”"</blockquote>
    <p class="reckoning">{reckoning(game, request)}</p>
    if warning(means(game)) is some(words) { <p class="warning">{words}</p> }
    <MoveButton
      move={:promise}
      class="plain choice"
      aria-label="Promise"
      aria-describedby="if-promised"
    >
      <strong>"Promise, and take {gift}"</strong>
      <small id="if-promised">
        "If it isn’t done in your lifetime, the {gift} must be paid back."
      </small>
    </MoveButton>
    <MoveButton
      move={:refuse}
      class="plain choice"
      aria-label="Refuse"
      aria-describedby="if-refused"
    >
      <strong>"Refuse"</strong>
      <small id="if-refused">"There’s no gift, but the carvers will remember that face."</small>
    </MoveButton>
    if not game.has_come_back() {
      <MoveButton
        move={:put_off}
        class="plain choice"
        aria-label="Come back later"
        aria-describedby="if-put-off"
      >
        <strong>"Come back later"</strong>
        <small id="if-put-off">"You’ll be asked once more, if it can still be done."</small>
      </MoveButton>
    }
  </Passage>
  <footer><TakeBack/></footer>
}

// What the request would take, if it were granted in the quickest way.
fn reckoning(game: Game, request: Request) -> Text {
  estimates = request.wish.estimates(game.cathedral, game.master())
  quickest = estimates.min_by(estimate => estimate.years) else panic("the request can't be granted")
  "It would take you {names.years(quickest.years)}, and cost {names.marks(quickest.marks)}."
}

table warning(found: Means) -> Str? {
  :enough               => none
  :enough_after_touring => "Even with the gift, you’d have to tour the relics first."
  :too_little           => "Even with the gift, touring the relics wouldn’t raise the money in time."
}

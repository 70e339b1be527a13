// A life that's over, for a reader who has turned back to it.
import ../reading
import ../rules/game { Game }
import ../rules/letters { Letter }
import ../words/news
import ./letter { OpenLetter }

// `letter` is the one that this builder left, if its seal has been broken.
pub view Chronicle(game: Game, letter: Letter?) {
  <div class="passage">
    <ol class="chronicle">
      for i, entry in game.annals if entry.by.builder == game.now.builder key i {
        report = news.report(entry, game.cathedral) else continue
        <li><time>"{entry.by.year}"</time> <span>{report}</span></li>
      }
    </ol>
    if letter is some(opened) { <OpenLetter letter={opened} cathedral={game.cathedral}/> }
  </div>
  <footer>
    <button class="primary" on.click={reading.turn_to_bookmark()}>"Back to your place"</button>
  </footer>
}

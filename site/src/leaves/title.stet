// The title page, which says what the book is.
import ../art/people { Portrait }
import ../reading
import ../rules/builders { Builder }

pub view TitleLeaf() {
  <div class="passage title-page">
    <p class="kicker">"A pop-up history, 1180 to 1480"</p>
    <h2>"Nobody lives to finish a cathedral"</h2>
    <div class="gallery">
      for builder in Builder.all { <Portrait builder={builder}/> }
    </div>
    <p class="opening">
      "You will be seven builders, one after another. Each inherits the last one’s half-built walls, "
      "the last one’s debts, and a single sealed instruction."
    </p>
    <ol class="how-to">
      <li><strong>"Answer your patrons. "</strong>"They have money, and opinions."</li>
      <li><strong>"Choose what to begin. "</strong>"A footing can only ever carry so much."</li>
      <li><strong>"Seal one instruction, "</strong>"for a successor with other ideas."</li>
    </ol>
    <p>"On the last spread, a guide has to explain all of it to visitors."</p>
  </div>
  <footer>
    if reading.book is none {
      <button class="primary" on.click={reading.start_book()}>"Begin in 1180"</button>
    } else {
      <button on.click={reading.start_book()}>"Start a new book"</button>
      <button class="primary" on.click={reading.turn_to_bookmark()}>"Back to your place"</button>
    }
  </footer>
}

// A letter as it looks on the table, sealed or open.
import ../rules/cathedral { Cathedral }
import ../rules/letters { Letter }
import ../words/names

pub view OpenLetter(letter: Letter, cathedral: Cathedral) {
  order = names.order(letter.instruction, cathedral, speaker: letter.author)

  <figure class="letter">
    <blockquote>
      <p class="instruction">"{names.capitalized(order)}."</p>
      if not letter.postscript.is_empty() { <p class="postscript">"P.S. {letter.postscript}"</p> }
    </blockquote>
    <figcaption>
      "{letter.author.full_name}, {letter.author.last_year}" <Wax letter={letter}/>
    </figcaption>
  </figure>
}

pub view SealedLetter(letter: Letter, on.open) {
  <button type="button" class="plain envelope" aria-label="Break the seal" on.click={on.open()}>
    <Wax letter={letter}/>
    <span>"Break {letter.author.first_name}’s seal"</span>
  </button>
}

pub view Wax(letter: Letter) {
  <span class="wax" aria-hidden="true">{letter.author.first_name[..1]}</span>
}

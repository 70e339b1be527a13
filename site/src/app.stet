import site
import widgets/dialog
import ./art/parts { Patterns }
import ./contents { Contents }
import ./frontispiece
import ./leaves/title { TitleLeaf }
import ./life { LifeSpread, PastSpread }
import ./popup { PopUp }
import ./reading
import ./tour { TourSpread }

// The page works from any folder of a site.
const config = site.Config { base: "./" }

view Page() {
  <div class="desk light">
    <Patterns/>
    <header class="masthead"><h1>"Seven Master Builders"</h1> <Contents/></header>
    <main><OpenSpread/></main>
    <dialog.ConfirmDialog/>
  </div>
}

view OpenSpread() {
  match (reading.spread, reading.book, reading.game) {
    (:life(builder), some(book), some(game)) => if reading.spread == reading.bookmark {
      <LifeSpread game={game}/>
    } else {
      <PastSpread game={book.left_by(builder)} letter={game.opened_letter(builder)}/>
    }
    (:tour, _, some(game)) => <TourSpread game={game}/>
    else => {
      <div class="theatre"><PopUp spread={:title} cathedral={frontispiece.cathedral()}/></div>
      <article class="leaf"><TitleLeaf/></article>
    }
  }
}

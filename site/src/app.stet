import ./art/parts { Patterns }
import ./frontispiece
import ./leaves/title { TitleLeaf }
import ./life { LifeSpread }
import ./popup { PopUp }
import ./reading

view Page() {
  <div class="desk light">
    <Patterns/>
    <header class="masthead"><h1>"Seven Master Builders"</h1></header>
    <main>
      if reading.game is some(game) { <LifeSpread game={game}/> } else { <TitleSpread/> }
    </main>
  </div>
}

view TitleSpread() {
  <div class="theatre"><PopUp spread={:title} cathedral={frontispiece.cathedral()}/></div>
  <article class="leaf"><TitleLeaf/></article>
}

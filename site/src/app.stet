import ./art/parts { Patterns }
import ./frontispiece
import ./popup { PopUp }

view Page() {
  <div class="desk light">
    <Patterns/>
    <header class="masthead"><h1>"Seven Master Builders"</h1></header>
    <main>
      <div class="theatre"><PopUp spread={:title} cathedral={frontispiece.cathedral()}/></div>
      <article class="leaf"></article>
    </main>
  </div>
}

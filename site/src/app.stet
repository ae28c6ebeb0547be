// One More Table Leaf: carry a table that keeps growing through a crooked house.
import site
import ./game
import ./stage { Stage }

const config = site.Config { base: "./" }

view Page() {
  <main class="game light">
    <header>
      <h1>"One More Table Leaf"</h1>
      <p class="address">"{game.home.number} Crooked Lane"</p>
    </header>
    <div class="stage"><Stage/></div>
  </main>
}

import ./game
import ./views/temple { Temple }

view Page() {
  <div class="page dark">
    <header><h1>"The Sphinx’s Wall"</h1></header>
    <main>
      <div class="site"><Temple/></div>
      <p role="status">
        if game.is_solved { "The wall agrees with itself." }
      </p>
    </main>
  </div>
}

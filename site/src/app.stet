import ./game
import ./lesson
import ./views/desert { Desert }
import ./views/speech { Speech }
import ./views/sphinx { Mood, Sphinx }
import ./views/temple { Temple }
import ./views/tools { Tools }

live mood: Mood = if game.is_solved {
  :delighted
} else if lesson.advice is not none {
  :pondering
} else if game.cracked.size > 0 {
  :troubled
} else {
  :calm
}

view Page() {
  <div class="page dark">
    <Desert hour={1} is_dawn={game.is_solved}/>
    <header><h1>"The Sphinx’s Wall"</h1></header>
    <main>
      <div class="site"><Temple/></div>
      <aside>
        <Speech/>
        <div class="figure"><Sphinx mood={@mood}/></div>
        <Tools/>
      </aside>
    </main>
  </div>
}

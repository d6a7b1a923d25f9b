// What the sphinx has to say just now.
import ../game
import ../lesson
import ../rules/narration { why_it_cracked }
import ./advice { Advice }

pub view Speech() {
  <section class="speech" aria-label="The sphinx says" aria-live="polite" tabindex="-1">
    if game.is_solved {
      <Praise/>
    } else if lesson.advice is some(hint) {
      <Advice hint={hint}/>
    } else if game.cracked.size > 0 {
      <Cracks/>
    } else {
      <Greeting/>
    }
  </section>
}

view Greeting() {
  <h2>"Which of my tiles lie?"</h2>
  <p>
    "I carved this wall, and I can no longer solve it. Mark each true tile honest, and shade each false one, until the whole wall agrees with itself."
  </p>
}

view Cracks() {
  // She explains the crack that the player is pointing at, or else the first.
  tile = game.cracked.first_where(it => it == game.pointed) else game.cracked.first() else return

  <h2>
    if game.cracked.size == 1 {
      "A tile has cracked."
    } else {
      "{game.cracked.size} tiles have cracked."
    }
  </h2>
  <p>{why_it_cracked(game.wall.carving, game.board.marks, tile)}</p>
}

view Praise() {
  <h2>"The wall agrees with itself."</h2>
}

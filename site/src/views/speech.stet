// What the sphinx has to say just now.
import ../game

pub view Speech() {
  <section class="speech" aria-label="The sphinx says" aria-live="polite">
    if game.is_solved {
      <Praise/>
    } else {
      <Greeting/>
    }
  </section>
}

view Greeting() {
  <h2>"Which of my tiles lie?"</h2>
  <p>
    "I carved this wall, and I can no longer solve it. Mark each true tile honest, and shade each false one, until the whole wall agrees with itself."
  </p>
}

view Praise() {
  <h2>"The wall agrees with itself."</h2>
}

// What the sphinx has to say just now.
import ../game
import ../lesson
import ../rules/catalog { Scale }
import ./advice { Advice }
import ./cracks { Cracks }
import ./greetings { greeting_for }
import ./supposing { Supposing }

pub view Speech() {
  <section id="speech" class="speech" aria-label="The sphinx says" aria-live="polite" tabindex="-1">
    if game.is_solved {
      <Praise/>
    } else if lesson.advice is some(hint) {
      <Advice hint={hint}/>
    } else if game.board.is_supposing {
      <Supposing/>
    } else if game.cracked.size > 0 {
      <Cracks/>
    } else {
      <Greeting/>
    }
  </section>
}

view Greeting() {
  (heading, words) = greeting_for(game.choice)

  <h2>{heading}</h2>
  <p>{words}</p>
}

view Praise() {
  found = "You unmasked its {game.wall.solution.count(verdict => verdict == :lie)} lies."

  <h2>"The wall agrees with itself."</h2>
  if game.choice is :hour(hour) and game.journal.hour_after(hour) is some(next) {
    walls_left = game.journal.unsolved_hours().size.with_noun("wall", "walls")
    <p>"{found} That leaves {walls_left} before dawn."</p>
    <footer>
      <button class="primary" on.click={game.open(:hour(next))}>
        "On to the {next.ordinal} Hour"
      </button>
    </footer>
  } else {
    scale = if game.choice is :fresh(played, _) { played } else { Scale.shrine }
    <p>
      "{found} And look, here comes the sun. You may pass, traveler, unless you would like another."
    </p>
    <footer>
      <button class="primary" on.click={game.open_fresh(scale)}>
        "Carve me a new {scale.name}"
      </button>
    </footer>
  }
}

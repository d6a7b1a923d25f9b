// What the sphinx has to say just now.
import ../game
import ../lesson
import ../rules/catalog { Scale }
import ../rules/narration { why_it_cracked }
import ./advice { Advice }
import ./greetings { greeting_for }
import ./prose { Prose }

pub view Speech() {
  <section id="speech" class="speech" aria-label="The sphinx says" aria-live="polite" tabindex="-1">
    if game.is_solved {
      <Praise/>
    } else if lesson.advice is some(hint) {
      <Advice hint={hint}/>
    } else if game.cracked.size > 0 {
      <Cracks/>
    } else if game.board.is_supposing {
      <h2>"Let us suppose."</h2>
      <p>
        "Your new marks are only chalk. Guess one tile, and mark what must follow. If that cracks a tile, the guess was wrong."
      </p>
    } else {
      <Greeting/>
    }
    if game.board.is_supposing {
      <footer>
        <button disabled={game.board.chalked.is_empty()} on.click={game.keep_chalk()}>
          "Keep it"
        </button>
        <button class="primary" on.click={game.rub_out()}>"Rub it out"</button>
      </footer>
    }
  </section>
}

view Greeting() {
  (heading, words) = greeting_for(game.choice)

  <h2>{heading}</h2>
  <p>{words}</p>
}

view Cracks() {
  // She explains the crack that the player is pointing at, or else the first.
  tile = game.cracked.first_where(it => it == game.pointed) else game.cracked.first() else return

  <h2>
    if game.cracked.size == 1 {
      "A tile has cracked."
    } else {
      "{game.cracked.size} tiles have cracked."
    }
  </h2>
  <p><Prose words={why_it_cracked(game.wall.carving, game.board.marks, tile)}/></p>
}

view Praise() {
  found = "You unmasked its {game.wall.solution.count(verdict => verdict == :lie)} lies."

  <h2>"The wall agrees with itself."</h2>
  if game.choice is :hour(hour) and game.journal.hour_after(hour) is some(next) {
    walls_left = game.journal.unsolved_hours().size.with_noun("wall", "walls")
    <p>"{found} That leaves {walls_left} before dawn."</p>
    <footer>
      <button class="primary" on.click={game.open(:hour(next))}>
        "On to the {next.ordinal} Hour"
      </button>
    </footer>
  } else {
    scale = if game.choice is :fresh(played, _) { played } else { Scale.shrine }
    <p>
      "{found} And look, here comes the sun. You may pass, traveler, unless you would like another."
    </p>
    <footer>
      <button class="primary" on.click={game.open_fresh(scale)}>
        "Carve me a new {scale.name}"
      </button>
    </footer>
  }
}

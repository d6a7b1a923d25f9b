// What the sphinx says while the player is supposing.
import ../chalk
import ../game
import ./cracks { Cracks }
import ./prose { Prose }

pub view Supposing() {
  if game.cracked.is_empty() { <h2>"Let us suppose."</h2> }
  if chalk.remark is some(remark) {
    <p class="remark"><Prose words={remark}/></p>
  } else if game.cracked.is_empty() {
    <p>
      "Your new marks are only chalk. Guess one tile, and mark what must follow. I will check each mark, and if a tile cracks, I will tell you which guess was wrong."
    </p>
  }
  <Cracks/>
  <footer>
    <button disabled={game.board.chalked.is_empty()} on.click={game.keep_chalk()}>"Keep it"</button>
    <button class="primary" on.click={game.rub_out()}>"Rub it out"</button>
  </footer>
}

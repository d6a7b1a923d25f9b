// What the sphinx says while the player is supposing.
import viewport
import ../chalk
import ../game
import ../rules/remarks { conclusion_label, upshot_of_cracks }
import ./cracks { Cracks }
import ./narrow
import ./prose { Prose }

live window_width = viewport.width

pub view Supposing() {
  // On a narrow screen the dock covers the foot of the window. This scrolls the wall clear of it
  // once, and never as the player chalks.
  task clear_wall_of_dock {
    restart on game.choice, @window_width

    await narrow.scroll_down_to("masonry")
  }

  carving = game.wall.carving

  // The key starts new words from their top, if the last ones had to be scrolled.
  <div class="words" key={chalk.remark else ""}>
    if game.cracked.is_empty() { <h2>"Let us suppose."</h2> }
    if chalk.remark is some(remark) {
      <p class="remark"><Prose words={remark}/></p>
    } else if game.cracked.is_empty() {
      <p>
        "Your new marks are only chalk. Guess one tile, and mark what must follow. I will check each mark, and if a tile cracks, I will tell you which guess was wrong."
      </p>
    }
    if game.cracked.size > 0 {
      <Cracks/>
      <p class="upshot">{upshot_of_cracks(carving, chalk.conclusion, game.cracked.size)}</p>
    }
  </div>
  <footer class.crowded={game.tried is not none}>
    if game.tried is some(tile) {
      <button class="take-back" on.click={game.take_back(tile)}>
        "Take back {carving.grid.label(tile)}"
      </button>
    }
    <button disabled={game.board.chalked.is_empty()} on.click={game.keep_chalk()}>"Keep it"</button>
    <button class.primary={chalk.conclusion is none} on.click={game.rub_out()}>"Rub it out"</button>
    if chalk.conclusion is some(conclusion) {
      <button class="primary conclude" on.click={game.conclude()}>
        {conclusion_label(carving, conclusion)}
      </button>
    }
  </footer>
}

// What the sphinx says of a wall that has cracked.
import ../game
import ../place
import ../rules/narration { why_it_cracked }
import ./prose { Prose }

pub view Cracks() {
  // She explains the crack that the player is pointing at, or else the first.
  tile = game.cracked.first_where(it => it == place.pointed) else game.cracked.first() else return

  <h2>
    if game.cracked.size == 1 {
      "A tile has cracked."
    } else {
      "{game.cracked.size} tiles have cracked."
    }
  </h2>
  <p><Prose words={why_it_cracked(game.wall.carving, game.board.marks, tile)}/></p>
}

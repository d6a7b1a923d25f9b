// The player's supposition, as the sphinx follows it.
import ./game
import ./rules/conclusion { conclusion_for }
import ./rules/remarks { remark_on }

pub live offer = conclusion_for(game.wall.carving, game.board)

live pointed_chalk = game.board.chalked.find_where(tile => tile == game.pointed)

// She speaks of the chalk that the player is pointing at, or else of the latest.
pub live remark: Text? = if game.board.chalked.is_empty() {
  none
} else {
  remark_on(game.wall.carving, game.board, @pointed_chalk else (game.board.chalked.size - 1))
}

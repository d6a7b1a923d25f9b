// The player's supposition, as the sphinx follows it.
import ./game
import ./place
import ./rules/conclusion { conclusion_for }
import ./rules/remarks { remark_on }
import ./rules/supposition { next_chalk }

pub live conclusion = conclusion_for(game.wall.carving, game.board)

// A hint's answer comes before the tile that was being pointed at, until the player points again.
var is_answering = false
var has_found_nothing = false

live pointed_chalk = if @is_answering {
  none
} else {
  game.board.chalked.find_where(tile => tile == place.pointed)
}

// She speaks of the chalk that the player is pointing at, or else of the latest.
pub live remark: Text? = if @pointed_chalk is some(at) {
  remark_on(game.wall.carving, game.board, at)
} else if @has_found_nothing {
  "Nothing more follows. You may guess again, or rub it out."
} else if game.board.chalked.size > 0 {
  remark_on(game.wall.carving, game.board, game.board.chalked.size - 1)
} else {
  none
}

// Her hint for a supposition is to chalk one mark that follows.
pub fn add_mark() {
  found = next_chalk(game.wall.carving, game.board)
  if found is some((tile, verdict)) { game.mark(tile, verdict) }
  @has_found_nothing = found is none
  @is_answering = true
}

pub fn heed_pointer() { @is_answering = false }

pub fn forget_hint() {
  @is_answering = false
  @has_found_nothing = false
}

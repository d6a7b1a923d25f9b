// The player's supposition, as the sphinx follows it.
import ./game
import ./place
import ./rules/conclusion { conclusion_for }
import ./rules/remarks { remark_on }
import ./rules/supposition { next_chalk }

pub live offer = conclusion_for(game.wall.carving, game.board)
pub live can_hint = game.board.is_supposing and not game.is_solved and game.cracked.is_empty()

// A hint's answer comes before the tile that was being pointed at, until the player points again.
var is_answering = false
var has_found_nothing = false

live pointed_chalk = if @is_answering {
  none
} else {
  game.board.chalked.find_where(tile => tile == place.pointed)
}

// She speaks of the chalk that the player is pointing at, or else of the latest.
pub live remark: Text? = if @pointed_chalk is some(at) {
  remark_on(game.wall.carving, game.board, at)
} else if @has_found_nothing {
  "Nothing more follows. You may guess again, or rub it out."
} else if game.board.chalked.size > 0 {
  remark_on(game.wall.carving, game.board, game.board.chalked.size - 1)
} else {
  none
}

// Chalks one mark that follows.
pub fn hint() {
  if not @can_hint { return }
  found = next_chalk(game.wall.carving, game.board)
  if found is some((tile, verdict)) { game.mark(tile, verdict) }
  @has_found_nothing = found is none
  @is_answering = true
}

// Takes the conclusion if there is one, or else a hint.
pub fn go_on() {
  if @offer is none { hint() } else { game.conclude() }
}

pub fn heed_pointer() { @is_answering = false }

pub fn forget_hint() {
  @is_answering = false
  @has_found_nothing = false
}

// There are two kinds of hint, and this chooses between them. Ordinarily the sphinx gives a lesson
// (lesson.stet). She won't argue from the player's chalk, which is often wrong on purpose, so while
// they suppose she chalks a mark instead (chalk.stet).
import ./chalk
import ./game
import ./lesson
import ./place

// An open lesson has buttons of its own, and a cracked supposition has gone far enough.
pub live can_ask = not game.is_solved
  and not lesson.is_open
  and (not game.board.is_supposing or game.cracked.is_empty())

// The Hint button.
pub fn ask() {
  if not @can_ask { return }
  if game.board.is_supposing { chalk.add_mark() } else { lesson.go_on() }
}

// H does more than the button. It goes on with an open lesson, and takes a conclusion.
pub fn ask_by_key() {
  if game.is_solved { return }
  if not game.board.is_supposing {
    place.use_bookmark()
    lesson.go_on()
  } else if chalk.conclusion is none {
    ask()
  } else {
    game.conclude()
  }
}

// A hint of either kind is about one board, and makes no sense on another.
pub fn forget() {
  lesson.close()
  chalk.forget_hint()
}

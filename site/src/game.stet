// The state of play, and the moves that change it.
import router
import storage
import extra/undo
import ./hints
import ./lesson
import ./place
import ./rules/board { Board }
import ./rules/catalog { Choice, Scale }
import ./rules/conclusion { draw_conclusion }
import ./rules/grid { Tile }
import ./rules/journal { Journal, read_journal }
import ./rules/progress
import ./rules/verdict { Verdict }

live saved =
  storage.slot("journal", Journal {}, from_text: read_journal, on.outside_change: catch_up())

pub live journal = @saved.value
pub live is_save_unreadable = @saved.is_unreadable

// This is settled as the page opens, so that winning a wall doesn't whisk it away.
var first_choice = Choice.hour(@journal.unsolved_hours().first() else :twelfth)

live linked_choice = Choice.from_code(router.query("wall") else "")
pub live is_link_broken = router.query("wall") is not none and @linked_choice is none

pub live choice = @linked_choice else @first_choice
pub live wall = @choice.wall()
pub live board = @journal.board_for(@choice, @wall.carving.size())
pub live is_solved = progress.is_solved(@wall, @board.marks)
pub live cracked = progress.cracked_tiles(@wall, @board.marks)

var history = undo.History<Board>.new()
pub live can_undo = @history.can_undo() and not @is_solved
pub live can_redo = @history.can_redo()
pub live is_blank = @board.marks.all(mark => mark is none)

// The board that the history leads up to, and that any open hint is about.
var known_board = @board

// The firm tile that the player last tried to chalk, which the sphinx offers to take back.
pub var tried: Tile? = none

task arrive {
  restart on @choice

  place.leave_wall()
  forget_the_past()
}

// Old moves and hints make no sense on another wall, or on one that another tab has changed.
fn forget_the_past() {
  @history.clear()
  @known_board = @board
  @tried = none
  hints.forget()
}

// Forgets the past if another tab has changed this wall, and not just some other in the journal.
fn catch_up() {
  if @board != @known_board { forget_the_past() }
}

pub fn open(next: Choice) { router.push("?wall={next.code()}") }

pub fn open_fresh(scale: Scale) { open(:fresh(scale, u32(Random.below(100_000)))) }

// Makes a move that can be undone.
fn play(move: fn(edit Board)) {
  if @is_solved { return }
  var next = copy @board
  @history.change(edit next, move)
  save(next)
}

// This is the one new move that's allowed on a solved wall.
pub fn start_over() {
  if @is_blank { return }
  @history.record(@board)
  save(Board(@wall.carving.size()))
}

pub fn undo_move() {
  var next = copy @board
  if @can_undo and @history.undo(edit next) { save(next) }
}

pub fn redo_move() {
  var next = copy @board
  if @can_redo and @history.redo(edit next) { save(next) }
}

fn save(take next: Board) {
  (played, seen, is_won) = (@choice, @board, progress.is_solved(@wall, next.marks))
  if is_won { next.keep_chalk() }
  @saved.change(it => it.record(played, seen, next, is_won))
  @known_board = next
  if next != seen { @tried = none }
  hints.forget()

  // If this tab had missed a save, the move was dropped, and the board is the other tab's.
  catch_up()
}

pub fn mark(tile: Tile, verdict: Verdict?) {
  if @board.is_locked(tile) { @tried = tile }
  play((edit next) => next.mark(tile, verdict))
}

pub fn take_back(tile: Tile) { play((edit next) => next.take_back(tile)) }

// Unlike a click, this opens even a tile that's firm under a supposition.
pub fn erase(tile: Tile) {
  if @board.is_locked(tile) { take_back(tile) } else { mark(tile, none) }
}

pub fn suppose() { play((edit next) => next.suppose()) }

pub fn keep_chalk() { play((edit next) => next.keep_chalk()) }

pub fn rub_out() { play((edit next) => next.rub_out()) }

pub fn conclude() {
  carving = @wall.carving
  play((edit next) => draw_conclusion(carving, edit next))
}

pub fn clear(tiles: [Tile]) {
  play((edit next) => for tile in tiles { next.mark(tile, none) })
}

pub fn click(tile: Tile) {
  mark(tile, lesson.shown.telling.mark_on_click(@board.marks, tile))
}

// Gives the tile this verdict, or clears it if it has that already.
pub fn toggle(tile: Tile, verdict: Verdict) {
  mark(tile, if @board.marks[tile] == verdict { none } else { verdict })
}

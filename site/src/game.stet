// The state of play, and the moves that change it.
import storage
import ./lesson
import ./rules/board { Board, mark_after }
import ./rules/catalog { Choice }
import ./rules/grid { Tile }
import ./rules/journal { Journal }
import ./rules/progress
import ./rules/verdict { Verdict }

live saved = storage.slot("journal", Journal {}, on.outside_change: lesson.close())
pub live journal = @saved.value

pub var choice = Choice.hour(:first)
pub live wall = @choice.wall()
pub live board = @journal.board_for(@choice, @wall.carving.size())
pub live is_solved = progress.is_solved(@wall, @board.marks)
pub live cracked = progress.cracked_tiles(@wall, @board.marks)

// The tile that the pointer or the keyboard is on.
pub var pointed: Tile? = none

pub fn point_at(tile: Tile) { @pointed = tile }

pub fn look_away() { @pointed = none }

pub fn leave(tile: Tile) {
  if @pointed == tile { @pointed = none }
}

// Every move goes through here.
fn play(move: fn(edit Board)) {
  if @is_solved { return }
  var next = copy @board
  move(edit next)
  save(next)
}

fn save(next: Board) {
  (played, is_won) = (@choice, progress.is_solved(@wall, next.marks))
  @saved.change(it => it.record(played, next, is_won))
  lesson.close()
}

pub fn mark(tile: Tile, verdict: Verdict?) { play((edit next) => next.mark(tile, verdict)) }

pub fn clear(tiles: [Tile]) {
  play((edit next) => for tile in tiles { next.mark(tile, none) })
}

pub fn cycle(tile: Tile) { mark(tile, mark_after(@board.marks[tile])) }

// Gives the tile this verdict, or clears it if it has that already.
pub fn toggle(tile: Tile, verdict: Verdict) {
  mark(tile, if @board.marks[tile] == verdict { none } else { verdict })
}

// How the sphinx follows the player's chalk. She's given a Carving and not a Wall, so she has no
// solution to give away. A chalk mark is known by `at`, its place in the board's `chalked`.
import ./board { Board, marks_up_to }
import ./carving { Carving }
import ./grid { Tile }
import ./reason { follows, reason_for }
import ./verdict { Verdict }

pub type Standing = guess | follows(reason: Tile) | concluded

pub spec fn is_guess(carving: Carving, board: Board, at: Size) -> Bool {
  require at < board.chalked.size

  tile = board.chalked[at]
  before = marks_up_to(board, at)
  before[tile] is none
    and board.marks[tile] is some(verdict)
    and not follows(carving, before, tile, verdict)
    and not board.concluded.has(at)
}

// Returns none for chalk that adds no mark, which only a save that was edited by hand can have.
pub fn standing_of(carving: Carving, board: Board, at: Size) -> Standing? {
  require at < board.chalked.size and board.marks.size == carving.size()
  claim (result == :guess) == is_guess(carving, board, at)
  claim if result is some(:follows(reason)) {
    board.marks[board.chalked[at]] is some(verdict)
      and reason == reason_for(carving, board.marks_by(at), board.chalked[at], verdict)
  }

  tile = board.chalked[at]
  before = board.marks_by(at)
  verdict = try board.marks[tile]
  if before[tile] is not none { return none }
  if reason_for(carving, before, tile, verdict) is some(reason) { return :follows(reason) }
  if board.concluded.has(at) { :concluded } else { :guess }
}

pub fn guessed_tiles(carving: Carving, board: Board) -> List<Tile> {
  require board.marks.size == carving.size()
  claim every tile: Tile {
    result.has(tile) == any at in 0..board.chalked.size {
      board.chalked[at] == tile and is_guess(carving, board, at)
    }
  }

  var guessed = List<Tile>()
  for at, tile in board.chalked {
    if standing_of(carving, board, at) == :guess { guessed.push(tile) }
  }

  guessed
}

// A mark for an open tile that follows from those on the wall, for a hint to chalk.
pub fn next_chalk(carving: Carving, board: Board) -> (Tile, Verdict)? {
  require board.marks.size == carving.size()
  claim if result is some((tile, verdict)) { is_open_and_follows(carving, board, tile, verdict) }

  // There's one whenever any follows, and if it can be, it's one that the firm marks don't give.
  spec firm_marks = marks_up_to(board, 0)
  claim every tile in 0..board.marks.size {
    every verdict: Verdict {
      if is_open_and_follows(carving, board, tile, verdict) {
        result is some((chosen, mark))
          and (follows(carving, firm_marks, tile, verdict)
            or not follows(carving, firm_marks, chosen, mark))
      }
    }
  }

  firm = board.marks_by(0)
  var given_by_firm: (Tile, Verdict)? = none
  for tile, mark in board.marks {
    if mark is not none { continue }
    for verdict in Verdict.all {
      if reason_for(carving, board.marks, tile, verdict) is none { continue }
      if reason_for(carving, firm, tile, verdict) is none { return (tile, verdict) }
      if given_by_firm is none { given_by_firm = (tile, verdict) }
    }
  }

  given_by_firm
}

spec fn is_open_and_follows(carving: Carving, board: Board, tile: Tile, verdict: Verdict) -> Bool {
  tile < board.marks.size
    and board.marks[tile] is none
    and follows(carving, board.marks, tile, verdict)
}

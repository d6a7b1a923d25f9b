// What a crack shows about the player's chalk. Like the rest of a supposition, it's worked out
// without the solution.
import ./board { Board, marks_up_to }
import ./carving { Carving }
import ./grid { Tile }
import ./inference { consult, is_contradicted }
import ./supposition { is_guess, standing_of }
import ./verdict { Verdict }

// The guess at place `at` in the chalk is refuted, so its `tile` has this `verdict` instead. That's
// firm if it rests on no earlier guess.
pub data Conclusion { at: Size, tile: Tile, verdict: Verdict, is_firm: Bool }

// Whether the wall had a crack once it had this many marks in chalk.
spec fn is_cracked_by(carving: Carving, board: Board, count: Int) -> Bool {
  require 0 <= count <= board.chalked.size

  any tile in 0..board.marks.size { is_contradicted(carving, marks_up_to(board, count), tile) }
}

// How many marks were in chalk when the wall first had a crack. That's zero if the firm marks have
// one already.
fn chalk_at_first_crack(carving: Carving, board: Board) -> Size? {
  require board.marks.size == carving.size()
  claim if result is some(count) {
    count <= board.chalked.size and is_cracked_by(carving, board, count)
  }

  claim every count in 0..(result else (board.chalked.size + 1)) {
    not is_cracked_by(carving, board, count)
  }

  for count in 0..=board.chalked.size {
    marks = board.marks_by(count)
    for tile in 0..marks.size {
      if consult(carving, marks, tile) == :contradiction { return count }
    }
  }

  none
}

// The last guess among the first `count` marks in chalk.
fn last_guess(carving: Carving, board: Board, count: Size) -> Size? {
  require count <= board.chalked.size and board.marks.size == carving.size()
  claim if result is some(at) { at < count and is_guess(carving, board, at) }
  claim every at in 0..count {
    if is_guess(carving, board, at) { result is some(last) and at <= last }
  }

  for at in reverse 0..count {
    if standing_of(carving, board, at) == :guess { return at }
  }

  none
}

// Returns none if no tile is cracked, or no guess came before the first crack.
pub fn conclusion_for(carving: Carving, board: Board) -> Conclusion? {
  require board.marks.size == carving.size()

  at = try last_guess(carving, board, try chalk_at_first_crack(carving, board))
  tile = board.chalked[at]
  guessed = board.marks[tile] else panic("a guess has a mark")
  Conclusion {
    at,
    tile,
    verdict: guessed.opposite(),
    is_firm: last_guess(carving, board, at) is none,
  }
}

pub fn draw_conclusion(carving: Carving, edit board: Board) {
  require board.marks.size == carving.size()

  conclusion = conclusion_for(carving, board) else return
  board.overturn(conclusion.at)
  if conclusion.is_firm { board.keep_chalk() }
}

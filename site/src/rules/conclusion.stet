// What a crack shows about the player's chalk. Like the rest of a supposition, it's worked out
// without the solution.
import ./board { Board, has_sound_conclusions, is_right_up_to, loses_no_firm_mark, marks_up_to }
import ./carving { Carving }
import ./grid { Tile }
import ./inference { is_contradicted, is_cracked }
import ./supposition { is_guess, only_guesses_go_wrong, standing_of }
import ./verdict { Verdict }

// The guess at place `at` in the chalk is refuted, so its `tile` has this `verdict` instead. That's
// firm if it rests on no earlier guess.
pub data Conclusion { at: Size, tile: Tile, verdict: Verdict, is_firm: Bool }

// Whether the wall had a crack once it had this many marks in chalk.
spec fn is_cracked_by(carving: Carving, board: Board, count: Int) -> Bool {
  require 0 <= count <= board.chalked.size

  any tile in 0..board.marks.size { is_contradicted(carving, marks_up_to(board, count), tile) }
}

// How many marks were in chalk when the wall first had a crack. That's zero if the firm marks have
// one already.
fn chalk_at_first_crack(carving: Carving, board: Board) -> Size? {
  require board.marks.size == carving.size()
  claim if result is some(count) {
    count <= board.chalked.size and is_cracked_by(carving, board, count)
  }

  claim every count in 0..(result else (board.chalked.size + 1)) {
    not is_cracked_by(carving, board, count)
  }

  for count in 0..=board.chalked.size {
    marks = board.marks_by(count)
    for tile in 0..marks.size {
      if is_cracked(carving, marks, tile) { return count }
    }
  }

  none
}

// The last guess among the first `count` marks in chalk.
fn last_guess(carving: Carving, board: Board, count: Size) -> Size? {
  require count <= board.chalked.size and board.marks.size == carving.size()
  claim if result is some(at) { at < count and is_guess(carving, board, at) }
  claim every at in 0..count {
    if is_guess(carving, board, at) { result is some(last) and at <= last }
  }

  for at in reverse 0..count {
    if standing_of(carving, board, at) == :guess { return at }
  }

  none
}

// The mark is the last guess at or before the first chalk by which the wall had a crack.
spec fn is_refuted(carving: Carving, board: Board, at: Size) -> Bool {
  require at < board.chalked.size

  is_guess(carving, board, at) and any count in (at + 1)..=board.chalked.size {
    is_cracked_by(carving, board, count)
      and (every fewer in 0..count { not is_cracked_by(carving, board, fewer) })
      and every later in (at + 1)..count { not is_guess(carving, board, later) }
  }
}

// Returns none if no tile is cracked, or no guess came before the first crack.
pub fn conclusion_for(carving: Carving, board: Board) -> Conclusion? {
  require board.marks.size == carving.size()
  claim every at in 0..board.chalked.size { is_refuted(carving, board, at) == (result?.at == at) }
  claim if result is some(Conclusion { at, tile, verdict, is_firm }) {
    at < board.chalked.size
      and tile == board.chalked[at]
      and board.marks[tile] == verdict.opposite()
      and is_firm == every earlier in 0..at { not is_guess(carving, board, earlier) }
  }

  // If the marks before the guess are right, so is the conclusion. If there's a crack and no
  // conclusion, a firm mark really is wrong.
  claim every reading: List<Verdict> {
    if carving.agrees_with(reading) and has_sound_conclusions(board, reading) {
      if result is some(Conclusion { at, tile, verdict, .. }) {
        not is_right_up_to(board, at, reading) or reading[tile] == verdict
      } else {
        not (is_cracked_by(carving, board, board.chalked.size)
          and is_right_up_to(board, 0, reading))
      }
    }
  } by {
    count = chalk_at_first_crack(carving, board) else 0
    only_guesses_go_wrong(
      carving,
      board,
      reading,
      if result is some(it) { it.at + 1 } else { 0 },
      count,
    )
  }

  at = try last_guess(carving, board, try chalk_at_first_crack(carving, board))
  tile = board.chalked[at]
  guessed = board.marks[tile] else panic("a guess has a mark")
  Conclusion {
    at,
    tile,
    verdict: guessed.opposite(),
    is_firm: last_guess(carving, board, at) is none,
  }
}

pub fn draw_conclusion(carving: Carving, edit board: Board) {
  require board.marks.size == carving.size()

  // While the firm marks are right, a conclusion makes no wrong mark firm. That rests on the
  // earlier conclusions being sound, and this one is too.
  claim every reading: List<Verdict> {
    if carving.agrees_with(reading) and has_sound_conclusions(old board, reading) {
      has_sound_conclusions(board, reading)
        and (not is_right_up_to(old board, 0, reading) or is_right_up_to(board, 0, reading))
    }
  }

  // It never changes a mark that's already firm, right or wrong.
  claim loses_no_firm_mark(old board, board)

  // The guess takes the opposite mark, and later chalk goes. The rest is firm if no guess is left.
  claim if conclusion_for(carving, old board) is some(Conclusion { at, tile, verdict, is_firm }) {
    board.marks == marks_up_to(old board, at + 1).with_item_at(tile, verdict)
      and board.is_supposing == not is_firm
      and (is_firm or (board.chalked == (old board).chalked[..at + 1] and board.concluded.has(at)))
  } else {
    board == old board
  }

  conclusion = conclusion_for(carving, board) else return

  // With no earlier guess, right firm marks make all the chalk before this one right.
  prove every reading: List<Verdict> {
    if conclusion.is_firm
        and carving.agrees_with(reading)
        and has_sound_conclusions(board, reading)
        and is_right_up_to(board, 0, reading) {
      is_right_up_to(board, conclusion.at, reading)
        and reading[conclusion.tile] == conclusion.verdict
    }
  } by {
    only_guesses_go_wrong(carving, board, reading, 0, conclusion.at)
  }

  board.overturn(conclusion.at)
  prove every count in 0..=conclusion.at {
    marks_up_to(board, count) == marks_up_to(old board, count)
  }

  prove marks_up_to(board, conclusion.at + 1)
    == marks_up_to(old board, conclusion.at).with_item_at(conclusion.tile, conclusion.verdict)
  prove board.marks == marks_up_to(board, conclusion.at + 1)
  if conclusion.is_firm { board.keep_chalk() }
}

// How the sphinx follows the player's chalk. She's given a Carving and not a Wall, so she has no
// solution to give away. A chalk mark is known by `at`, its place in the board's `chalked`.
import ./board { Board, has_sound_conclusions, is_right_up_to, marks_up_to }
import ./carving { Carving }
import ./grid { Tile }
import ./inference { is_contradicted }
import ./reason { follows, reason_for }
import ./verdict { Verdict }

pub type Standing = guess | follows(reason: Tile) | concluded

pub spec fn is_guess(carving: Carving, board: Board, at: Size) -> Bool {
  require at < board.chalked.size

  tile = board.chalked[at]
  before = marks_up_to(board, at)
  before[tile] is none
    and board.marks[tile] is some(verdict)
    and not follows(carving, before, tile, verdict)
    and not board.concluded.has(at)
}

// Returns none for chalk that adds no mark, which only a save that was edited by hand can have.
pub fn standing_of(carving: Carving, board: Board, at: Size) -> Standing? {
  require at < board.chalked.size and board.marks.size == carving.size()
  claim (result == :guess) == is_guess(carving, board, at)

  // A mark is given a reason just if it has one, from the marks before it.
  spec earlier = board.marks_by(at)
  claim if board.marks[board.chalked[at]] is some(mark) and earlier[board.chalked[at]] is none {
    every speaker: Tile {
      (result == :follows(speaker))
        == (reason_for(carving, earlier, board.chalked[at], mark) == speaker)
    }
  }

  // No mark follows from a tile that had already cracked.
  claim if result is some(:follows(reason)) {
    not is_contradicted(carving, marks_up_to(board, at), reason)
  }

  tile = board.chalked[at]
  before = board.marks_by(at)
  verdict = try board.marks[tile]
  if before[tile] is not none { return none }
  if reason_for(carving, before, tile, verdict) is some(reason) { return :follows(reason) }
  if board.concluded.has(at) { :concluded } else { :guess }
}

// Chalk that isn't a guess is right, if the marks before it are.
pub proof fn only_guesses_go_wrong(
  carving: Carving,
  board: Board,
  reading: [Verdict],
  from: Size,
  to: Size,
) {
  require from <= to <= board.chalked.size and board.marks.size == carving.size()
  claim if carving.agrees_with(reading)
      and has_sound_conclusions(board, reading)
      and is_right_up_to(board, from, reading)
      and (every at in from..to { not is_guess(carving, board, at) }) {
    is_right_up_to(board, to, reading)
  }

  if from == to { return }
  only_guesses_go_wrong(carving, board, reading, from, to - 1)
}

pub fn guessed_tiles(carving: Carving, board: Board) -> List<Tile> {
  require board.marks.size == carving.size()
  claim every tile: Tile {
    result.has(tile) == any at in 0..board.chalked.size {
      board.chalked[at] == tile and is_guess(carving, board, at)
    }
  }

  var guessed = List<Tile>()
  for at, tile in board.chalked {
    if standing_of(carving, board, at) == :guess { guessed.push(tile) }
  }

  guessed
}

// A mark for an open tile that follows from those on the wall, for a hint to chalk.
pub fn next_chalk(carving: Carving, board: Board) -> (Tile, Verdict)? {
  require board.marks.size == carving.size()
  claim if result is some((tile, verdict)) { is_open_and_follows(carving, board, tile, verdict) }

  // There's one whenever any follows, and if it can be, it's one that the firm marks don't give.
  spec firm_marks = marks_up_to(board, 0)
  claim every tile in 0..board.marks.size {
    every verdict: Verdict {
      if is_open_and_follows(carving, board, tile, verdict) {
        result is some((chosen, mark))
          and (follows(carving, firm_marks, tile, verdict)
            or not follows(carving, firm_marks, chosen, mark))
      }
    }
  }

  firm = board.marks_by(0)
  following = all_that_follow(carving, board)
  following.first_where(((tile, verdict)) => reason_for(carving, firm, tile, verdict) is none)
    else following.first()
}

fn all_that_follow(carving: Carving, board: Board) -> List<(Tile, Verdict)> {
  require board.marks.size == carving.size()
  claim every (tile, verdict) in result { is_open_and_follows(carving, board, tile, verdict) }
  claim every tile in 0..board.marks.size {
    every verdict: Verdict {
      if is_open_and_follows(carving, board, tile, verdict) { result.has((tile, verdict)) }
    }
  }

  var following = List<(Tile, Verdict)>()
  for tile, mark in board.marks {
    if mark is not none { continue }
    if reason_for(carving, board.marks, tile, :honest) is not none {
      following.push((tile, :honest))
    }

    if reason_for(carving, board.marks, tile, :lie) is not none { following.push((tile, :lie)) }
  }

  following
}

spec fn is_open_and_follows(carving: Carving, board: Board, tile: Tile, verdict: Verdict) -> Bool {
  tile < board.marks.size
    and board.marks[tile] is none
    and follows(carving, board.marks, tile, verdict)
}

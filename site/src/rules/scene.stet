// What the wall shows: the player's marks, with the hint's suppositions chalked over them.
import ./board { Board }
import ./grid { Tile }
import ./inference { is_contradicted }
import ./progress { cracked_tiles, is_mistake, is_solved }
import ./supposition { guessed_tiles, is_guess }
import ./telling { Telling, tell }
import ./verdict { Verdict, completes, extends }
import ./walkthrough { Beat, chalked_over, marks_after }
import ./wall { Wall }

// `chalk_number` is set for a mark that's only supposed, and gives its place in the argument.
// Only the player's own chalk can be a guess.
pub data Face {
  mark: Verdict?,
  chalk_number: Int? = none,
  is_guess: Bool = false,
  is_cracked: Bool = false,
}

pub data Scene { telling: Telling, faces: List<Face> }

pub fn scene_of(wall: Wall, board: Board, beats_told: Size) -> Scene {
  require board.marks.size == wall.carving.size()
  claim never panics except ["deep recursion"]
  claim result.telling == tell(wall, board.marks, beats_told)

  // A hint adds the chalk of the beats that have been told, and never hides a mark of the player's.
  claim marks_on(result.faces) == marks_after(board.marks, result.telling.told)
  claim extends(marks_on(result.faces), board.marks)

  // Just these tiles are drawn cracked.
  claim every tile, face in result.faces {
    face.is_cracked == match result.telling.advice {
      none => is_contradicted(wall.carving, board.marks, tile)
      some(:mistakes(_)) => is_mistake(wall, board.marks, tile)
      some(:argument(argument)) => result.telling.is_finished and tile == argument.breaks_at
    }
  }

  // Just the player's guesses are drawn as guesses.
  claim every tile, face in result.faces {
    face.is_guess == any at in 0..board.chalked.size {
      board.chalked[at] == tile and is_guess(wall.carving, board, at)
    }
  }

  // While the player's marks are right, a tile only cracks if a hint's chalk contradicts it.
  claim every tile, face in result.faces {
    if face.is_cracked and completes(wall.solution, board.marks) {
      beats_told > 0 and is_contradicted(wall.carving, marks_on(result.faces), tile)
    }
  }

  // A wall that's fully marked and isn't won always shows a crack.
  claim if not board.marks.has(none) and not is_solved(wall, board.marks) {
    any face in result.faces { face.is_cracked }
  } by {
    prove not wall.carving.agrees_with(board.marks.map(mark => mark else Verdict.honest))
  }

  telling = tell(wall, board.marks, beats_told)
  cracked: List<Tile> = match telling.advice {
    none => cracked_tiles(wall, board.marks)
    some(:mistakes(tiles)) => tiles
    some(:argument(argument)) => if telling.is_finished { [argument.breaks_at] } else { [] }
  }

  faces = drawn_faces(board, telling.told, cracked, guessed_tiles(wall.carving, board))
  Scene { telling, faces }
}

spec fn marks_on(faces: [Face]) -> [Verdict?] { faces.map(face => face.mark) }

fn drawn_faces(board: Board, told: [Beat], cracked: [Tile], guessed: [Tile]) -> List<Face> {
  proved require every tile in cracked { tile < board.marks.size }
  proved require every beat in told {
    every (tile, _) in beat.chalked { tile < board.marks.size }
  }

  claim marks_on(result) == marks_after(board.marks, told)
  claim every tile, face in result { face.is_cracked == cracked.has(tile) }
  claim every tile, face in result { face.is_guess == guessed.has(tile) }

  var drawn = board.marks.map(mark => Face { mark })
  for index, tile in board.chalked { drawn[tile].chalk_number = index + 1 }
  for index, beat in told {
    invariant marks_on(drawn) == marks_after(board.marks, told[..index])

    chalk(edit drawn, beat.chalked, index + 1)
  }

  for tile in cracked { drawn[tile].is_cracked = true }
  for tile in 0..drawn.size { drawn[tile].is_guess = guessed.has(tile) }
  drawn
}

fn chalk(edit faces: List<Face>, chalked: [(Tile, Verdict)], number: Int) {
  proved require every (tile, _) in chalked { tile < faces.size }
  proved require every face in faces { not face.is_cracked }
  claim marks_on(faces) == chalked_over(marks_on(old faces), chalked)
  claim every face in faces { not face.is_cracked }

  for (tile, verdict) in chalked { faces[tile] = Face { mark: verdict, chalk_number: number } }
}

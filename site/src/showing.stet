// What the wall shows: the player's marks, with the hint's suppositions chalked over them.
import ./game
import ./lesson
import ./rules/grid { Tile }
import ./rules/verdict { Verdict }

// `chalk_number` is set for a mark that's only supposed, and gives its place in the argument.
pub data Face { mark: Verdict?, chalk_number: Int? = none, is_cracked: Bool = false }

pub live faces = drawn_faces()

// The tile whose statement is lit up.
pub live speaker: Tile? = if game.pointed is none {
  lesson.told.last()?.speaker
} else {
  game.pointed
}

live cracked: List<Tile> = match lesson.advice {
  none => game.cracked
  some(:mistakes(tiles)) => tiles
  some(:argument(argument)) => if lesson.is_finished { [argument.breaks_at] } else { [] }
}

fn drawn_faces() -> List<Face> {
  var drawn = game.board.marks.map(mark => Face { mark })
  for index, tile in game.board.chalked { drawn[tile].chalk_number = index + 1 }
  for index, beat in lesson.told {
    for (tile, verdict) in beat.chalked {
      drawn[tile] = Face { mark: verdict, chalk_number: index + 1 }
    }
  }

  for tile in @cracked { drawn[tile].is_cracked = true }
  drawn
}

// What the wall shows: each tile's face, and whose statement is lit up.
import ./game
import ./lesson
import ./place
import ./rules/grid { Tile }

pub live faces = lesson.shown.faces

// The tile whose statement is lit up.
pub live speaker: Tile? = if place.pointed is none {
  lesson.told.last()?.speaker
} else {
  place.pointed
}

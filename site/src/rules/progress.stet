// Judges the player's marks.
import ./carving { Carving }
import ./grid { Tile }
import ./inference { consult }
import ./verdict { Verdict, completes }
import ./wall { Wall }

pub fn is_solved(wall: Wall, marks: [Verdict?]) -> Bool {
  // The player wins with any finished reading that agrees with the wall, and with nothing else.
  claim every reading: List<Verdict> {
    if spells_out(marks, reading) { result == wall.carving.agrees_with(reading) }
  }

  claim if marks.has(none) { not result }

  spells_out(marks, wall.solution)
}

fn spells_out(marks: [Verdict?], reading: [Verdict]) -> Bool {
  marks.size == reading.size and every tile in 0..marks.size { marks[tile] == reading[tile] }
}

// The tiles whose marks are contradicted by the other marks. This gives away nothing that the
// player couldn't see, since it doesn't look at the solution.
pub fn cracked_tiles(wall: Wall, marks: [Verdict?]) -> List<Tile> {
  require marks.size == wall.carving.size()

  // A player who has made no mistake never sees a crack.
  claim if completes(wall.solution, marks) { result.is_empty() }

  // A player who has marked every tile, and hasn't won, always sees one.
  claim every reading: List<Verdict> {
    if spells_out(marks, reading) and result.is_empty() { wall.carving.agrees_with(reading) }
  }

  var cracked = List<Tile>()
  for tile in 0..marks.size {
    invariant every reading: List<Verdict> {
      if spells_out(marks, reading) and cracked.is_empty() {
        every done in 0..tile { wall.carving.is_shaded_rightly(done, reading) }
      }
    }

    if is_cracked(wall.carving, marks, tile) { cracked.push(tile) }
  }

  cracked
}

fn is_cracked(carving: Carving, marks: [Verdict?], tile: Tile) -> Bool {
  require tile < marks.size and marks.size == carving.size()
  claim every reading: List<Verdict> {
    if spells_out(marks, reading) { result == not carving.is_shaded_rightly(tile, reading) }
  }

  consult(carving, marks, tile) == :contradiction
}

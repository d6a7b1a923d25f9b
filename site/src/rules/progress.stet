// Judges the player's marks.
import ./grid { Tile }
import ./inference { is_contradicted, is_cracked }
import ./verdict { Verdict, completes }
import ./wall { Wall }

pub fn is_solved(wall: Wall, marks: [Verdict?]) -> Bool {
  // The player wins with any finished reading that agrees with the wall, and with nothing else.
  claim every reading: List<Verdict> {
    if spells_out(marks, reading) { result == wall.carving.agrees_with(reading) }
  }

  claim if marks.has(none) { not result }

  spells_out(marks, wall.solution)
}

fn spells_out(marks: [Verdict?], reading: [Verdict]) -> Bool {
  marks.size == reading.size and every tile in 0..marks.size { marks[tile] == reading[tile] }
}

// The tiles whose marks are contradicted by the other marks. This gives away nothing that the
// player couldn't see, since it doesn't look at the solution.
pub fn cracked_tiles(wall: Wall, marks: [Verdict?]) -> List<Tile> {
  require marks.size == wall.carving.size()

  // However much of the wall is marked, just the contradicted tiles crack, and each is listed once.
  claim every tile in result { tile < marks.size }
  claim every tile in 0..marks.size {
    result.has(tile) == is_contradicted(wall.carving, marks, tile)
  }

  claim every i in 1..result.size { result[i - 1] < result[i] }

  // A crack never sends the player to the wrong place: that tile, or one that it names, is
  // mismarked.
  claim every tile in result { is_near_a_mistake(wall, marks, tile) }

  // A player who has made no mistake never sees a crack.
  claim if completes(wall.solution, marks) { result.is_empty() }

  // A player who has marked every tile, and hasn't won, always sees one.
  claim every reading: List<Verdict> {
    if spells_out(marks, reading) and result.is_empty() { wall.carving.agrees_with(reading) }
  }

  var cracked = List<Tile>()
  for tile in 0..marks.size {
    proof what_a_crack_means(wall, marks, tile)
    if is_cracked(wall.carving, marks, tile) { cracked.push(tile) }
  }

  cracked
}

pub spec fn is_mistake(wall: Wall, marks: [Verdict?], tile: Tile) -> Bool {
  tile < marks.size and marks[tile] is not none and marks[tile] != wall.solution.get(tile)
}

spec fn is_near_a_mistake(wall: Wall, marks: [Verdict?], tile: Tile) -> Bool {
  require tile < wall.carving.size()

  is_mistake(wall, marks, tile)
    or any named in wall.carving.inscriptions[tile].named { is_mistake(wall, marks, named) }
}

// A crack is near a mistake, and on a finished wall it's just a tile that's wrongly shaded.
proof fn what_a_crack_means(wall: Wall, marks: [Verdict?], tile: Tile) {
  require tile < marks.size and marks.size == wall.carving.size()

  spec has_cracked = is_cracked(wall.carving, marks, tile)
  claim if has_cracked { is_near_a_mistake(wall, marks, tile) }
  claim every reading: List<Verdict> {
    if spells_out(marks, reading) {
      has_cracked == not wall.carving.is_shaded_rightly(tile, reading)
    }
  }

  // With no mistake nearby, filling the open tiles from the solution would satisfy this tile.
  spec filled = range_list(0, marks.size).map(other => marks[other] else wall.solution[other])
  prove completes(filled, marks)
  prove is_near_a_mistake(wall, marks, tile) or wall.carving.is_shaded_rightly(tile, filled)
}

// Judges the player's marks.
import ./verdict { Verdict }
import ./wall { Wall }

pub fn is_solved(wall: Wall, marks: [Verdict?]) -> Bool {
  // The player wins with any finished reading that agrees with the wall, and with nothing else.
  claim every reading: List<Verdict> {
    if spells_out(marks, reading) { result == wall.carving.agrees_with(reading) }
  }

  claim if marks.has(none) { not result }

  spells_out(marks, wall.solution)
}

fn spells_out(marks: [Verdict?], reading: [Verdict]) -> Bool {
  marks.size == reading.size and every tile in 0..marks.size { marks[tile] == reading[tile] }
}

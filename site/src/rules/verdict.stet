// What's believed about the tiles. A *reading* has a verdict for every tile, in reading order.
// *Marks* are a reading in the making, where a tile that's still open has none.
import ./grid { Tile }

pub table Verdict | truth: Str | of_one: Str | of_several: Str {
  honest          | "true"     | "is honest" | "are honest"
  lie             | "false"    | "lies"      | "lie"
}

pub fn Verdict.opposite(self) -> Verdict {
  claim result != self

  if self == :honest { :lie } else { :honest }
}

pub fn with_mark(marks: [Verdict?], tile: Tile, verdict: Verdict) -> List<Verdict?> {
  require tile < marks.size
  claim result == marks.with_item_at(tile, verdict)

  var changed: List<Verdict?> = copy marks
  changed[tile] = verdict
  changed
}

// Whether the reading is one way to finish these marks.
pub fn completes(reading: [Verdict], marks: [Verdict?]) -> Bool {
  reading.size == marks.size
    and every tile in 0..marks.size { marks[tile] is none or marks[tile] == reading[tile] }
}

// Whether every mark in `fewer` is in `more` too.
pub spec fn extends(more: [Verdict?], fewer: [Verdict?]) -> Bool {
  more.size == fewer.size
    and every tile in 0..fewer.size { fewer[tile] is none or fewer[tile] == more[tile] }
}

// How some tiles are marked so far.
pub data Tally { lies: Size, open: Size }

pub fn tally(tiles: [Tile], marks: [Verdict?]) -> Tally {
  Tally {
    lies: tiles.count(tile => marks[tile] == :lie),
    open: tiles.count(tile => marks[tile] is none),
  }
}

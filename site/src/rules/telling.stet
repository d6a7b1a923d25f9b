// A hint, as far as it has been told. Proofs can't see into the page's live values, so the hint and
// its beats are put together here.
import ./board { mark_after }
import ./grid { Tile }
import ./hint { Hint, hint_for }
import ./verdict { Verdict }
import ./walkthrough { Beat, chalks_only_open_tiles, walk_through }
import ./wall { Wall }

pub data Telling { advice: Hint?, told: List<Beat> = [], is_finished: Bool = true }

// `beats_told` is zero while no hint is open.
pub fn tell(wall: Wall, marks: [Verdict?], beats_told: Size) -> Telling {
  require marks.size == wall.solution.size
  claim terminates
  claim never panics except ["deep recursion"]
  claim result.advice == if beats_told == 0 { none } else { hint_for(wall, marks) }

  // The beats come in order, and her summing up waits for the last of them.
  claim if result.advice is some(:argument(argument)) {
    beats = walk_through(argument, wall.carving, marks)
    result.told == beats[..min(beats_told, beats.size)]
      and result.is_finished == (result.told == beats)
  } else {
    result.told.is_empty() and result.is_finished
  }

  claim chalks_only_open_tiles(result.told, marks)

  advice = if beats_told > 0 { hint_for(wall, marks) } else { none }
  some(:argument(argument)) = advice else return Telling { advice }
  beats = walk_through(argument, wall.carving, marks)
  Telling {
    advice,
    told: beats[..min(beats_told, beats.size)],
    is_finished: beats_told >= beats.size,
  }
}

// The mark that a click gives a tile. `marks` are the player's own, without the hint's chalk.
pub fn Telling.mark_on_click(self, marks: [Verdict?], tile: Tile) -> Verdict? {
  require tile < marks.size

  // A click takes a tile round its states, unless a hint has settled it.
  claim (@is_finished and @advice is some(:argument(argument)) and argument.tile == tile)
    or result == mark_after(marks[tile])

  match @advice {
    some(:argument(argument)) if @is_finished and argument.tile == tile =>
      argument.supposed.opposite()
    else => mark_after(marks[tile])
  }
}

// A click on the tile that a finished hint argues about gives it the right mark, and so never the
// one that was just refuted.
pub proof fn click_keeps_faith(wall: Wall, marks: [Verdict?], beats_told: Size) {
  require marks.size == wall.solution.size

  spec telling = tell(wall, marks, beats_told)
  claim if telling.is_finished and telling.advice is some(:argument(argument)) {
    clicked = telling.mark_on_click(marks, argument.tile)
    clicked == wall.solution[argument.tile] and clicked != argument.supposed
  }
}

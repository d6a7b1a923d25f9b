// A lesson is a hint that the sphinx talks through. This has the one that's open, and how far she
// has got with it.
import ./game
import ./place
import ./rules/hint { Hint }
import ./rules/scene { scene_of }
import ./rules/walkthrough { Beat }

// This is zero while no lesson is open.
var beats_told: Size = 0

pub live shown = scene_of(game.wall, game.board, @beats_told)
pub live advice: Hint? = @shown.telling.advice
pub live is_open = @advice is not none
pub live told: List<Beat> = @shown.telling.told
pub live is_finished = @shown.telling.is_finished

// Opens a lesson, or tells its next beat, or at the end takes its advice.
pub fn go_on() {
  place.make_way_for_hint()
  if not @is_open or not @is_finished {
    @beats_told += 1
    return
  }

  match @advice {
    some(:argument(argument)) => game.mark(argument.tile, argument.supposed.opposite())
    some(:mistakes(tiles)) => game.clear(tiles)
    none => {}
  }
}

pub fn go_back() {
  if @beats_told > 1 { @beats_told -= 1 }
}

pub fn close() {
  @beats_told = 0
  place.come_back_from_hint()
}

// The hint that the sphinx is giving, and how far she has got with it.
import ./game
import ./place
import ./rules/hint { Hint }
import ./rules/scene { scene_of }
import ./rules/walkthrough { Beat }

// This is zero while no hint is open.
var beats_told: Size = 0

pub live shown = scene_of(game.wall, game.board, @beats_told)
pub live advice: Hint? = @shown.telling.advice
pub live told: List<Beat> = @shown.telling.told
pub live is_finished = @shown.telling.is_finished

// The sphinx won't argue from the player's chalk, which is often wrong on purpose. Her hints for a
// supposition are in chalk.stet.
pub live can_help = not game.is_solved and not game.board.is_supposing

// Opens a hint, or tells its next beat, or at the end takes its advice.
pub fn go_on() {
  if not @can_help { return }
  place.make_way_for_hint()
  if @advice is none or not @is_finished {
    @beats_told += 1
    return
  }

  match @advice {
    some(:argument(argument)) => game.mark(argument.tile, argument.supposed.opposite())
    some(:mistakes(tiles)) => game.clear(tiles)
    none => {}
  }
}

pub fn go_on_by_key() {
  if @can_help { place.use_bookmark() }
  go_on()
}

pub fn go_back() {
  if @beats_told > 1 { @beats_told -= 1 }
}

pub fn close() {
  @beats_told = 0
  place.come_back_from_hint()
}

// The hint that the sphinx is giving, and how far she has got with it.
import ./game
import ./rules/hint { Hint }
import ./rules/telling { tell }
import ./rules/walkthrough { Beat }

// This is zero while no hint is open.
var beats_told: Size = 0

live so_far = tell(game.wall, game.board.marks, @beats_told)
pub live advice: Hint? = @so_far.advice
pub live told: List<Beat> = @so_far.told
pub live is_finished = @so_far.is_finished

// The sphinx won't argue from the player's chalk, which is often wrong on purpose.
pub live can_help = not game.is_solved and not game.board.is_supposing

// Opens a hint, or tells its next beat, or at the end takes its advice.
pub fn go_on() {
  if not @can_help { return }
  game.look_away()
  if @advice is none or not @is_finished {
    @beats_told += 1
    return
  }

  match @advice {
    some(:argument(argument)) => game.mark(argument.tile, argument.supposed.opposite())
    some(:mistakes(tiles)) => game.clear(tiles)
    none => {}
  }
}

pub fn go_back() {
  if @beats_told > 1 { @beats_told -= 1 }
}

pub fn close() { @beats_told = 0 }

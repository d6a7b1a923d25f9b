// Decides what help to give.
import ./argument { Argument, holds_up }
import ./grid { Tile }
import ./progress { is_mistake, is_solved }
import ./search { shortest_argument }
import ./verdict { Verdict }
import ./wall { Wall, longest_argument }

// An argument from wrong marks could prove anything, so those are pointed out first.
pub type Hint = mistakes(List<Tile>) | argument(Argument)

pub fn hint_for(wall: Wall, marks: [Verdict?]) -> Hint? {
  require marks.size == wall.solution.size
  claim terminates
  claim never panics except ["deep recursion"]

  // There's a hint from every position but the solved one.
  claim (result is none) == is_solved(wall, marks)

  // Whatever the player has marked, a hint never leads to a wrong mark or questions a right one.
  claim if result is some(:argument(argument)) {
    wall.solution.get(argument.tile) == argument.supposed.opposite()
  }

  claim if result is some(:mistakes(tiles)) {
    every tile in tiles {
      tile < marks.size and marks[tile] == wall.solution[tile].opposite()
    }
  }

  // Wrong marks come first, and every one of them is listed, once.
  claim every tile in 0..marks.size {
    if is_mistake(wall, marks, tile) { result is some(:mistakes(tiles)) and tiles.has(tile) }
  }

  claim if result is some(:mistakes(tiles)) {
    tiles.size > 0 and every i in 1..tiles.size { tiles[i - 1] < tiles[i] }
  }

  // An argument settles a tile that's open, in at most four steps.
  claim if result is some(:argument(argument)) {
    holds_up(argument, wall.carving, marks)
      and marks[argument.tile] is none
      and argument.steps.size <= 4
  }

  var mistakes = List<Tile>()
  for tile, mark in marks {
    invariant if mistakes.is_empty() {
      every done in 0..tile { marks[done] is none or marks[done] == wall.solution[done] }
    }

    if mark == wall.solution[tile].opposite() { mistakes.push(tile) }
  }

  if not mistakes.is_empty() { return :mistakes(mistakes) }
  :argument(try shortest_argument(wall.carving, marks, longest_argument))
}

// How the browser's focus moves the player onto a tile, and off it again.
import ./game
import ./lesson
import ./rules/grid { Tile }

// The tile that took the focus, until the player has left it.
var holder: Tile? = none

// Leaving a tile changes her words, which may move a button. If a press on that button took the
// focus, it would then miss, so the tile isn't left until the press is over.
var is_pressing = false

pub fn is_on(selector: Str) -> Bool {
  Window.find(selector, "id").any(((_, has_focus)) => has_focus)
}

// A tile hears that it has the focus again when the window comes back, which is no move.
pub fn enter(tile: Tile) {
  if @holder == tile { return }
  @holder = tile
  game.point_at(tile)
  lesson.keep_place()
}

pub fn leave_if_gone() {
  if not @is_pressing and @holder is some(tile) and not is_on("#tile-{tile}") {
    @holder = none
    game.leave(tile)
  }
}

// Returns the tile that a key acts on. That's the lit one, or else the one with the focus, which
// this lights.
pub fn aim() -> Tile? {
  if game.pointed is none and @holder is some(tile) { game.point_at(tile) }
  game.pointed
}

// A tap moves the focus after its pointer events, so these two go by the mouse events that follow.
pub fn begin_press() { @is_pressing = true }

pub fn end_press() {
  @is_pressing = false
  leave_if_gone()
}

// The keyboard. One table feeds both the keys and the list of them in the help. Which tile a key
// acts on is up to place.stet.
import widgets/shortcuts
import ./game
import ./hints
import ./lesson
import ./place

pub table Shortcut | keys: Str     | label: Str               | repeats: Bool {
  honest           | "t"           | "Mark as honest"         | false
  lie              | "f"           | "Mark as a lie"          | false
  clear            | "backspace"   | "Clear the mark"         | false
  hint             | "h"           | "Hint, or its next step" | false
  close            | "escape"      | "Close the hint"         | false
  suppose          | "s"           | "Suppose, or rub out"    | false
  undo             | "mod+z"       | "Undo"                   | true
  redo             | "mod+shift+z" | "Redo"                   | true
}

pub live commands = Shortcut.all.map(id => shortcuts.Command { id, label: id.label, keys: id.keys })

var listener = shortcuts.Listener()

pub fn press(key: KeyEvent) {
  place.hear_key()
  if @listener.press(key, @commands) is some(shortcut) {
    if shortcut.repeats or not key.repeat { run(shortcut) }
  } else if key.key is "Enter" | " " and not place.is_on_control() and place.aim() is some(tile) {
    // The browser would click the tile with the focus, which may be another.
    key.prevent_default()
    if not key.repeat { game.click(tile) }
  } else if key.key == "Enter" and key.repeat {
    // The browser would click the button again.
    key.prevent_default()
  } else if direction_of(key.key) is some((across, down)) and not (key.alt or key.meta) {
    key.prevent_default()
    place.step(game.wall.carving.grid, across, down)
  }
}

fn run(shortcut: Shortcut) {
  aimed = place.aim()
  match shortcut {
    :honest => if aimed is some(tile) { game.toggle(tile, :honest) }
    :lie => if aimed is some(tile) { game.toggle(tile, :lie) }
    :clear => if aimed is some(tile) { game.erase(tile) }
    :hint => hints.ask_by_key()
    :close => lesson.close()
    :suppose => if game.board.is_supposing { game.rub_out() } else { game.suppose() }
    :undo => game.undo_move()
    :redo => game.redo_move()
  }
}

table direction_of(key: Str) -> (Int, Int)? {
  "ArrowLeft"  => (-1, 0)
  "ArrowRight" => (1, 0)
  "ArrowUp"    => (0, -1)
  "ArrowDown"  => (0, 1)
  else         => none
}

// The keyboard. One table feeds both the keys and the list of them in the help.
import widgets/shortcuts
import ./game
import ./lesson

pub table Shortcut | keys: Str     | label: Str {
  honest           | "t"           | "Mark as honest"
  lie              | "f"           | "Mark as a lie"
  clear            | "backspace"   | "Clear the mark"
  hint             | "h"           | "Hint, or its next step"
  close            | "escape"      | "Close the hint"
  suppose          | "s"           | "Suppose, or rub out"
  undo             | "mod+z"       | "Undo"
  redo             | "mod+shift+z" | "Redo"
}

pub live commands = Shortcut.all.map(id => shortcuts.Command { id, label: id.label, keys: id.keys })

var listener = shortcuts.Listener()

pub fn press(key: KeyEvent) {
  game.rest_mouse()
  if @listener.press(key, @commands) is some(shortcut) {
    run(shortcut)
  } else if direction_of(key.key) is some((across, down)) and not (key.alt or key.meta) {
    key.prevent_default()
    move(across, down)
  }
}

fn run(shortcut: Shortcut) {
  match shortcut {
    :honest => if game.pointed is some(tile) { game.toggle(tile, :honest) }
    :lie => if game.pointed is some(tile) { game.toggle(tile, :lie) }
    :clear => if game.pointed is some(tile) { game.mark(tile, none) }
    :hint => lesson.go_on()
    :close => lesson.close()
    :suppose => if game.board.is_supposing { game.rub_out() } else { game.suppose() }
    :undo => game.undo_move()
    :redo => game.redo_move()
  }
}

table direction_of(key: Str) -> (Int, Int)? {
  "ArrowLeft"  => (-1, 0)
  "ArrowRight" => (1, 0)
  "ArrowUp"    => (0, -1)
  "ArrowDown"  => (0, 1)
  else         => none
}

fn move(across: Int, down: Int) {
  next = if game.pointed is some(tile) {
    game.wall.carving.grid.step(tile, across, down)
  } else {
    0
  }

  Window.focus("tile-{next}")
  game.point_at(next)
}

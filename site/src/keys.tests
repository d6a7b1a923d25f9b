// What each key does. Which tile it acts on is in place.tests.
import test_tabs { BrowserTab, css, open_tab }
import ./player { is_won, shown_marks, stone }

with test_tabs

test "a wall can be solved from the keyboard, whose arrows stop at the edges" {
  tab = open_tab("/")
  for key in ["right", "t", "right", "right", "f", "down", "down", "enter"] { tab.press(key) }
  expect shown_marks(tab) == "HL.H" and tab.is_focused(stone("B2"))
  tab.press("backspace")
  expect shown_marks(tab) == "HL.."
  for key in ["ctrl+z", "left", "f"] { tab.press(key) }
  expect is_won(tab)
}

test "the arrows find their way on a wall that isn't square, and a key redoes a move" {
  tab = open_tab("/?wall=hour-2")
  for key in ["down", "down", "right", "t", "up", "f", "ctrl+z", "ctrl+shift+z"] { tab.press(key) }
  expect shown_marks(tab) == ".L..H."
}

fn hold(tab: BrowserTab, key: Str, repeats: Int) {
  tab.key_down(key)
  for _ in 0..repeats { tab.key_repeat(key) }
  tab.key_up(key)
}

test "holding H down opens a hint, and doesn't play the wall" {
  tab = open_tab("/")
  hold(tab, "h", 12)
  expect not is_won(tab) and tab.texts(css(".beats li")) == ["Suppose that A2 is honest."]
}

// Each of these has moves to undo and to redo, and leaves the focus on a tile or on a hint.
fn game_in_progress(browser: Str, last_key: Str) -> BrowserTab {
  tab = open_tab("/?wall=hour-3", browser: browser)
  for key in ["right", "f", "right", "t", "f", "t", "ctrl+z", "ctrl+z", last_key] { tab.press(key) }
  tab
}

test "a held key acts once, unless it's an arrow, Undo or Redo" {
  set_time_limit(120s)
  keys = each(Shortcut.all.map(it => it.keys.replace("mod", "ctrl")) + ["enter", "space", "down"])
  last_key = each("left", "h")
  pressed = game_in_progress("pressed", last_key)
  pressed.press(keys)
  if keys is "down" | "ctrl+z" | "ctrl+shift+z" { pressed.press(keys) }

  held = game_in_progress("held", last_key)
  parts = keys.split('+').list()
  for modifier in parts[..parts.size - 1] { held.key_down(modifier) }
  hold(held, parts[parts.size - 1], 1)
  expect held.screen() == pressed.screen()
}

test "Enter and Space click the tile that the mouse is on, unless a button has the focus" {
  tab = open_tab("/?wall=hour-2")
  tab.click(stone("A1"))
  tab.hover(stone("C2"))
  tab.press("enter")
  expect shown_marks(tab) == "H....H"
  tab.press("space")
  expect shown_marks(tab) == "H....L"
  tab.focus("Undo")
  tab.hover(stone("B1"))
  tab.press(each("enter", "space"))
  expect shown_marks(tab) == "H....H"
}

test "Enter and Space try the firm tile that the mouse is on, and leave the chalk alone" {
  tab = open_tab("/?wall=hour-2")
  for target in [stone("B1"), "Suppose", stone("A1")] { tab.click(target) }
  tab.hover(stone("B1"))
  tab.press(each("enter", "space"))
  expect shown_marks(tab) == "HH...." and tab.texts(css(".chalked .label")) == ["A1"]
  expect tab.is_visible("Take back B1")
}

test "Enter and Space need no focus, and a button that's off or gone doesn't keep them" {
  tab = open_tab("/?wall=hour-2")
  for button in ["Suppose", "Rub it out"][..each(0..=2)] { tab.click(button) }
  tab.hover(stone("C2"))
  tab.press(each("enter", "space"))
  expect shown_marks(tab) == ".....H"
}

test "Enter follows a link that has the focus, and marks no tile" {
  tab = open_tab("/?wall=hour-2")
  tab.focus("Hour 1")
  tab.hover(stone("A1"))
  tab.press("enter")
  expect shown_marks(tab) == "...."
  tab.back()
  expect shown_marks(tab) == "......"
}

import test_tabs { css, open_tab }
import ./player { is_won, shown_marks, stone }

with test_tabs

test "a wall can be solved from the keyboard, whose arrows stop at the edges" {
  tab = open_tab("/")
  for key in ["right", "t", "right", "right", "f", "down", "down", "enter"] { tab.press(key) }
  expect shown_marks(tab) == "HL.H" and tab.is_focused(stone("B2"))
  tab.press("backspace")
  expect shown_marks(tab) == "HL.."
  for key in ["ctrl+z", "left", "f"] { tab.press(key) }
  expect is_won(tab)
}

test "H walks through a hint, Escape closes one, and there's none while supposing" {
  tab = open_tab("/")
  for key in ["h", "h", "h", "h", "escape", "s", "h"] { tab.press(key) }
  expect shown_marks(tab) == "..L." and tab.count(css(".beats")) == 0
}

test "the help lists the keys, which do nothing while it's open" {
  tab = open_tab("/")
  tab.click("How to play")
  expect tab.is_visible("Mark as a lie")
  tab.press("h")
  tab.click("Back to the wall")
  expect shown_marks(tab) == "...."
}

test "the arrows find their way on a wall that isn't square, and a key redoes a move" {
  tab = open_tab("/?wall=hour-2")
  for key in ["down", "down", "right", "t", "up", "f", "ctrl+z", "ctrl+shift+z"] { tab.press(key) }
  expect shown_marks(tab) == ".L..H."
}

test "the keys still work on the tile that has the focus, once the mouse has crossed the wall" {
  tab = open_tab("/?wall=hour-3")
  for key in ["right", "right", "down"] { tab.press(key) }
  for target in [stone("C3"), css("h1")] { tab.hover(target) }
  for key in ["t", "right", "f"] { tab.press(key) }
  expect shown_marks(tab) == "....HL..."
}

test "a tile that scrolls under a resting mouse doesn't take the keys" {
  tab = open_tab("/?wall=hour-12")
  tab.resize(1000, 420)
  tab.hover(stone("D2"))
  for _ in 0..2 { tab.press("down") }
  expect tab.bounding_box(css("h1")).y < -100.0
  tab.press("t")
  expect tab.texts(css("[data-mark='honest'] .label")) == ["D4"]
}

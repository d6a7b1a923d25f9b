// The help, and that the keys leave the wall alone while it's open.
import test_tabs { css, open_tab }
import ../player { shown_marks, stone }

with test_tabs

test "the help lists the keys, which do nothing while it's open" {
  tab = open_tab("/")
  tab.click("How to play")
  expect tab.is_visible("Mark as a lie")
  tab.press("h")
  tab.click("Back to the wall")
  expect shown_marks(tab) == "...."
}

test "Enter opens the help while a tile is pointed at, and then no key marks that tile" {
  tab = open_tab("/?wall=hour-2")
  tab.hover(stone("B1"))
  tab.press_in("How to play", "enter")
  for key in ["space", "enter", "t", "right"] { tab.press(key) }
  expect tab.is_visible(css(".help")) and shown_marks(tab) == "......"
}

test "the help explains guesses, conclusions and hints in chalk" {
  tab = open_tab("/")
  tab.click("How to play")
  for words in ["is a guess", "“So C2 lies”", "Hint chalks one mark", "H takes the conclusion"] {
    expect tab.has_text(css(".help"), words)
  }
}

test "the help explains taking back a firm mark" {
  tab = open_tab("/")
  tab.click("How to play")
  for words in ["“Take back B1”", "Backspace does the same", "may be a guess again"] {
    expect tab.has_text(css(".help"), words)
  }
}

// Hint and H while the player supposes. The hints that she talks through are in lesson.tests.
import test_tabs { css, open_tab }
import ./player {
  conclusions, dead_end, guesses, is_supposing, is_won, mark_in_turn, numbers, said_of_chalk,
  shown_marks, stone, suppose_on,
}

with test_tabs

test "H walks through a hint, Escape closes one, and while supposing it only chalks a mark" {
  tab = open_tab("/")
  for key in ["h", "h", "h", "h", "escape", "s", "h"] { tab.press(key) }
  expect shown_marks(tab) == "..LH" and tab.count(css(".beats")) == 0
  expect tab.texts(css(".chalked .label")) == ["B2"]
}

test "H takes the conclusion, which makes the chalk before it firm too" {
  tab = suppose_on("hour-2", "", "B2L C2H A1H A2H")
  expect guesses(tab) == ["C2"] and tab.is_disabled("Hint")
  tab.press("h")
  expect shown_marks(tab) == "....LL" and numbers(tab) == "" and not is_supposing(tab)
  expect tab.count(css(".beats")) == 0
}

test "each hint chalks one mark that follows, as one move, until a tile cracks" {
  tab = suppose_on("hour-2", "", "A1L")
  var seen = List<Text>()
  while tab.is_enabled("Hint") {
    seen.push(shown_marks(tab))
    tab.click("Hint")
    expect tab.count(css(".chalked")) == seen.size + 1 and guesses(tab) == ["A1"]
    expect said_of_chalk(tab).starts_with("It follows that ")
  }

  expect tab.count(css(".cracked")) > 0 and conclusions(tab) == ["So A1 is honest"]
  tab.press("h")
  expect shown_marks(tab) == "H....." and not is_supposing(tab)
  tab.press("ctrl+z")
  for marks in seen.reversed() {
    tab.click("Undo")
    expect shown_marks(tab) == marks
  }
}

test "H gives the reason for its mark while other chalk is pointed at, and the keys stay there" {
  tab = suppose_on("hour-2", "", "A1L")
  tab.press("h")
  expect said_of_chalk(tab).starts_with("It follows that B1 lies.")
  tab.press("t")
  expect shown_marks(tab) == "HL...." and tab.is_focused(stone("A1"))
  expect said_of_chalk(tab).starts_with("It’s a guess that A1 is honest.")
  tab.press("h")
  expect said_of_chalk(tab).starts_with("It follows that ")
  tab.hover(stone("B1"))
  expect said_of_chalk(tab).starts_with("It’s a guess that B1 lies.")
}

test "when nothing follows, she answers a right guess and a wrong one in the same way" {
  tab = suppose_on("hour-5", "HLH", "A2H")
  tab.click("Hint")
  answer = tab.texts(css(".speech"))
  expect shown_marks(tab) == "HLHH....." and said_of_chalk(tab) == dead_end

  tab.press_in(stone("A2"), "backspace")
  mark_in_turn(tab, "B2H")
  expect not tab.is_visible(dead_end)
  tab.click("Hint")
  expect shown_marks(tab) == "HLH.H...." and tab.texts(css(".speech")) == answer

  tab.click(stone("B2"))
  tab.click("Hint")
  expect shown_marks(tab) == "HLHHL...." and guesses(tab) == ["B2"]
}

test "that nothing follows isn't a move, and isn't said of another tab's chalk" {
  tab = suppose_on("hour-5", "HLH", "B2H")
  tab.press("h")
  expect said_of_chalk(tab) == dead_end
  tab.press("ctrl+z")
  expect shown_marks(tab) == "HLH......"
  for key in ["ctrl+shift+z", "h"] { tab.press(key) }
  open_tab("/?wall=hour-5").click(stone("B2"))
  expect said_of_chalk(tab).starts_with("It’s a guess that B2 lies.")
}

test "hints in chalk can win a wall" {
  tab = open_tab("/")
  for key in ["s", "h", "h", "h", "h"] { tab.press(key) }
  expect is_won(tab) and numbers(tab) == ""
}

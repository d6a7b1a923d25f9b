import test_tabs { css, open_tab }
import ./player { enter_marks, is_won, shown_marks, stone }

with test_tabs

test "the first wall shows its four statements" {
  tab = open_tab("/")
  expect tab.texts(css(".stone .label")) == ["A1", "B1", "A2", "B2"]
  expect tab.texts(css(".stone .sentence"))
    == ["Row 2 holds exactly one lie.", "B2 lies.", "B2 and I both lie.", "My neighbors all agree."]
}

test "clicks take a tile from open to honest, to a lie, and back" {
  tab = open_tab("/")
  for expected in [".H..", ".L..", "...."] {
    tab.click(stone("B1"))
    expect shown_marks(tab) == expected
  }
}

test "only the solution wins, and then the wall stays as it is" {
  tab = open_tab("/")
  enter_marks(tab, "HLHH")
  expect not is_won(tab)
  tab.click(stone("A2"))
  expect is_won(tab)
  tab.click(stone("A2"))
  expect shown_marks(tab) == "HLLH"
}

test "a right click shades a tile, or clears its shading" {
  tab = open_tab("/")
  for expected in ["..L.", "...."] {
    tab.right_click(stone("A2"))
    expect shown_marks(tab) == expected
  }
}

// Undo, Redo and Start over, and what another tab does to them.
import test_tabs { css, open_tab, role }
import ./player { enter_marks, is_won, shown_marks, stone }

with test_tabs

test "two tabs share a wall, and one's move closes the other's hint" {
  first = open_tab("/")
  second = open_tab("/")
  second.click("Hint")
  first.right_click(stone("A2"))
  expect second.count(css(".beats")) == 0
  second.click(stone("B2"))
  expect shown_marks(first) == "..LH" and shown_marks(second) == "..LH"
}

test "Undo and Redo step through the moves, starting over among them" {
  tab = open_tab("/")
  expect tab.is_disabled("Undo") and tab.is_disabled("Start over")
  enter_marks(tab, "H..H")
  for (button, expected) in [
    ("Start over", "...."), ("Undo", "H..H"), ("Undo", "H..."), ("Redo", "H..H"),
  ] {
    tab.click(button)
    expect shown_marks(tab) == expected
  }
}

test "Undo never brings marks from another wall, or erases another tab's" {
  tab = open_tab("/?wall=hour-3")
  tab.click(stone("A1"))
  tab.click("Hour 4")
  expect tab.is_disabled("Undo")
  tab.click(stone("A1"))
  open_tab("/?wall=hour-4").click(stone("B1"))
  expect tab.is_disabled("Undo")
}

test "a move on another wall in another tab leaves this tab's Undo and hint alone" {
  tab = open_tab("/?wall=hour-3")
  enter_marks(tab, "HLHL")
  for button in ["Start over", "Hint"] { tab.click(button) }
  open_tab("/?wall=hour-1").click(stone("A1"))
  expect tab.is_enabled("Undo") and tab.count(css(".beats")) == 1
  tab.click("Undo")
  expect shown_marks(tab) == "HLHL....."
}

test "a solved wall can be played again, and its hour stays lit" {
  tab = open_tab("/")
  enter_marks(tab, "HLLH")
  tab.click("Start over")
  expect shown_marks(tab) == "...." and not is_won(tab)
  expect tab.texts(css("nav .solved")) == ["1"]
}

test "Redo brings back a replay from the solved wall, whose win Undo can't take back" {
  tab = open_tab("/?wall=hour-2")
  enter_marks(tab, "H..H..")
  for label in ["B1", "C1", "B2", "C2"] { tab.right_click(stone(label)) }
  expect is_won(tab) and tab.is_disabled("Undo") and tab.is_disabled("Redo")
  tab.click("Start over")
  enter_marks(tab, "H..H..")
  tab.right_click(stone("B1"))
  for _ in 0..4 { tab.click(role(:button, "Undo")) }
  expect is_won(tab) and tab.is_disabled(role(:button, "Undo")) and tab.is_enabled("Redo")

  for marks in ["......", "H.....", "H..H..", "HL.H.."] {
    tab.click(role(:button, "Redo"))
    expect shown_marks(tab) == marks and tab.texts(css("nav .solved")) == ["2"]
  }

  expect tab.is_disabled(role(:button, "Redo"))
}

test "Undo goes back just 1,000 moves" {
  set_time_limit(120s)
  tab = open_tab("/?wall=hour-3")
  tab.click(stone("A1"))
  tab.hover(stone("B1"))
  for _ in 0..1001 { tab.press("t") }
  for _ in 0..999 { tab.press("ctrl+z") }
  expect shown_marks(tab) == "H........" and tab.is_enabled("Undo")
  tab.click("Undo")
  expect shown_marks(tab) == "HH......." and tab.is_disabled(role(:button, "Undo"))
}

import test_tabs { css, open_tab }
import ./player { enter_marks, is_won, shown_marks, stone }

with test_tabs

test "marks survive a reload" {
  tab = open_tab("/")
  enter_marks(tab, "H.L.")
  tab.reload()
  expect shown_marks(tab) == "H.L."
}

test "two tabs share a wall, and one's move closes the other's hint" {
  first = open_tab("/")
  second = open_tab("/")
  second.click("Hint")
  first.right_click(stone("A2"))
  expect second.count(css(".beats")) == 0
  second.click(stone("B2"))
  expect shown_marks(first) == "..LH" and shown_marks(second) == "..LH"
}

test "a wall can be won when nothing can be saved" {
  tab = open_tab("/")
  tab.set_storage_full(true)
  enter_marks(tab, "HLLH")
  expect is_won(tab)
}

test "a damaged save gives a clean wall" {
  tab = open_tab("/")
  tab.store(:local, "journal", each("nonsense", `{"boards":{"hour-1":{"marks":["lie"]}}}`))
  tab.reload()
  tab.click(stone("B2"))
  expect shown_marks(tab) == "...H"
}

test "Undo and Redo step through the moves, starting over among them" {
  tab = open_tab("/")
  expect tab.is_disabled("Undo") and tab.is_disabled("Start over")
  enter_marks(tab, "H..H")
  for (button, expected) in [
    ("Start over", "...."), ("Undo", "H..H"), ("Undo", "H..."), ("Redo", "H..H"),
  ] {
    tab.click(button)
    expect shown_marks(tab) == expected
  }
}

test "Undo never brings marks from another wall, or erases another tab's" {
  tab = open_tab("/?wall=hour-3")
  tab.click(stone("A1"))
  tab.click("Hour 4")
  expect tab.is_disabled("Undo")
  tab.click(stone("A1"))
  open_tab("/?wall=hour-4").click(stone("B1"))
  expect tab.is_disabled("Undo")
}

test "a solved wall can be played again, and its hour stays lit" {
  tab = open_tab("/")
  enter_marks(tab, "HLLH")
  tab.click("Start over")
  expect shown_marks(tab) == "...." and not is_won(tab)
  expect tab.texts(css("nav .solved")) == ["1"]
}

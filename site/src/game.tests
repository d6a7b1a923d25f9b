import test_tabs { css, open_tab }
import ./player { enter_marks, is_won, shown_marks, stone }

with test_tabs

test "marks survive a reload" {
  tab = open_tab("/")
  enter_marks(tab, "H.L.")
  tab.reload()
  expect shown_marks(tab) == "H.L."
}

test "two tabs share a wall, and one's move closes the other's hint" {
  first = open_tab("/")
  second = open_tab("/")
  second.click("Hint")
  first.right_click(stone("A2"))
  expect second.count(css(".beats")) == 0
  second.click(stone("B2"))
  expect shown_marks(first) == "..LH" and shown_marks(second) == "..LH"
}

test "a wall can be won when nothing can be saved" {
  tab = open_tab("/")
  tab.set_storage_full(true)
  enter_marks(tab, "HLLH")
  expect is_won(tab)
}

test "a damaged save gives a clean wall" {
  tab = open_tab("/")
  tab.store(:local, "journal", each("nonsense", `{"boards":{"hour-1":{"marks":["lie"]}}}`))
  tab.reload()
  tab.click(stone("B2"))
  expect shown_marks(tab) == "...H"
}

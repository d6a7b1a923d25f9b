import test_tabs { css, open_tab }
import ../player { enter_marks, is_won, shown_marks, stone }

with test_tabs

test "chalk is numbered in order, lasts through a reload, and rubs out to leave the firm marks" {
  tab = open_tab("/")
  enter_marks(tab, "..L.")
  tab.click("Suppose")
  for label in ["B2", "A1", "B2"] { tab.click(stone(label)) }
  tab.reload()
  expect shown_marks(tab) == "H.LL" and tab.texts(css(".chalk-number")) == ["2", "1"]
  expect tab.texts(css(".cracked .label")) == ["A1", "A2"] and tab.is_disabled("Hint")
  tab.click("Rub it out")
  expect shown_marks(tab) == "..L." and tab.is_enabled("Hint")
}

test "chalk can't change a firm mark, and she offers to take it back" {
  tab = open_tab("/")
  enter_marks(tab, "H...")
  tab.click("Suppose")
  tab.click(stone("A1"))
  expect shown_marks(tab) == "H..." and tab.is_visible("Take back A1")
}

test "chalk that's kept becomes firm" {
  tab = open_tab("/")
  tab.click("Suppose")
  enter_marks(tab, "H...")
  for button in ["Keep it", "Suppose", "Rub it out"] { tab.click(button) }
  expect shown_marks(tab) == "H..." and tab.count(css(".chalked")) == 0
}

test "a wall that's finished in chalk is won" {
  tab = open_tab("/")
  tab.click("Suppose")
  enter_marks(tab, "HLLH")
  expect is_won(tab) and tab.count(css(".chalked")) == 0
}

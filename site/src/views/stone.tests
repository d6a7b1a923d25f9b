import test_tabs { open_tab }
import ../player { enter_marks, stone }

with test_tabs

test "a tile's name says when a hint has chalked it, and when it's cracked" {
  tab = open_tab("/")
  tab.click("Hint")
  expect tab.name_of(stone("A2")) == "A2, honest, in chalk: B2 and I both lie."
  tab.click("And then?")
  expect tab.name_of(stone("A2")) == "A2, honest, in chalk, cracked: B2 and I both lie."
  tab.click("Close")
  expect tab.name_of(stone("A2")) == "A2, open: B2 and I both lie."
  tab.click(stone("A2"))
  expect tab.name_of(stone("A2")) == "A2, honest, cracked: B2 and I both lie."
}

test "a tile's name says that it's in the player's chalk, until that's kept" {
  tab = open_tab("/")
  tab.click("Suppose")
  tab.click(stone("A1"))
  expect tab.name_of(stone("A1")) == "A1, honest, in chalk: Row 2 holds exactly one lie."
  tab.click("Keep it")
  expect tab.name_of(stone("A1")) == "A1, honest: Row 2 holds exactly one lie."
}

test "a wrong mark is called cracked while a hint draws it so" {
  tab = open_tab("/")
  enter_marks(tab, "L...")
  expect tab.name_of(stone("A1")) == "A1, lie: Row 2 holds exactly one lie."
  tab.click("Hint")
  expect tab.name_of(stone("A1")) == "A1, lie, cracked: Row 2 holds exactly one lie."
}

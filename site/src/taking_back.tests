// Taking back a firm mark while supposing.
import test_tabs { BrowserTab, css, open_tab }
import ./player {
  blame, conclusions, dead_end, enter_marks, guesses, is_supposing, mark_in_turn, notices, numbers,
  said_of_chalk, shown_marks, stone, suppose_on,
}

with test_tabs

test "chalk can't change a firm mark, and she offers to take it back" {
  tab = open_tab("/")
  enter_marks(tab, "H...")
  tab.click("Suppose")
  tab.click(stone("A1"))
  expect shown_marks(tab) == "H..." and tab.is_visible("Take back A1")
}

fn erase(tab: BrowserTab, label: Str) {
  tab.hover(stone(label))
  tab.press("backspace")
}

test "Backspace takes back a firm mark, and the chalk is judged by those that are left" {
  tab = suppose_on("hour-2", "HL", "A2H")
  expect said_of_chalk(tab).starts_with("It follows that A2 is honest.")
  erase(tab, "A1")
  expect shown_marks(tab) == ".L.H.." and guesses(tab) == ["A2"] and numbers(tab) == "1 A2"
  mark_in_turn(tab, "A1H")
  expect numbers(tab) == "2 A1 1 A2" and guesses(tab) == ["A2"]
  expect said_of_chalk(tab).starts_with("It follows that A1 is honest.")
}

test "taking back the mark that cracked the wall turns Hint on" {
  tab = open_tab("/?wall=hour-2")
  for target in [stone("B2"), "Suppose"] { tab.click(target) }
  expect tab.texts(css(".cracked .label")) == ["B2"] and tab.is_disabled("Hint")
  erase(tab, "B2")
  expect shown_marks(tab) == "......" and is_supposing(tab)
  tab.click("Hint")
  expect shown_marks(tab) == "....L." and numbers(tab) == "1 B2"
}

// A2 is really honest, and C1 really lies. If "A2 lies" stayed concluded, the next crack would be
// laid to C1, which would be made firmly honest.
test "a conclusion doesn't outlast a firm mark that it may have rested on" {
  tab = suppose_on("hour-2", ".H", "C1L A2H C2H")
  tab.click("So A2 lies")
  expect guesses(tab) == ["C1"]
  erase(tab, "B1")
  expect shown_marks(tab) == "..LL.." and numbers(tab) == "1 C1 2 A2"
  expect guesses(tab) == ["C1", "A2"]
  tab.click("Undo")
  expect shown_marks(tab) == ".HLL.." and guesses(tab) == ["C1"]

  tab.click("Redo")
  tab.reload()
  while tab.is_enabled("Hint") { tab.click("Hint") }
  expect conclusions(tab) == ["So A2 is honest"]
}

fn take_backs(tab: BrowserTab) -> List<Text> { tab.texts(css(".take-back")) }

test "a click on a firm tile has her offer to take it back, which leaves the chalk" {
  tab = suppose_on("hour-2", ".H", "A1H C2H A2H")
  expect tab.is_visible(blame) and take_backs(tab).is_empty()
  tab.click(stone("B1"))
  expect tab.name_of(stone("B1")).starts_with("B1, honest:")
  tab.click("Take back B1")
  expect shown_marks(tab) == "H..H.H" and numbers(tab) == "1 A1 3 A2 2 C2"
  expect guesses(tab) == ["A1", "C2"] and tab.texts(css(".cracked .label")) == ["A2"]
  expect conclusions(tab) == ["So C2 lies"] and take_backs(tab).is_empty()
}

test "taking back is one move, which is saved, and which rubbing out doesn't undo" {
  tab = suppose_on("hour-2", ".H", "A1H C2H A2H")
  for target in [stone("B1"), "Take back B1", "Undo"] { tab.click(target) }
  expect tab.name_of(stone("B1")).starts_with("B1, honest:") and guesses(tab).is_empty()
  expect take_backs(tab).is_empty() and conclusions(tab).is_empty()
  tab.click("Redo")
  tab.reload()
  expect shown_marks(tab) == "H..H.H" and numbers(tab) == "1 A1 3 A2 2 C2"
  tab.click("Rub it out")
  expect shown_marks(tab) == "......"
}

test "she offers to take back only the firm tile that was last tried, and shows no notice" {
  tab = open_tab("/?wall=hour-2")
  enter_marks(tab, ".HL")
  tab.click("Suppose")
  for key in ["t", "f"] { tab.press_in(stone("B1"), key) }
  tab.right_click(stone("B1"))
  expect shown_marks(tab) == ".HL..." and take_backs(tab) == ["Take back B1"]
  expect notices(tab).is_empty()
  tab.click(stone("C1"))
  expect take_backs(tab) == ["Take back C1"]
  mark_in_turn(tab, "A1H")
  expect shown_marks(tab) == "HHL..." and numbers(tab) == "1 A1" and take_backs(tab).is_empty()
}

test "each way of marking a firm tile only brings “Take back”, however often it's tried" {
  (label, way) = (each("B1", "C1"), each("click", "right click", "enter", "space", "t", "f"))
  tab = suppose_on("hour-2", ".HL", "A1H")
  for _ in 0..3 {
    match way {
      "click" => tab.click(stone(label))
      "right click" => tab.right_click(stone(label))
      else => tab.press_in(stone(label), way)
    }

    expect shown_marks(tab) == "HHL..." and numbers(tab) == "1 A1"
    expect take_backs(tab) == ["Take back {label}"]
  }

  tab.click("Undo")
  expect shown_marks(tab) == ".HL..."
}

test "“Take back” outlasts what changes no mark" {
  tab = suppose_on("hour-5", "HLH", "B2H")
  for target in [stone("A1"), "Hint"] { tab.click(target) }
  expect said_of_chalk(tab) == dead_end
  erase(tab, "C3")
  tab.press("ctrl+shift+z")
  open_tab("/?wall=hour-2").click(stone("A1"))
  expect shown_marks(tab) == "HLH.H...." and take_backs(tab) == ["Take back A1"]
}

test "“Take back” goes with a change of marks, the supposition or a reload, and doesn't come back" {
  way = each("Hint", "Undo", "Keep it", "Rub it out", "Start over", "other tab", "reload")
  tab = suppose_on("hour-2", "H", "C1L")
  tab.click(stone("A1"))
  expect take_backs(tab) == ["Take back A1"]
  match way {
    "other tab" => open_tab("/?wall=hour-2").click(stone("A2"))
    "reload" => tab.reload()
    else => tab.click(way)
  }

  expect take_backs(tab).is_empty()
  tab.press(if way == "Undo" { "ctrl+shift+z" } else { "ctrl+z" })
  expect is_supposing(tab) and take_backs(tab).is_empty()
}

test "“Take back” is left behind with its wall, even for a smaller one that's in chalk too" {
  tab = suppose_on("hour-1", "H", "B1L")
  tab.click("Hour 12")
  for target in [stone("E5"), "Suppose", stone("E5")] { tab.click(target) }
  expect take_backs(tab) == ["Take back E5"]
  tab.click("Hour 1")
  expect is_supposing(tab) and take_backs(tab).is_empty()
  tab.back()
  expect tab.count(css(".stone")) == 25 and is_supposing(tab) and take_backs(tab).is_empty()
}

import test_tabs { BrowserTab, css, open_tab }
import ./player { enter_marks, guesses, is_won, mark_in_turn, shown_marks, stone }

with test_tabs

fn suppose_on(code: Str, firm: Str, marks: Str) -> BrowserTab {
  tab = open_tab("/?wall={code}")
  enter_marks(tab, firm)
  tab.click("Suppose")
  mark_in_turn(tab, marks)
  tab
}

fn said_of_chalk(tab: BrowserTab) -> Text { tab.texts(css(".remark")).join(" ") }

test "she speaks of the chalk that's pointed at, or else of the latest" {
  tab = suppose_on("hour-2", "", "B1H A1H C2H A2H")
  latest = "It follows that A2 is honest. A1 is honest, and otherwise its words “A2 is honest” would be false."
  by_b1 = "B1 is honest, and otherwise its words “A1 and C2 are both honest” would be false."
  expect said_of_chalk(tab) == latest and guesses(tab) == ["B1"]
  for (target, words) in [
    (stone("B1"), "It’s a guess that B1 is honest. No tile forces that."),
    (stone("B2"), latest),
    (stone("A1"), "It follows that A1 is honest. {by_b1}"),
    (stone("C2"), "It follows that C2 is honest. {by_b1}"),
    (css("h1"), latest),
  ] {
    tab.hover(target)
    expect said_of_chalk(tab) == words
  }
}

test "a reason may be the tile itself, an open tile or a lie" {
  (code, marks, words) = each(
    (
      "hour-2",
      "B2L",
      "B2 lies. If it were honest, its words “My row holds only lies” would be false.",
    ),
    ("hour-2", "A2H A1H", "A1 is honest. If it lied, its words “A2 is honest” would be true."),
    (
      "hour-2",
      "A1L A2L",
      "A2 lies. A1 lies, and otherwise its words “A2 is honest” would be true.",
    ),
    (
      "hour-1",
      "B2H",
      "B2 is honest. Otherwise A2, which says “B2 and I both lie”, could be neither honest nor a lie.",
    ),
  )
  expect said_of_chalk(suppose_on(code, "", marks)) == "It follows that {words}"
}

test "a guess is named so before its crack, and every change is judged afresh" {
  tab = suppose_on("hour-2", "", "B2H")
  expect tab.name_of(stone("B2"))
    == "B2, honest, in chalk, a guess, cracked: My row holds only lies."
  tab.click(stone("B2"))
  mark_in_turn(tab, "A1H A2H")
  expect guesses(tab) == ["A1"]
  tab.right_click(stone("A1"))
  expect shown_marks(tab) == "L..HL." and guesses(tab) == ["A1", "A2"]
}

fn conclusions(tab: BrowserTab) -> List<Text> { tab.texts(css(".conclude")) }

// Each chalk mark's number and tile, in reading order, as in "2 A1 1 B1".
fn numbers(tab: BrowserTab) -> Text { tab.texts(css(".chalk-number, .chalked .label")).join(" ") }

fn is_supposing(tab: BrowserTab) -> Bool { tab.is_visible("Rub it out") }

test "the only guess before a crack is refuted, and its opposite made firm in one move" {
  tab = suppose_on("hour-2", "", "B1H A1H C2H A2H")
  expect tab.texts(css(".cracked .label")) == ["A2"] and conclusions(tab) == ["So B1 lies"]
  expect tab.is_visible("That refutes your guess that B1 is honest.")
  mark_in_turn(tab, "C1L")
  expect guesses(tab) == ["B1", "C1"] and conclusions(tab) == ["So B1 lies"]
  expect tab.is_visible("The earliest crack refutes your guess that B1 is honest.")

  tab.click("So B1 lies")
  expect shown_marks(tab) == ".L...." and numbers(tab) == "" and not is_supposing(tab)
  tab.click("Undo")
  expect shown_marks(tab) == "HHLH.H" and numbers(tab) == "2 A1 1 B1 5 C1 4 A2 3 C2"
  expect conclusions(tab) == ["So B1 lies"]
}

test "a conclusion under an earlier guess stays in chalk, through a reload and in another tab" {
  tab = suppose_on("hour-2", "", "A1H C2H A2H")
  other = open_tab("/?wall=hour-2")
  expect guesses(tab) == ["A1", "C2"]
  expect tab.is_visible("That refutes your guess that C2 is honest, given the chalk before it.")
  tab.click("So C2 lies")
  for _ in 0..2 {
    for it in [tab, other] {
      expect it.name_of(stone("A1")) == "A1, honest, in chalk, a guess: A2 is honest."
      expect it.name_of(stone("C2")) == "C2, lie, in chalk: The corners are all honest."
      expect shown_marks(it) == "H....L" and numbers(it) == "1 A1 2 C2"
      expect said_of_chalk(it) == "We concluded that C2 lies, since the opposite led to a crack."
    }

    tab.reload()
  }

  tab.press_in(stone("A1"), "backspace")
  expect guesses(tab) == ["C2"] and numbers(tab) == "1 C2"
  tab.click("Undo")
  expect guesses(tab) == ["A1"] and numbers(tab) == "1 A1 2 C2"
}

test "a conclusion outlasts later chalk, but not a change to itself or to earlier chalk" {
  (label, keys, left) =
    each(("B1", "t f backspace", "A1"), ("A1", "f t", "A1 C2"), ("C2", "t f", "A1 C2"))
  tab = suppose_on("hour-2", "", "A1H C2H A2H")
  tab.click("So C2 lies")
  for button in ["Undo", "Redo"] { tab.click(button) }
  for key in keys.split(' ') { tab.press_in(stone(label), key) }
  expect shown_marks(tab) == "H....L" and guesses(tab).join(" ") == left
}

test "a second conclusion refutes the guess that the first one rested on" {
  tab = suppose_on("hour-2", "", "A1L C1H B1L B2L")
  expect guesses(tab) == ["A1", "C1"] and tab.texts(css(".cracked .label")) == ["C1"]
  tab.click("So C1 lies")
  expect shown_marks(tab) == "L.L..." and numbers(tab) == "1 A1 2 C1"
  mark_in_turn(tab, "A2L C2L B2L")
  expect guesses(tab) == ["A1"]
  tab.click("So A1 is honest")
  expect shown_marks(tab) == "H....." and numbers(tab) == "" and not is_supposing(tab)
}

const blame = "It took no guess to crack the wall, so one of your firm marks must be wrong."

test "a crack with no guess before it is laid to the firm marks" {
  tab = suppose_on("hour-2", ".H", "A1H C2H A2H")
  expect guesses(tab).is_empty() and tab.texts(css(".cracked .label")) == ["A2"]
  expect tab.is_visible(blame) and conclusions(tab).is_empty() and tab.is_disabled("Hint")
  tab.press("h")
  expect shown_marks(tab) == "HH.H.H" and is_supposing(tab)
  tab.click("Rub it out")
  expect shown_marks(tab) == ".H...."
}

test "no guess is refuted by a crack that the firm marks had already made" {
  tab = suppose_on("hour-2", "....H", "A1H")
  expect guesses(tab) == ["A1"] and tab.is_visible(blame) and conclusions(tab).is_empty()
}

test "a tile that earlier chalk has cracked is no reason, and she takes the next if there is one" {
  tab = suppose_on("hour-2", "", "A1H C2H A2H")
  expect said_of_chalk(tab).starts_with("It follows that A2 is honest. A1 is honest,")
  mark_in_turn(tab, "B2H")
  expect said_of_chalk(tab) == "It’s a guess that B2 is honest. No tile forces that."
  expect guesses(tab) == ["A1", "B2", "C2"] and numbers(tab) == "1 A1 3 A2 4 B2 2 C2"
  expect conclusions(tab) == ["So C2 lies"]

  tab.click(stone("B2"))
  expect said_of_chalk(tab)
    == "It follows that B2 lies. If it were honest, its words “My row holds only lies” would be false."
  expect guesses(tab) == ["A1", "C2"] and conclusions(tab) == ["So C2 lies"]
}

test "a tile that the firm marks have cracked is no reason" {
  tab = suppose_on("hour-2", "....H", "A2H")
  expect guesses(tab) == ["A2"] and tab.is_visible(blame) and conclusions(tab).is_empty()
}

test "a conclusion that finishes the wall wins it" {
  tab = suppose_on("hour-2", "", "A1H B1L C1L A2H B2L C2H")
  tab.click("So C2 lies")
  expect is_won(tab) and numbers(tab) == ""
}

test "chalk that was saved before she followed it is judged too" {
  tab = open_tab("/?wall=hour-2")
  board =
    `{"marks":["honest",null,null,"honest",null,"honest"],"is_supposing":true,"chalked":[0,5,3]}`
  tab.store(:local, "journal", `{"boards":{"hour-2":` + board + `},"solved":[]}`)
  tab.reload()
  expect shown_marks(tab) == "H..H.H" and numbers(tab) == "1 A1 3 A2 2 C2"
  expect guesses(tab) == ["A1", "C2"] and conclusions(tab) == ["So C2 lies"]
}

test "a save that lists an open tile as chalk, or a tile twice, still opens" {
  tab = open_tab("/?wall=hour-2")
  board = `{"marks":[null,null,null,null,"honest",null],"is_supposing":true,"chalked":[0,4,4,1]}`
  tab.store(:local, "journal", `{"boards":{"hour-2":` + board + `}}`)
  tab.reload()
  expect shown_marks(tab) == "....H." and guesses(tab) == ["B2"]
  tab.click("So B2 lies")
  expect shown_marks(tab) == "....L." and not is_supposing(tab)
}

test "H takes the conclusion, which makes the chalk before it firm too" {
  tab = suppose_on("hour-2", "", "B2L C2H A1H A2H")
  expect guesses(tab) == ["C2"] and tab.is_disabled("Hint")
  tab.press("h")
  expect shown_marks(tab) == "....LL" and numbers(tab) == "" and not is_supposing(tab)
  expect tab.count(css(".beats")) == 0
}

test "each hint chalks one mark that follows, as one move, until a tile cracks" {
  tab = suppose_on("hour-2", "", "A1L")
  var seen = List<Text>()
  while tab.is_enabled("Hint") {
    seen.push(shown_marks(tab))
    tab.click("Hint")
    expect tab.count(css(".chalked")) == seen.size + 1 and guesses(tab) == ["A1"]
    expect said_of_chalk(tab).starts_with("It follows that ")
  }

  expect tab.count(css(".cracked")) > 0 and conclusions(tab) == ["So A1 is honest"]
  tab.press("h")
  expect shown_marks(tab) == "H....." and not is_supposing(tab)
  tab.press("ctrl+z")
  for marks in seen.reversed() {
    tab.click("Undo")
    expect shown_marks(tab) == marks
  }
}

test "H gives the reason for its mark while other chalk is pointed at, and the keys stay there" {
  tab = suppose_on("hour-2", "", "A1L")
  tab.press("h")
  expect said_of_chalk(tab).starts_with("It follows that B1 lies.")
  tab.press("t")
  expect shown_marks(tab) == "HL...." and tab.is_focused(stone("A1"))
  expect said_of_chalk(tab).starts_with("It’s a guess that A1 is honest.")
  tab.press("h")
  expect said_of_chalk(tab).starts_with("It follows that ")
  tab.hover(stone("B1"))
  expect said_of_chalk(tab).starts_with("It’s a guess that B1 lies.")
}

const dead_end = "Nothing more follows. You may guess again, or rub it out."

test "when nothing follows, she answers a right guess and a wrong one in the same way" {
  tab = suppose_on("hour-5", "HLH", "A2H")
  tab.click("Hint")
  answer = tab.texts(css(".speech"))
  expect shown_marks(tab) == "HLHH....." and said_of_chalk(tab) == dead_end

  tab.press_in(stone("A2"), "backspace")
  mark_in_turn(tab, "B2H")
  expect not tab.is_visible(dead_end)
  tab.click("Hint")
  expect shown_marks(tab) == "HLH.H...." and tab.texts(css(".speech")) == answer

  tab.click(stone("B2"))
  tab.click("Hint")
  expect shown_marks(tab) == "HLHHL...." and guesses(tab) == ["B2"]
}

test "that nothing follows isn't a move, and isn't said of another tab's chalk" {
  tab = suppose_on("hour-5", "HLH", "B2H")
  tab.press("h")
  expect said_of_chalk(tab) == dead_end
  tab.press("ctrl+z")
  expect shown_marks(tab) == "HLH......"
  for key in ["ctrl+shift+z", "h"] { tab.press(key) }
  open_tab("/?wall=hour-5").click(stone("B2"))
  expect said_of_chalk(tab).starts_with("It’s a guess that B2 lies.")
}

test "hints in chalk can win a wall" {
  tab = open_tab("/")
  for key in ["s", "h", "h", "h", "h"] { tab.press(key) }
  expect is_won(tab) and numbers(tab) == ""
}

test "clearing chalk that a save lists for an open tile ends the conclusions after it" {
  tab = open_tab("/?wall=hour-2")
  board =
    `{"marks":[null,"lie",null,null,null,null],"is_supposing":true,"chalked":[0,1],"concluded":[1]}`
  tab.store(:local, "journal", `{"boards":{"hour-2":` + board + `}}`)
  tab.press_in(stone("A1"), "backspace")
  tab.reload()
  expect numbers(tab) == "1 B1" and guesses(tab) == ["B1"]
}

fn erase(tab: BrowserTab, label: Str) {
  tab.hover(stone(label))
  tab.press("backspace")
}

test "Backspace takes back a firm mark, and the chalk is judged by those that are left" {
  tab = suppose_on("hour-2", "HL", "A2H")
  expect said_of_chalk(tab).starts_with("It follows that A2 is honest.")
  erase(tab, "A1")
  expect shown_marks(tab) == ".L.H.." and guesses(tab) == ["A2"] and numbers(tab) == "1 A2"
  mark_in_turn(tab, "A1H")
  expect numbers(tab) == "2 A1 1 A2" and guesses(tab) == ["A2"]
  expect said_of_chalk(tab).starts_with("It follows that A1 is honest.")
}

test "taking back the mark that cracked the wall turns Hint on" {
  tab = open_tab("/?wall=hour-2")
  for target in [stone("B2"), "Suppose"] { tab.click(target) }
  expect tab.texts(css(".cracked .label")) == ["B2"] and tab.is_disabled("Hint")
  erase(tab, "B2")
  expect shown_marks(tab) == "......" and is_supposing(tab)
  tab.click("Hint")
  expect shown_marks(tab) == "....L." and numbers(tab) == "1 B2"
}

// A2 is really honest, and C1 really lies. If "A2 lies" stayed concluded, the next crack would be
// laid to C1, which would be made firmly honest.
test "a conclusion doesn't outlast a firm mark that it may have rested on" {
  tab = suppose_on("hour-2", ".H", "C1L A2H C2H")
  tab.click("So A2 lies")
  expect guesses(tab) == ["C1"]
  erase(tab, "B1")
  expect shown_marks(tab) == "..LL.." and numbers(tab) == "1 C1 2 A2"
  expect guesses(tab) == ["C1", "A2"]
  tab.click("Undo")
  expect shown_marks(tab) == ".HLL.." and guesses(tab) == ["C1"]

  tab.click("Redo")
  tab.reload()
  while tab.is_enabled("Hint") { tab.click("Hint") }
  expect conclusions(tab) == ["So A2 is honest"]
}

fn take_backs(tab: BrowserTab) -> List<Text> { tab.texts(css(".take-back")) }

test "a click on a firm tile has her offer to take it back, which leaves the chalk" {
  tab = suppose_on("hour-2", ".H", "A1H C2H A2H")
  expect tab.is_visible(blame) and take_backs(tab).is_empty()
  tab.click(stone("B1"))
  expect tab.name_of(stone("B1")).starts_with("B1, honest:")
  tab.click("Take back B1")
  expect shown_marks(tab) == "H..H.H" and numbers(tab) == "1 A1 3 A2 2 C2"
  expect guesses(tab) == ["A1", "C2"] and tab.texts(css(".cracked .label")) == ["A2"]
  expect conclusions(tab) == ["So C2 lies"] and take_backs(tab).is_empty()
}

test "taking back is one move, which is saved, and which rubbing out doesn't undo" {
  tab = suppose_on("hour-2", ".H", "A1H C2H A2H")
  for target in [stone("B1"), "Take back B1", "Undo"] { tab.click(target) }
  expect tab.name_of(stone("B1")).starts_with("B1, honest:") and guesses(tab).is_empty()
  expect take_backs(tab).is_empty() and conclusions(tab).is_empty()
  tab.click("Redo")
  tab.reload()
  expect shown_marks(tab) == "H..H.H" and numbers(tab) == "1 A1 3 A2 2 C2"
  tab.click("Rub it out")
  expect shown_marks(tab) == "......"
}

test "she offers to take back only the firm tile that was last tried, and shows no notice" {
  tab = open_tab("/?wall=hour-2")
  enter_marks(tab, ".HL")
  tab.click("Suppose")
  for key in ["t", "f"] { tab.press_in(stone("B1"), key) }
  tab.right_click(stone("B1"))
  expect shown_marks(tab) == ".HL..." and take_backs(tab) == ["Take back B1"]
  expect not tab.screen().contains("Chalk only goes on open tiles")
  tab.click(stone("C1"))
  expect take_backs(tab) == ["Take back C1"]
  mark_in_turn(tab, "A1H")
  expect shown_marks(tab) == "HHL..." and numbers(tab) == "1 A1" and take_backs(tab).is_empty()
}

test "each way of marking a firm tile only brings “Take back”, however often it's tried" {
  (label, way) = (each("B1", "C1"), each("click", "right click", "enter", "space", "t", "f"))
  tab = suppose_on("hour-2", ".HL", "A1H")
  for _ in 0..3 {
    match way {
      "click" => tab.click(stone(label))
      "right click" => tab.right_click(stone(label))
      else => tab.press_in(stone(label), way)
    }

    expect shown_marks(tab) == "HHL..." and numbers(tab) == "1 A1"
    expect take_backs(tab) == ["Take back {label}"]
  }

  tab.click("Undo")
  expect shown_marks(tab) == ".HL..."
}

test "“Take back” outlasts what changes no mark" {
  tab = suppose_on("hour-5", "HLH", "B2H")
  for target in [stone("A1"), "Hint"] { tab.click(target) }
  expect said_of_chalk(tab) == dead_end
  erase(tab, "C3")
  tab.press("ctrl+shift+z")
  open_tab("/?wall=hour-2").click(stone("A1"))
  expect shown_marks(tab) == "HLH.H...." and take_backs(tab) == ["Take back A1"]
}

test "“Take back” goes with a change of marks, the supposition or a reload, and doesn't come back" {
  way = each("Hint", "Undo", "Keep it", "Rub it out", "Start over", "other tab", "reload")
  tab = suppose_on("hour-2", "H", "C1L")
  tab.click(stone("A1"))
  expect take_backs(tab) == ["Take back A1"]
  match way {
    "other tab" => open_tab("/?wall=hour-2").click(stone("A2"))
    "reload" => tab.reload()
    else => tab.click(way)
  }

  expect take_backs(tab).is_empty()
  tab.press(if way == "Undo" { "ctrl+shift+z" } else { "ctrl+z" })
  expect is_supposing(tab) and take_backs(tab).is_empty()
}

test "“Take back” is left behind with its wall, even for a smaller one that's in chalk too" {
  tab = suppose_on("hour-1", "H", "B1L")
  tab.click("Hour 12")
  for target in [stone("E5"), "Suppose", stone("E5")] { tab.click(target) }
  expect take_backs(tab) == ["Take back E5"]
  tab.click("Hour 1")
  expect is_supposing(tab) and take_backs(tab).is_empty()
  tab.back()
  expect tab.count(css(".stone")) == 25 and is_supposing(tab) and take_backs(tab).is_empty()
}

test "starting over ends a supposition, and Undo brings it back with its guesses" {
  tab = suppose_on("hour-2", "", "")
  expect tab.is_disabled("Keep it") and tab.is_disabled("Start over")
  mark_in_turn(tab, "A1H C2H")
  tab.click("Start over")
  expect shown_marks(tab) == "......" and not is_supposing(tab)
  tab.click("Undo")
  expect is_supposing(tab) and guesses(tab) == ["A1", "C2"] and numbers(tab) == "1 A1 2 C2"
}

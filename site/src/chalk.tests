// Supposing: chalk, guesses and conclusions.
import test_tabs { css, open_tab }
import ./player {
  blame, conclusions, enter_marks, guesses, is_supposing, is_won, mark_in_turn, numbers,
  said_of_chalk, shown_marks, stone, suppose_on,
}

with test_tabs

test "chalk is numbered in order, lasts through a reload, and rubs out to leave the firm marks" {
  tab = open_tab("/")
  enter_marks(tab, "..L.")
  tab.click("Suppose")
  for label in ["B2", "A1", "B2"] { tab.click(stone(label)) }
  tab.reload()
  expect shown_marks(tab) == "H.LL" and tab.texts(css(".chalk-number")) == ["2", "1"]
  expect tab.texts(css(".cracked .label")) == ["A1", "A2"] and tab.is_disabled("Hint")
  tab.click("Rub it out")
  expect shown_marks(tab) == "..L." and tab.is_enabled("Hint")
}

test "chalk that's kept becomes firm" {
  tab = open_tab("/")
  tab.click("Suppose")
  enter_marks(tab, "H...")
  for button in ["Keep it", "Suppose", "Rub it out"] { tab.click(button) }
  expect shown_marks(tab) == "H..." and tab.count(css(".chalked")) == 0
}

test "a wall that's finished in chalk is won" {
  tab = open_tab("/")
  tab.click("Suppose")
  enter_marks(tab, "HLLH")
  expect is_won(tab) and tab.count(css(".chalked")) == 0
}

test "she speaks of the chalk that's pointed at, or else of the latest" {
  tab = suppose_on("hour-2", "", "B1H A1H C2H A2H")
  latest = "It follows that A2 is honest. A1 is honest, and otherwise its words “A2 is honest” would be false."
  by_b1 = "B1 is honest, and otherwise its words “A1 and C2 are both honest” would be false."
  expect said_of_chalk(tab) == latest and guesses(tab) == ["B1"]
  for (target, words) in [
    (stone("B1"), "It’s a guess that B1 is honest. No tile forces that."),
    (stone("B2"), latest),
    (stone("A1"), "It follows that A1 is honest. {by_b1}"),
    (stone("C2"), "It follows that C2 is honest. {by_b1}"),
    (css("h1"), latest),
  ] {
    tab.hover(target)
    expect said_of_chalk(tab) == words
  }
}

test "a reason may be the tile itself, an open tile or a lie" {
  (code, marks, words) = each(
    (
      "hour-2",
      "B2L",
      "B2 lies. If it were honest, its words “My row holds only lies” would be false.",
    ),
    ("hour-2", "A2H A1H", "A1 is honest. If it lied, its words “A2 is honest” would be true."),
    (
      "hour-2",
      "A1L A2L",
      "A2 lies. A1 lies, and otherwise its words “A2 is honest” would be true.",
    ),
    (
      "hour-1",
      "B2H",
      "B2 is honest. Otherwise A2, which says “B2 and I both lie”, could be neither honest nor a lie.",
    ),
  )
  expect said_of_chalk(suppose_on(code, "", marks)) == "It follows that {words}"
}

test "a guess is named so before its crack, and every change is judged afresh" {
  tab = suppose_on("hour-2", "", "B2H")
  expect tab.name_of(stone("B2"))
    == "B2, honest, in chalk, a guess, cracked: My row holds only lies."
  tab.click(stone("B2"))
  mark_in_turn(tab, "A1H A2H")
  expect guesses(tab) == ["A1"]
  tab.right_click(stone("A1"))
  expect shown_marks(tab) == "L..HL." and guesses(tab) == ["A1", "A2"]
}

test "the only guess before a crack is refuted, and its opposite made firm in one move" {
  tab = suppose_on("hour-2", "", "B1H A1H C2H A2H")
  expect tab.texts(css(".cracked .label")) == ["A2"] and conclusions(tab) == ["So B1 lies"]
  expect tab.is_visible("That refutes your guess that B1 is honest.")
  mark_in_turn(tab, "C1L")
  expect guesses(tab) == ["B1", "C1"] and conclusions(tab) == ["So B1 lies"]
  expect tab.is_visible("The earliest crack refutes your guess that B1 is honest.")

  tab.click("So B1 lies")
  expect shown_marks(tab) == ".L...." and numbers(tab) == "" and not is_supposing(tab)
  tab.click("Undo")
  expect shown_marks(tab) == "HHLH.H" and numbers(tab) == "2 A1 1 B1 5 C1 4 A2 3 C2"
  expect conclusions(tab) == ["So B1 lies"]
}

test "a conclusion under an earlier guess stays in chalk, through a reload and in another tab" {
  tab = suppose_on("hour-2", "", "A1H C2H A2H")
  other = open_tab("/?wall=hour-2")
  expect guesses(tab) == ["A1", "C2"]
  expect tab.is_visible("That refutes your guess that C2 is honest, given the chalk before it.")
  tab.click("So C2 lies")
  for _ in 0..2 {
    for it in [tab, other] {
      expect it.name_of(stone("A1")) == "A1, honest, in chalk, a guess: A2 is honest."
      expect it.name_of(stone("C2")) == "C2, lie, in chalk: The corners are all honest."
      expect shown_marks(it) == "H....L" and numbers(it) == "1 A1 2 C2"
      expect said_of_chalk(it) == "We concluded that C2 lies, since the opposite led to a crack."
    }

    tab.reload()
  }

  tab.press_in(stone("A1"), "backspace")
  expect guesses(tab) == ["C2"] and numbers(tab) == "1 C2"
  tab.click("Undo")
  expect guesses(tab) == ["A1"] and numbers(tab) == "1 A1 2 C2"
}

test "a conclusion outlasts later chalk, but not a change to itself or to earlier chalk" {
  (label, keys, left) =
    each(("B1", "t f backspace", "A1"), ("A1", "f t", "A1 C2"), ("C2", "t f", "A1 C2"))
  tab = suppose_on("hour-2", "", "A1H C2H A2H")
  tab.click("So C2 lies")
  for button in ["Undo", "Redo"] { tab.click(button) }
  for key in keys.split(' ') { tab.press_in(stone(label), key) }
  expect shown_marks(tab) == "H....L" and guesses(tab).join(" ") == left
}

test "a second conclusion refutes the guess that the first one rested on" {
  tab = suppose_on("hour-2", "", "A1L C1H B1L B2L")
  expect guesses(tab) == ["A1", "C1"] and tab.texts(css(".cracked .label")) == ["C1"]
  tab.click("So C1 lies")
  expect shown_marks(tab) == "L.L..." and numbers(tab) == "1 A1 2 C1"
  mark_in_turn(tab, "A2L C2L B2L")
  expect guesses(tab) == ["A1"]
  tab.click("So A1 is honest")
  expect shown_marks(tab) == "H....." and numbers(tab) == "" and not is_supposing(tab)
}

test "a crack with no guess before it is laid to the firm marks" {
  tab = suppose_on("hour-2", ".H", "A1H C2H A2H")
  expect guesses(tab).is_empty() and tab.texts(css(".cracked .label")) == ["A2"]
  expect tab.is_visible(blame) and conclusions(tab).is_empty() and tab.is_disabled("Hint")
  tab.press("h")
  expect shown_marks(tab) == "HH.H.H" and is_supposing(tab)
  tab.click("Rub it out")
  expect shown_marks(tab) == ".H...."
}

test "no guess is refuted by a crack that the firm marks had already made" {
  tab = suppose_on("hour-2", "....H", "A1H")
  expect guesses(tab) == ["A1"] and tab.is_visible(blame) and conclusions(tab).is_empty()
}

test "a tile that earlier chalk has cracked is no reason, and she takes the next if there is one" {
  tab = suppose_on("hour-2", "", "A1H C2H A2H")
  expect said_of_chalk(tab).starts_with("It follows that A2 is honest. A1 is honest,")
  mark_in_turn(tab, "B2H")
  expect said_of_chalk(tab) == "It’s a guess that B2 is honest. No tile forces that."
  expect guesses(tab) == ["A1", "B2", "C2"] and numbers(tab) == "1 A1 3 A2 4 B2 2 C2"
  expect conclusions(tab) == ["So C2 lies"]

  tab.click(stone("B2"))
  expect said_of_chalk(tab)
    == "It follows that B2 lies. If it were honest, its words “My row holds only lies” would be false."
  expect guesses(tab) == ["A1", "C2"] and conclusions(tab) == ["So C2 lies"]
}

test "a tile that the firm marks have cracked is no reason" {
  tab = suppose_on("hour-2", "....H", "A2H")
  expect guesses(tab) == ["A2"] and tab.is_visible(blame) and conclusions(tab).is_empty()
}

test "a conclusion that finishes the wall wins it" {
  tab = suppose_on("hour-2", "", "A1H B1L C1L A2H B2L C2H")
  tab.click("So C2 lies")
  expect is_won(tab) and numbers(tab) == ""
}

test "chalk that was saved before she followed it is judged too" {
  tab = open_tab("/?wall=hour-2")
  board =
    `{"marks":["honest",null,null,"honest",null,"honest"],"is_supposing":true,"chalked":[0,5,3]}`
  tab.store(:local, "journal", `{"boards":{"hour-2":` + board + `},"solved":[]}`)
  tab.reload()
  expect shown_marks(tab) == "H..H.H" and numbers(tab) == "1 A1 3 A2 2 C2"
  expect guesses(tab) == ["A1", "C2"] and conclusions(tab) == ["So C2 lies"]
}

test "a save that lists an open tile as chalk, or a tile twice, still opens" {
  tab = open_tab("/?wall=hour-2")
  board = `{"marks":[null,null,null,null,"honest",null],"is_supposing":true,"chalked":[0,4,4,1]}`
  tab.store(:local, "journal", `{"boards":{"hour-2":` + board + `}}`)
  tab.reload()
  expect shown_marks(tab) == "....H." and guesses(tab) == ["B2"]
  tab.click("So B2 lies")
  expect shown_marks(tab) == "....L." and not is_supposing(tab)
}

test "clearing chalk that a save lists for an open tile ends the conclusions after it" {
  tab = open_tab("/?wall=hour-2")
  board =
    `{"marks":[null,"lie",null,null,null,null],"is_supposing":true,"chalked":[0,1],"concluded":[1]}`
  tab.store(:local, "journal", `{"boards":{"hour-2":` + board + `}}`)
  tab.press_in(stone("A1"), "backspace")
  tab.reload()
  expect numbers(tab) == "1 B1" and guesses(tab) == ["B1"]
}

test "starting over ends a supposition, and Undo brings it back with its guesses" {
  tab = suppose_on("hour-2", "", "")
  expect tab.is_disabled("Keep it") and tab.is_disabled("Start over")
  mark_in_turn(tab, "A1H C2H")
  tab.click("Start over")
  expect shown_marks(tab) == "......" and not is_supposing(tab)
  tab.click("Undo")
  expect is_supposing(tab) and guesses(tab) == ["A1", "C2"] and numbers(tab) == "1 A1 2 C2"
}

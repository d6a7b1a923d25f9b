import test_tabs { css, open_tab, role }
import ./player { enter_marks, is_won, shown_marks, stone }

with test_tabs

test "marks survive a reload" {
  tab = open_tab("/")
  enter_marks(tab, "H.L.")
  tab.reload()
  expect shown_marks(tab) == "H.L."
}

test "two tabs share a wall, and one's move closes the other's hint" {
  first = open_tab("/")
  second = open_tab("/")
  second.click("Hint")
  first.right_click(stone("A2"))
  expect second.count(css(".beats")) == 0
  second.click(stone("B2"))
  expect shown_marks(first) == "..LH" and shown_marks(second) == "..LH"
}

test "a wall can be won when nothing can be saved" {
  tab = open_tab("/")
  tab.set_storage_full(true)
  enter_marks(tab, "HLLH")
  expect is_won(tab)
}

test "a damaged save gives a clean wall" {
  tab = open_tab("/")
  tab.store(:local, "journal", each("nonsense", `{"boards":{"hour-1":{"marks":["lie"]}}}`))
  tab.reload()
  tab.click(stone("B2"))
  expect shown_marks(tab) == "...H"
}

test "Undo and Redo step through the moves, starting over among them" {
  tab = open_tab("/")
  expect tab.is_disabled("Undo") and tab.is_disabled("Start over")
  enter_marks(tab, "H..H")
  for (button, expected) in [
    ("Start over", "...."), ("Undo", "H..H"), ("Undo", "H..."), ("Redo", "H..H"),
  ] {
    tab.click(button)
    expect shown_marks(tab) == expected
  }
}

test "Undo never brings marks from another wall, or erases another tab's" {
  tab = open_tab("/?wall=hour-3")
  tab.click(stone("A1"))
  tab.click("Hour 4")
  expect tab.is_disabled("Undo")
  tab.click(stone("A1"))
  open_tab("/?wall=hour-4").click(stone("B1"))
  expect tab.is_disabled("Undo")
}

test "a move on another wall in another tab leaves this tab's Undo and hint alone" {
  tab = open_tab("/?wall=hour-3")
  enter_marks(tab, "HLHL")
  for button in ["Start over", "Hint"] { tab.click(button) }
  open_tab("/?wall=hour-1").click(stone("A1"))
  expect tab.is_enabled("Undo") and tab.count(css(".beats")) == 1
  tab.click("Undo")
  expect shown_marks(tab) == "HLHL....."
}

test "a save on another wall that this tab hasn't heard of yet is kept, and so is Undo" {
  tab = open_tab("/?wall=hour-1")
  tab.store(:local, "journal", earlier_visit, is_heard: false)
  tab.click(stone("A1"))
  expect tab.is_enabled("Undo")
  expect shown_marks(open_tab("/?wall=hour-2")) == "L....H"
}

test "a tab that missed a save on its own wall catches up, and doesn't erase it" {
  tab = open_tab("/?wall=hour-2")
  enter_marks(tab, ".HH")
  tab.click("Undo")
  tab.store(:local, "journal", earlier_visit, is_heard: false)
  tab.click(each(stone("A2"), "Suppose", "Undo", "Redo", "Start over"))
  expect shown_marks(tab) == "L....H" and tab.is_disabled("Undo") and tab.is_disabled("Redo")
  tab.click(stone("B1"))
  tab.reload()
  expect shown_marks(tab) == "LH...H"
}

test "a solved wall can be played again, and its hour stays lit" {
  tab = open_tab("/")
  enter_marks(tab, "HLLH")
  tab.click("Start over")
  expect shown_marks(tab) == "...." and not is_won(tab)
  expect tab.texts(css("nav .solved")) == ["1"]
}

test "Redo brings back a replay from the solved wall, whose win Undo can't take back" {
  tab = open_tab("/?wall=hour-2")
  enter_marks(tab, "H..H..")
  for label in ["B1", "C1", "B2", "C2"] { tab.right_click(stone(label)) }
  expect is_won(tab) and tab.is_disabled("Undo") and tab.is_disabled("Redo")
  tab.click("Start over")
  enter_marks(tab, "H..H..")
  tab.right_click(stone("B1"))
  for _ in 0..4 { tab.click(role(:button, "Undo")) }
  expect is_won(tab) and tab.is_disabled(role(:button, "Undo")) and tab.is_enabled("Redo")

  for marks in ["......", "H.....", "H..H..", "HL.H.."] {
    tab.click(role(:button, "Redo"))
    expect shown_marks(tab) == marks and tab.texts(css("nav .solved")) == ["2"]
  }

  expect tab.is_disabled(role(:button, "Redo"))
}

// This is written out, so that the test also notices if players' old saves stop being read.
const earlier_visit = `{"boards":{"hour-2":{"marks":["lie",null,null,null,null,"honest"],`
  + `"is_supposing":true,"chalked":[5]}},"solved":["hour-3"]}`

test "winning a wall and starting it over leave the other walls' saves alone" {
  tab = open_tab("/?wall=hour-1")
  tab.store(:local, "journal", earlier_visit)
  enter_marks(tab, "HLLH")
  tab.click("Start over")
  later = open_tab("/?wall=hour-2")
  expect shown_marks(later) == "L....H" and later.texts(css(".chalked .label")) == ["C2"]
  expect later.texts(css("nav .solved")) == ["1", "3"]
}

test "one damaged board costs no other wall its marks, and no hour its light" {
  tab = open_tab("/?wall=hour-2")
  damaged = earlier_visit.replace(`"hour-2"`, `"hour-4":{"marks":["lye"]},"hour-2"`)
  tab.store(:local, "journal", damaged)
  tab.reload()
  tab.click(stone("B1"))
  tab.reload()
  expect shown_marks(tab) == "LH...H" and tab.texts(css("nav .solved")) == ["3"]
}

test "the page says so if none of the save can be read" {
  warning = "Your saved marks couldn’t be read, so the walls start afresh."
  tab = open_tab("/")
  expect not tab.is_visible(warning)
  tab.store(:local, "journal", earlier_visit[..40])
  tab.reload()
  expect tab.is_visible(warning)
}

test "three tabs that take turns on different walls lose none of each other's marks" {
  tabs = ["hour-3", "hour-4", "tablet-3"].map(code => open_tab("/?wall={code}"))
  for turn in 0..6 { tabs[turn % 3].right_click(css("#tile-{turn}")) }
  for tab in tabs { tab.reload() }
  expect tabs.map(tab => shown_marks(tab)) == ["L..L.....", ".L..L....", "..L..L..."]
}

test "Undo goes back just 1,000 moves" {
  set_time_limit(120s)
  tab = open_tab("/?wall=hour-3")
  tab.click(stone("A1"))
  tab.hover(stone("B1"))
  for _ in 0..1001 { tab.press("t") }
  for _ in 0..999 { tab.press("ctrl+z") }
  expect shown_marks(tab) == "H........" and tab.is_enabled("Undo")
  tab.click("Undo")
  expect shown_marks(tab) == "HH......." and tab.is_disabled(role(:button, "Undo"))
}

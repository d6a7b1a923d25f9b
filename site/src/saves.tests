// What's saved, and what's left of a save that another tab, another version of the page or
// someone's hand has changed.
import random
import test_tabs { css, open_blank_tab, open_tab }
import ./player { enter_marks, is_won, shown_marks, stone }

with test_tabs

// This is written out, so that the test also notices if players' old saves stop being read.
const earlier_visit = `{"boards":{"hour-2":{"marks":["lie",null,null,null,null,"honest"],`
  + `"is_supposing":true,"chalked":[5]}},"solved":["hour-3"]}`

test "marks survive a reload" {
  tab = open_tab("/")
  enter_marks(tab, "H.L.")
  tab.reload()
  expect shown_marks(tab) == "H.L."
}

test "a wall can be won when nothing can be saved" {
  tab = open_tab("/")
  tab.set_storage_full(true)
  enter_marks(tab, "HLLH")
  expect is_won(tab)
}

test "a damaged save gives a clean wall" {
  tab = open_tab("/")
  tab.store(:local, "journal", each("nonsense", `{"boards":{"hour-1":{"marks":["lie"]}}}`))
  tab.reload()
  tab.click(stone("B2"))
  expect shown_marks(tab) == "...H"
}

test "a save on another wall that this tab hasn't heard of yet is kept, and so is Undo" {
  tab = open_tab("/?wall=hour-1")
  tab.store(:local, "journal", earlier_visit, is_heard: false)
  tab.click(stone("A1"))
  expect tab.is_enabled("Undo")
  expect shown_marks(open_tab("/?wall=hour-2")) == "L....H"
}

test "a tab that missed a save on its own wall catches up, and doesn't erase it" {
  tab = open_tab("/?wall=hour-2")
  enter_marks(tab, ".HH")
  tab.click("Undo")
  tab.store(:local, "journal", earlier_visit, is_heard: false)
  tab.click(each(stone("A2"), "Suppose", "Undo", "Redo", "Start over"))
  expect shown_marks(tab) == "L....H" and tab.is_disabled("Undo") and tab.is_disabled("Redo")
  tab.click(stone("B1"))
  tab.reload()
  expect shown_marks(tab) == "LH...H"
}

test "winning a wall and starting it over leave the other walls' saves alone" {
  tab = open_tab("/?wall=hour-1")
  tab.store(:local, "journal", earlier_visit)
  enter_marks(tab, "HLLH")
  tab.click("Start over")
  later = open_tab("/?wall=hour-2")
  expect shown_marks(later) == "L....H" and later.texts(css(".chalked .label")) == ["C2"]
  expect later.texts(css("nav .solved")) == ["1", "3"]
}

test "one damaged board costs no other wall its marks, and no hour its light" {
  tab = open_tab("/?wall=hour-2")
  damaged = earlier_visit.replace(`"hour-2"`, `"hour-4":{"marks":["lye"]},"hour-2"`)
  tab.store(:local, "journal", damaged)
  tab.reload()
  tab.click(stone("B1"))
  tab.reload()
  expect shown_marks(tab) == "LH...H" and tab.texts(css("nav .solved")) == ["3"]
}

test "the page says so if none of the save can be read" {
  warning = "Your saved marks couldn’t be read, so the walls start afresh."
  tab = open_tab("/")
  expect not tab.is_visible(warning)
  tab.store(:local, "journal", earlier_visit[..40])
  tab.reload()
  expect tab.is_visible(warning)
}

test "three tabs that take turns on different walls lose none of each other's marks" {
  tabs = ["hour-3", "hour-4", "tablet-3"].map(code => open_tab("/?wall={code}"))
  for turn in 0..6 { tabs[turn % 3].right_click(css("#tile-{turn}")) }
  for tab in tabs { tab.reload() }
  expect tabs.map(tab => shown_marks(tab)) == ["L..L.....", ".L..L....", "..L..L..."]
}

const sound_board = `{"marks":[null,"lie",null,null,"honest",null,null,null,null]}`

// Some of these aren't boards at all, and some break a board's rules or don't fit its wall.
const damaged_boards: List<Text> = [
  "null",
  "7",
  "[]",
  `{}`,
  sound_board.replace("lie", "unsure"),
  sound_board.replace("marks", "tiles"),
  sound_board.replace("[null,", "["),
  sound_board.replace("]", `],"chalked":[1]`),
  sound_board.replace("]", `],"is_supposing":true,"chalked":[9]`),
  sound_board.replace("]", `],"is_supposing":"yes"`),
  sound_board.replace("]", `],"is_supposing":true,"chalked":[1],"concluded":[1]`),
]

const hours = [3, 4, 5]

test "whichever parts of a save are damaged, the others are kept through the next move" {
  var rng = random.new(each(0..30))
  var boards = List<Text>(), solved = List<Text>(), marks = List<Text>(), lit = List<Text>()
  for hour in hours {
    is_board_sound = rng.below(2) == 0
    board = if is_board_sound {
      sound_board
    } else {
      damaged_boards[rng.below(damaged_boards.size)]
    }

    boards.push("\"hour-{hour}\":{board}")
    marks.push(if is_board_sound { ".L..H...." } else { "........." })

    is_light_sound = rng.below(4) > 0
    solved.push(if is_light_sound { "\"hour-{hour}\"" } else { "{hour}" })
    if is_light_sound { lit.push("{hour}") }
  }

  var all_boards = "\{{boards.join(",")}\}", all_solved = "[{solved.join(",")}]"
  match rng.below(8) {
    0 => {
      all_boards = "false"
      marks.fill(".........")
    }
    1 => {
      all_solved = "false"
      lit.clear()
    }
    else => {}
  }

  tab = open_blank_tab()
  tab.store(:local, "journal", "\{\"boards\":{all_boards},\"solved\":{all_solved}\}")
  tab.visit("/?wall=hour-1")
  tab.click(stone("A1"))
  tab.reload()
  for index, hour in hours {
    tab.click(css("nav a", text: "{hour}"))
    expect shown_marks(tab) == marks[index] and tab.texts(css("nav .solved")) == lit
  }
}

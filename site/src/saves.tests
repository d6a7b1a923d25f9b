// Saves that another version of the page, or someone's hand, has damaged in part.
import random
import test_tabs { css, open_blank_tab }
import ./player { shown_marks, stone }

with test_tabs

const sound_board = `{"marks":[null,"lie",null,null,"honest",null,null,null,null]}`

// Some of these aren't boards at all, and some break a board's rules or don't fit its wall.
const damaged_boards: List<Text> = [
  "null",
  "7",
  "[]",
  `{}`,
  sound_board.replace("lie", "unsure"),
  sound_board.replace("marks", "tiles"),
  sound_board.replace("[null,", "["),
  sound_board.replace("]", `],"chalked":[1]`),
  sound_board.replace("]", `],"is_supposing":true,"chalked":[9]`),
  sound_board.replace("]", `],"is_supposing":"yes"`),
  sound_board.replace("]", `],"is_supposing":true,"chalked":[1],"concluded":[1]`),
]

const hours = [3, 4, 5]

test "whichever parts of a save are damaged, the others are kept through the next move" {
  var rng = random.new(each(0..30))
  var boards = List<Text>(), solved = List<Text>(), marks = List<Text>(), lit = List<Text>()
  for hour in hours {
    is_board_sound = rng.below(2) == 0
    board = if is_board_sound {
      sound_board
    } else {
      damaged_boards[rng.below(damaged_boards.size)]
    }

    boards.push("\"hour-{hour}\":{board}")
    marks.push(if is_board_sound { ".L..H...." } else { "........." })

    is_light_sound = rng.below(4) > 0
    solved.push(if is_light_sound { "\"hour-{hour}\"" } else { "{hour}" })
    if is_light_sound { lit.push("{hour}") }
  }

  var all_boards = "\{{boards.join(",")}\}", all_solved = "[{solved.join(",")}]"
  match rng.below(8) {
    0 => {
      all_boards = "false"
      marks.fill(".........")
    }
    1 => {
      all_solved = "false"
      lit.clear()
    }
    else => {}
  }

  tab = open_blank_tab()
  tab.store(:local, "journal", "\{\"boards\":{all_boards},\"solved\":{all_solved}\}")
  tab.visit("/?wall=hour-1")
  tab.click(stone("A1"))
  tab.reload()
  for index, hour in hours {
    tab.click(css("nav a", text: "{hour}"))
    expect shown_marks(tab) == marks[index] and tab.texts(css("nav .solved")) == lit
  }
}

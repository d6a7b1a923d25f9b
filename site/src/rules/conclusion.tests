// Long suppositions on larger walls, with no page, against the plain model.
import random
import ./catalog { Choice }
import ./remarks { remark_on }
import ./samples { marks_of }
import ./slate { Slate, blank_slate }
import ./supposition { guessed_tiles, next_chalk }

fn compare(carving: Carving, board: Board, slate: Slate) {
  expect board.marks == marks_of(slate.letters()) and board.is_supposing == slate.is_supposing
  expect board.chalked == slate.chalk.map(it => it.tile)
  guesses = slate.guesses(carving)
  expect guessed_tiles(carving, board) == guesses.map(at => slate.chalk[at].tile)
  expect conclusion_for(carving, board)?.at == slate.refuted(carving)

  for at, chalk in slate.chalk {
    remark = remark_on(carving, board, at) else ""
    stated =
      "{carving.grid.label(chalk.tile)} {if chalk.letter == 'H' { "is honest" } else { "lies" }}"
    if slate.reason_at(carving, at) is some(reason) {
      sentence = carving.inscriptions[reason].sentence.text()
      expect remark.starts_with("It follows that {stated}.")
      expect remark.contains("“{sentence[..sentence.size - 1]}”")
    } else {
      expect remark.starts_with(
        "{if guesses.has(at) { "It’s a guess" } else { "We concluded" }} that {stated}"
      )
    }
  }
}

test "however the chalk is changed, she judges it as the model does, and firms up only right marks" {
  set_time_limit(120s)
  wall = each(Choice.hour(:fifth), Choice.hour(:ninth), Choice.hour(:twelfth)).wall()
  carving = wall.carving
  var rng = random.new(each(0..3))
  var board = Board(carving.size())
  var slate = blank_slate(carving.size())
  var conclusions_in_chalk = 0
  for _ in 0..150 {
    board.suppose()
    slate.is_supposing = true
    is_cracked = chalk_at_first_crack(carving, board) is not none
    if is_cracked and rng.below(4) > 0 {
      draw_conclusion(carving, edit board)
      slate = slate.concluded(carving)
      if board.is_supposing { conclusions_in_chalk += 1 }
    } else if not is_cracked and rng.below(2) == 0 {
      if next_chalk(carving, board) is some((tile, verdict)) { board.mark(tile, verdict) }
      slate = slate.hinted(carving)
    } else {
      (tile, letter) = (Size(rng.below(carving.size())), ["H", "L", "H", "L", "."][rng.below(5)])
      board.mark(tile, marks_of(letter)[0])
      slate = slate.with_mark(tile, letter[0])
    }

    compare(carving, board, slate)
    for tile, mark in board.marks {
      expect mark is none or board.chalked.has(tile) or mark == wall.solution[tile]
    }
  }

  expect conclusions_in_chalk > 0
}

test "once the wrong firm marks are taken back, no conclusion makes a wrong mark firm" {
  set_time_limit(120s)
  wall = each(Choice.hour(:fifth), Choice.hour(:ninth), Choice.hour(:twelfth)).wall()
  carving = wall.carving
  var rng = random.new(1), conclusions_ended = 0
  for _ in 0..12 {
    wrong = Size(rng.below(carving.size()))
    var board = Board(carving.size())
    var slate = blank_slate(carving.size())
    letter = if wall.solution[wrong] == :lie { "H" } else { "L" }
    board.mark(wrong, marks_of(letter)[0])
    slate = slate.with_mark(wrong, letter[0])

    var is_taken_back = false
    for _ in 0..30 {
      board.suppose()
      slate.is_supposing = true
      if board.concluded.size > 0 and not is_taken_back {
        board.take_back(wrong)
        slate = slate.taken_back(wrong)
        is_taken_back = true
        conclusions_ended += 1
      } else if conclusion_for(carving, board) is some(conclusion) {
        if conclusion.is_firm and not is_taken_back { break }
        draw_conclusion(carving, edit board)
        slate = slate.concluded(carving)
      } else {
        (tile, guess) = (Size(rng.below(carving.size())), ["H", "L"][rng.below(2)])
        if board.marks[tile] is not none { continue }
        board.mark(tile, marks_of(guess)[0])
        slate = slate.with_mark(tile, guess[0])
      }

      compare(carving, board, slate)
      for tile, mark in board.marks_by(0) {
        expect not is_taken_back or mark is none or mark == wall.solution[tile]
      }
    }
  }

  expect conclusions_ended > 0
}

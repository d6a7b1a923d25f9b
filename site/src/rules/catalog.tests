import ./pins { fingerprint, pinned_walls }
import ./samples { all_readings, reading_of, words_agree_with }
import ./wall { reason_out }

fn wall_called(code: Str) -> Wall { (Choice.from_code(code) else panic("no such wall")).wall() }

fn sentences(wall: Wall) -> List<Text> { wall.carving.inscriptions.map(it => it.sentence.text()) }

// A wall apart from its words: whom each tile counts, which counts make it true, and its verdict.
fn puzzle(wall: Wall) -> List<Text> {
  var lines = List<Text>()
  for tile, inscription in wall.carving.inscriptions {
    size = inscription.named.size
    truths = List.filled_by(size + 1, lies => "{inscription.statement.amount.holds(lies, size)}")
    lines += inscription.named.map(other => "{other}") + truths + ["{wall.solution[tile].name}"]
  }

  lines
}

test "the first hour's wall" {
  wall = wall_called("hour-1")
  expect sentences(wall)
    == ["Row 2 holds exactly one lie.", "B2 lies.", "B2 and I both lie.", "My neighbors all agree."]
  expect wall.solution == reading_of("HLLH")
}

test "every hour's solution agrees with its words, and the smaller walls have no other" {
  wall = Choice.hour(Hour.all[each(0..12)]).wall()
  expect words_agree_with(wall.carving, wall.solution)
  if wall.solution.size <= 12 { expect all_readings(wall.carving) == [wall.solution] }
}

test "a code goes on meaning the same wall, and that wall is still saved under it" {
  for (code, pinned) in pinned_walls {
    expect (code, fingerprint(sentences(wall_called(code)))) == (code, pinned)
    expect Choice.from_code(code)?.code() == code
  }
}

test "however its tiles are worded, a code opens the same puzzle, with the same solution" {
  expect fingerprint(pinned_walls.flat_map(((code, _)) => puzzle(wall_called(code)))) == 436_360
}

test "every hour is pinned, and keeps its shape" {
  for hour in Hour.all {
    expect pinned_walls.any(((code, _)) => code == Choice.hour(hour).code())
  }

  expect Hour.all.map(hour => "{hour.recipe.grid.columns}x{hour.recipe.grid.rows}").join(" ")
    == "2x2 3x2 3x3 3x3 3x3 4x3 4x3 4x4 4x4 5x4 5x5 5x5"
}

test "a code reads back as its choice" (choice: Choice) {
  expect Choice.from_code(choice.code()) == choice
}

test "a code that names no wall is refused" {
  for code in [
    "", "hour", "hour-0", "hour-13", "day-2027-02-30", "temple--1", "temple-4294967296", "tomb-1",
  ] {
    expect Choice.from_code(code) is none
  }
}

// So many walls also pin the mason's rarer paths, which one wall of each scale could miss.
test "the mason finishes a fresh wall of every scale, and always the same one" {
  set_time_limit(120s)
  (scale, pinned_words, pinned_puzzles) = each(
    (Scale.tablet, 202_154, 71_423),
    (Scale.shrine, 520_682, 705_552),
    (Scale.temple, 941_955, 917_082),
  )
  var carved = List<Text>(), puzzles = List<Text>()
  for seed in 0..30 {
    wall = Choice.fresh(scale, u32(seed)).wall()
    expect wall.carving.grid == scale.recipe.grid and words_agree_with(wall.carving, wall.solution)
    carved += sentences(wall)
    puzzles += puzzle(wall)
  }

  expect fingerprint(puzzles) == pinned_puzzles
  expect fingerprint(carved) == pinned_words
}

test "the hours have the words that the sphinx introduces there" {
  for (code, word) in [
    ("hour-2", "My row holds"), ("hour-2", "My row right of me"), ("hour-3", "neighbors"),
    ("hour-7", "odd"), ("hour-7", "even"),
  ] {
    expect sentences(wall_called(code)).any(sentence => sentence.contains(word))
  }
}

test "no hour's recipe asks for less than the last, though its hints may take fewer steps" {
  for at in 1..Hour.all.size {
    (last, next) = (Hour.all[at - 1].recipe, Hour.all[at].recipe)
    expect last.grid.size() <= next.grid.size() and Int(last.vocabulary) <= Int(next.vocabulary)
    expect last.max_steps <= next.max_steps and last.effort <= next.effort
  }

  expect steps_to_solve("hour-6") == 9 and steps_to_solve("hour-7") == 7
}

fn steps_to_solve(code: Str) -> Int {
  reason_out(wall_called(code).carving, 4).arguments.sum(argument => argument.steps.size)
}

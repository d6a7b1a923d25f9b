import ./samples { all_readings, reading_of, words_agree_with }

fn wall_called(code: Str) -> Wall { (Choice.from_code(code) else panic("no such wall")).wall() }

fn sentences(wall: Wall) -> List<Text> { wall.carving.inscriptions.map(it => it.sentence.text()) }

test "the first hour's wall" {
  wall = wall_called("hour-1")
  expect sentences(wall)
    == ["Row 2 holds exactly one lie.", "B2 lies.", "B2 and I both lie.", "My neighbors all agree."]
  expect wall.solution == reading_of("HLLH")
}

test "every hour's solution agrees with its words, and the smaller walls have no other" {
  wall = Choice.hour(Hour.all[each(0..12)]).wall()
  expect words_agree_with(wall.carving, wall.solution)
  if wall.solution.size <= 12 { expect all_readings(wall.carving) == [wall.solution] }
}

fn fingerprint(code: Str) -> Int {
  var sum = 0
  for byte in sentences(wall_called(code)).join(" ").bytes { sum = (sum * 31 + byte) % 1_000_003 }
  sum
}

// Saved marks and shared links have only a wall's code, so a change to the mason would spoil them.
test "a code goes on meaning the same wall" {
  expect ["hour-7", "hour-12", "day-2027-01-08", "tablet-1", "temple-1"].map(fingerprint)
    == [934_958, 845_345, 797_273, 120_754, 831_149]
}

test "a code reads back as its choice" (choice: Choice) {
  expect Choice.from_code(choice.code()) == choice
}

test "a code that names no wall is refused" {
  for code in [
    "", "hour", "hour-0", "hour-13", "day-2027-02-30", "temple--1", "temple-4294967296", "tomb-1",
  ] {
    expect Choice.from_code(code) is none
  }
}

test "the mason finishes a fresh wall of every scale" {
  set_time_limit(120s)
  scale = Scale.all[each(0..3)]
  for seed in 0..30 {
    wall = Choice.fresh(scale, u32(seed)).wall()
    expect wall.carving.grid == scale.recipe.grid and words_agree_with(wall.carving, wall.solution)
  }
}

test "the hours have the words that the sphinx introduces there" {
  for (code, word) in [
    ("hour-2", "My row"), ("hour-3", "neighbors"), ("hour-7", "odd"), ("hour-7", "even"),
  ] {
    expect sentences(wall_called(code)).any(sentence => sentence.contains(word))
  }
}

import ./samples { all_readings, words_agree_with }

const small = Recipe {
  grid: Grid { columns: 3, rows: 3 },
  vocabulary: :riddling,
  max_steps: 2,
  effort: 3,
}

test "trying every shading of a new wall finds its solution and nothing else" {
  for seed in 0..40 {
    wall = build_wall(small, seed)
    expect all_readings(wall.carving) == [wall.solution]
  }
}

test "a wall is as hard as its recipe asks, and needs no longer an argument" (seed: u32) {
  wall = build_wall(small, seed)
  arguments = reason_out(wall.carving, 4).arguments
  expect words_agree_with(wall.carving, wall.solution)
  expect arguments.size == 9 and arguments.all(argument => argument.steps.size <= 2)
  expect arguments.sum(argument => argument.steps.size) >= 3
  expect 3 <= wall.solution.count(verdict => verdict == :lie) <= 6
}

test "the seed decides the wall" {
  expect build_wall(small, 7) == build_wall(small, 7)
  expect build_wall(small, 7) != build_wall(small, 8)
}

import random
import time { Date }
import ./catalog { Choice, Hour, Scale }
import ./samples { marks_of }
import ./skeptic { check_beats, marks_stated }
import ./walkthrough { summing_up, walk_through }

test "wrong marks are pointed out before anything is argued, and a solved wall needs no hint" {
  wall = Choice.hour(:first).wall()
  expect hint_for(wall, marks_of("LL.L")) == :mistakes([0, 3])
  expect hint_for(wall, marks_of("HLLH")) is none
}

// Takes hint after hint, from a start that has more of the solution as the seed goes up to 40.
fn finish_by_hints(wall: Wall, seed: Int, max_steps: Int) {
  var rng = random.new(seed), marks = wall.carving.no_marks()
  for tile, verdict in wall.solution {
    if rng.below(40) < seed { marks[tile] = verdict }
  }

  while hint_for(wall, marks) is some(:argument(argument)) {
    expect marks[argument.tile] is none
    beats = walk_through(argument, wall.carving, marks)
    expect beats.size <= max_steps + 2
    check_beats(beats, wall.carving, marks)
    concluded = marks_stated(summing_up(argument, wall.carving), wall.carving)
    expect concluded[argument.tile] == wall.solution[argument.tile]
    marks[argument.tile] = argument.supposed.opposite()
  }

  expect marks == wall.solution.map(verdict => some(verdict))
}

test "whichever tiles the player gets right first, short hints finish the wall" {
  hour = Hour.all[each(0..12)]
  wall = Choice.hour(hour).wall()
  for seed in 0..20 { finish_by_hints(wall, seed, hour.recipe.max_steps) }
}

test "short hints finish a fresh wall of every scale" {
  set_time_limit(120s)
  scale = Scale.all[each(0..3)]
  for number in 0..15 {
    wall = Choice.fresh(scale, u32(number * 7_001)).wall()
    for seed in 0..20 by 4 { finish_by_hints(wall, seed, scale.recipe.max_steps) }
  }
}

test "short hints finish a daily wall from every month of two years" {
  set_time_limit(120s)
  for month in 1..=12 {
    for year in [2027, 2028] {
      wall = Choice.day(Date.of(year, month, 2 * month) else panic("no such date")).wall()
      for seed in 0..20 by 4 { finish_by_hints(wall, seed, 3) }
    }
  }
}

import random
import ./catalog { Choice, Hour }
import ./samples { marks_of }
import ./walkthrough { walk_through }

test "wrong marks are pointed out before anything is argued, and a solved wall needs no hint" {
  wall = Choice.hour(:first).wall()
  expect hint_for(wall, marks_of("LL.L")) == :mistakes([0, 3])
  expect hint_for(wall, marks_of("HLLH")) is none
}

test "whichever tiles the player gets right first, short hints finish the wall" {
  hour = Hour.all[each(0..12)]
  wall = Choice.hour(hour).wall()
  for seed in 0..20 {
    var rng = random.new(seed), marks = wall.carving.no_marks()
    for tile, verdict in wall.solution {
      if rng.below(40) < seed { marks[tile] = verdict }
    }

    while hint_for(wall, marks) is some(:argument(argument)) {
      expect marks[argument.tile] is none
      expect walk_through(argument, wall.carving, marks).size <= hour.recipe.max_steps + 2
      marks[argument.tile] = argument.supposed.opposite()
    }

    expect marks == wall.solution.map(verdict => some(verdict))
  }
}

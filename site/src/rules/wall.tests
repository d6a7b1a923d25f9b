import random
import ./carving { carve }
import ./grid { Grid }
import ./samples { all_readings, ambiguous_sample, fair_sample, paradox_sample, reading_of }
import ./statement { Statement }
import ./vocabulary { Manner, draw_statement }

test "a wall with one reading is kept, and a paradox or a second reading is discarded" {
  expect Wall.of(fair_sample())?.solution == reading_of("LHLH")
  expect Wall.of(paradox_sample()) is none
  expect Wall.of(ambiguous_sample()) is none
}

fn careless_carving(seed: Int) -> Carving {
  grid = Grid { columns: 3, rows: 2 }
  var rng = random.new(seed), statements = List<Statement>()
  for speaker in 0..grid.size() {
    manner = Manner.all[rng.below(2)]
    statements.push(draw_statement(edit rng, grid, speaker, manner, :riddling))
  }

  carve(grid, statements) else panic("a drawn statement has no words")
}

test "a random carving is kept only if trying every shading against its words finds one reading" {
  var kept = 0, paradoxes = 0, ambiguous = 0
  for seed in 0..600 {
    carving = careless_carving(seed)
    readings = all_readings(carving)
    if readings.is_empty() { paradoxes += 1 }
    if readings.size > 1 { ambiguous += 1 }
    if Wall.of(carving) is some(wall) {
      expect readings == [wall.solution]
      kept += 1
    }
  }

  expect kept > 100 and paradoxes > 100 and ambiguous > 100
}

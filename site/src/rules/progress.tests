import ./catalog { Choice }
import ./samples { all_markings, marks_of, words_allow }

test "a wrong mark cracks the tiles that it contradicts, which may be others, or none yet" {
  wall = Choice.hour(:first).wall()
  expect cracked_tiles(wall, marks_of("..H.")) == [2]
  expect cracked_tiles(wall, marks_of("..LL")) == [2]
  expect cracked_tiles(wall, marks_of("L...")).is_empty()
}

test "however a small wall is marked, just the tiles whose words can't be met are cracked" {
  wall = each(Choice.hour(:first), Choice.hour(:second), Choice.fresh(:tablet, 1)).wall()
  for marks in all_markings(wall.carving.size()) {
    var contradicted = List<Tile>()
    for tile, mark in marks {
      if mark is not none and not words_allow(wall.carving, marks, tile) { contradicted.push(tile) }
    }

    expect cracked_tiles(wall, marks) == contradicted
  }
}

import ./catalog { Choice, Hour }
import ./samples { all_markings, marks_of, reason_by_words }

test "a tile that's still open can be a reason" {
  // A2 says "B2 and I both lie", which is a paradox if B2 lies.
  expect reason_for(Choice.hour(:first).wall().carving, marks_of("...."), 3, :honest) == 2
}

test "however a small wall is marked, a mark has just the reason that the tiles' words give it" {
  carving = Choice.hour(each(Hour.first, :second)).wall().carving
  for marks in all_markings(carving.size()) {
    for tile, mark in marks {
      if mark is not none { continue }
      for verdict in Verdict.all {
        expect reason_for(carving, marks, tile, verdict)
          == reason_by_words(carving, marks, tile, verdict)
      }
    }
  }
}

import ./samples { fair_sample, marks_of }

fn finding(marks: Str, speaker: Tile) -> Finding {
  consult(fair_sample(), marks_of(marks), speaker)
}

// In these tests, tile 3 says "Column A holds only lies", and tile 2 says "B1 and B2 disagree".
test "an open tile is judged as soon as its statement is settled" {
  expect finding("L...", 3) == :nothing
  expect finding("H...", 3) == :speaker_is(:lie)
  expect finding("L.L.", 3) == :speaker_is(:honest)
}

test "a marked tile decides the open tiles, if it leaves them no choice" {
  expect finding("...H", 3) == :rest_are(:lie)
  expect finding("...L", 3) == :nothing
  expect finding("L..L", 3) == :rest_are(:honest)
  expect finding(".HH.", 2) == :rest_are(:lie)
  expect finding(".HL.", 2) == :rest_are(:honest)
}

test "a mark is contradicted once nothing could save it, and not before" {
  expect finding("H..H", 3) == :contradiction
  expect finding("L.LL", 3) == :contradiction
  expect finding("L.LH", 3) == :nothing
  expect finding("..H.", 2) == :nothing
}

import ./samples { all_readings, ambiguous_sample, fair_sample, paradox_sample, reading_of }

test "a reading agrees only if every tile is shaded just when it's false" {
  expect fair_sample().agrees_with(reading_of("LHLH"))
  for wrong in ["HHLH", "LLLH", "LHHH", "LHLL", "HLHL", "LHL", ""] {
    expect not fair_sample().agrees_with(reading_of(wrong))
  }
}

test "a carving can have one reading, none or several" {
  expect all_readings(fair_sample()) == [reading_of("LHLH")]
  expect all_readings(paradox_sample()).is_empty()
  expect all_readings(ambiguous_sample()) == [reading_of("LHHH"), reading_of("LHLL")]
}

test "every tile needs a statement that can be put into words" {
  grid = Grid { columns: 2, rows: 2 }
  sayable = Statement { subject: :my_row, amount: :odd }
  off_the_wall = Statement { subject: :tile(4), amount: :no_lies }
  expect carve(grid, [sayable, sayable, sayable, sayable]) is not none
  expect carve(grid, [sayable, sayable, sayable]) is none
  expect carve(grid, [sayable, sayable, sayable, off_the_wall]) is none
}

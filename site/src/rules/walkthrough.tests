import ./samples { fair_sample, marks_of }

test "a walkthrough gives the reason for each step, and ends in the contradiction" {
  argument = Argument { tile: 2, supposed: :honest, steps: [1, 2], breaks_at: 3 }
  beats = walk_through(argument, fair_sample(), marks_of("L..."))
  expect beats.map(beat => beat.text) == [
    "Suppose that A2 is honest.",
    "Since A2 is honest, “A2 lies” is false. So B1 lies.",
    "A2 is honest, so “B1 and B2 disagree” must be true. Since B1 lies, that means B2 is honest.",
    "B2 is honest, so “Column A holds only lies” must be true. But A2 is honest while A1 lies, which makes it false.",
  ]
  expect beats.flat_map(beat => beat.chalked) == [(2, :honest), (1, :lie), (3, :honest)]
  expect beats.map(beat => beat.speaker) == [1, 1, 2, 3]
  expect summing_up(argument, fair_sample()) == "That’s a contradiction, so A2 lies."
}

test "one step can settle several tiles" {
  var marks = marks_of("...H")
  beat = consequence(fair_sample(), edit marks, 3)
  expect beat.text
    == "B2 is honest, so “Column A holds only lies” must be true. That means A1 and A2 lie."
  expect beat.gist == "Then A1 and A2 lie." and marks == marks_of("L.LH")
}

import ./samples { ambiguous_sample, fair_sample, marks_of, paradox_sample }

test "a tile that calls itself a liar can't be honest" {
  expect shortest_argument(fair_sample(), marks_of("...."), 3)
    == Argument { tile: 0, supposed: :honest, steps: [], breaks_at: 0 }
}

test "an argument takes steps only if it has to, and no more than it's allowed" {
  expect shortest_argument(paradox_sample(), marks_of("...."), 3)
    == Argument { tile: 0, supposed: :honest, steps: [0], breaks_at: 1 }
  expect shortest_argument(paradox_sample(), marks_of("...."), 0) is none
}

test "nothing is argued about a tile that could go either way, or one that's marked" {
  expect shortest_argument(ambiguous_sample(), marks_of("LH.."), 3) is none
  expect shortest_argument(fair_sample(), marks_of("LHLH"), 3) is none
}

test "an argument that skips a step, or supposes the truth, isn't valid" {
  hasty = Argument { tile: 0, supposed: :honest, steps: [], breaks_at: 1 }
  expect not hasty.is_valid(paradox_sample(), marks_of("...."))
  wrong = Argument { tile: 0, supposed: :lie, steps: [0, 1, 2], breaks_at: each(0, 1, 2, 3) }
  expect not wrong.is_valid(fair_sample(), marks_of("...."))
}

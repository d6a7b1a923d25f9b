// Why a hint is always there to find. A wall is kept only if it can be reasoned out in one order,
// but the player may take another. These proofs show that more marks never spoil an argument.
import ./argument { Argument, followed, holds_up, is_dead_end }
import ./carving { Carving }
import ./grid { Tile }
import ./inference { consult, findings_last }
import ./verdict { Verdict, extends }

// Whether any choice of at most this many steps leads from the marks to a contradiction.
pub spec fn can_refute(carving: Carving, marks: [Verdict?], steps: Size) -> Bool {
  require marks.size == carving.size()

  any speaker in 0..marks.size {
    match consult(carving, marks, speaker) {
      :nothing => false
      :contradiction => true
      else => steps > 0 and can_refute(carving, followed(carving, marks, speaker), steps - 1)
    }
  }
}

pub spec fn can_settle(carving: Carving, marks: [Verdict?], tile: Tile, steps: Size) -> Bool {
  require tile < marks.size and marks.size == carving.size()

  marks[tile] is none and any supposed in Verdict.all {
    can_refute(carving, marks.with_item_at(tile, supposed), steps)
  }
}

// Whether some open tile can be settled in at most this many steps.
pub spec fn has_argument(carving: Carving, marks: [Verdict?], steps: Size) -> Bool {
  marks.size == carving.size()
    and any tile in 0..marks.size { can_settle(carving, marks, tile, steps) }
}

// An argument can still be made with more marks, for as long as its tile is open.
pub proof fn arguments_last(
  argument: Argument,
  carving: Carving,
  fewer: [Verdict?],
  more: [Verdict?],
  limit: Size,
) {
  require holds_up(argument, carving, fewer) and argument.steps.size <= limit
  claim if extends(more, fewer) and more[argument.tile] is none {
    has_argument(carving, more, limit)
  }

  if not extends(more, fewer) { return }
  Argument { tile, supposed, steps, breaks_at } = argument
  start = fewer.with_item_at(tile, supposed)
  dead_ends_refute(carving, start, steps + [breaks_at])
  refutations_last(carving, start, more.with_item_at(tile, supposed), steps.size, limit)
}

proof fn dead_ends_refute(carving: Carving, marks: [Verdict?], path: [Tile]) {
  require marks.size == carving.size() and is_dead_end(carving, marks, path)
  require path.size - 1 <= Size.max_items()
  claim can_refute(carving, marks, path.size - 1)

  if path.size > 1 {
    dead_ends_refute(carving, followed(carving, marks, path[0]), path[1..])
  }
}

// With more marks, each step is made as before, or was made already, or is a contradiction itself.
proof fn refutations_last(
  carving: Carving,
  fewer: [Verdict?],
  more: [Verdict?],
  steps: Size,
  limit: Size,
) {
  require fewer.size == carving.size() and more.size == carving.size() and steps <= limit
  claim if extends(more, fewer) and can_refute(carving, fewer, steps) {
    can_refute(carving, more, limit)
  }

  decreases steps

  if not extends(more, fewer) { return }
  prove every speaker in 0..fewer.size {
    if consult(carving, fewer, speaker) == :contradiction { can_refute(carving, more, limit) }
  } by {
    findings_last(carving, fewer, more, speaker)
  }

  if steps == 0 { return }
  prove every speaker in 0..fewer.size {
    if can_refute(carving, followed(carving, fewer, speaker), steps - 1) {
      can_refute(carving, more, limit)
    }
  } by {
    steps_last(carving, fewer, more, speaker)
    refutations_last(
      carving,
      followed(carving, fewer, speaker),
      followed(carving, more, speaker),
      steps - 1,
      if consult(carving, more, speaker) == :nothing { limit } else { limit - 1 },
    )
  }
}

proof fn steps_last(carving: Carving, fewer: [Verdict?], more: [Verdict?], speaker: Tile) {
  require speaker < fewer.size and fewer.size == carving.size() and extends(more, fewer)
  claim consult(carving, more, speaker) == :contradiction
    or extends(followed(carving, more, speaker), followed(carving, fewer, speaker))

  findings_last(carving, fewer, more, speaker)
}

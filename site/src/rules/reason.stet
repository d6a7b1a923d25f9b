// Whether one mark follows from some others, and which tile's words make it so.
import ./carving { Carving }
import ./grid { Tile }
import ./inference { is_contradicted, is_cracked }
import ./verdict { Verdict, completes, with_mark }

// The tile has no way to fit its words, however the open tiles are marked. It may be open itself.
spec fn cannot_fit(carving: Carving, marks: [Verdict?], tile: Tile) -> Bool {
  require tile < marks.size and marks.size == carving.size()

  every reading: List<Verdict> {
    if completes(reading, marks) { not carving.is_shaded_rightly(tile, reading) }
  }
}

// The speaker is the tile or names it, hasn't cracked, and couldn't fit if the tile had the
// opposite verdict.
pub spec fn is_reason(
  carving: Carving,
  marks: [Verdict?],
  tile: Tile,
  verdict: Verdict,
  speaker: Tile,
) -> Bool {
  marks.size == carving.size()
    and tile < marks.size
    and speaker < marks.size
    and (speaker == tile or carving.inscriptions[speaker].named.has(tile))
    and not is_contradicted(carving, marks, speaker)
    and cannot_fit(carving, marks.with_item_at(tile, verdict.opposite()), speaker)
}

pub spec fn follows(carving: Carving, marks: [Verdict?], tile: Tile, verdict: Verdict) -> Bool {
  any speaker in 0..marks.size { is_reason(carving, marks, tile, verdict, speaker) }
}

// Returns none if the verdict doesn't follow.
pub fn reason_for(carving: Carving, marks: [Verdict?], tile: Tile, verdict: Verdict) -> Tile? {
  require tile < marks.size and marks.size == carving.size()
  claim (result is not none) == follows(carving, marks, tile, verdict)
  claim if result is some(reason) {
    is_reason(carving, marks, tile, verdict, reason)
      and every earlier in 0..reason { not is_reason(carving, marks, tile, verdict, earlier) }
  }

  // What follows from right marks is right.
  claim every reading: List<Verdict> {
    if result is not none and carving.agrees_with(reading) and completes(reading, marks) {
      reading[tile] == verdict
    }
  }

  // She says that the reason's mark couldn't stand otherwise. That would mislead if it couldn't
  // stand with this verdict either.
  claim if result is some(reason) and marks[tile] is none and marks[reason] is not none {
    not is_contradicted(carving, marks.with_item_at(tile, verdict), reason)
  }

  doubted = with_mark(marks, tile, verdict.opposite())
  for speaker, inscription in carving.inscriptions {
    is_concerned = speaker == tile or inscription.named.has(tile)
    if not is_concerned or is_cracked(carving, marks, speaker) { continue }
    if has_no_fit(carving, doubted, speaker) { return speaker }
  }

  none
}

fn has_no_fit(carving: Carving, marks: [Verdict?], tile: Tile) -> Bool {
  require tile < marks.size and marks.size == carving.size()
  claim result == cannot_fit(carving, marks, tile)

  if marks[tile] is not none { return is_cracked(carving, marks, tile) }
  is_cracked(carving, with_mark(marks, tile, :honest), tile)
    and is_cracked(carving, with_mark(marks, tile, :lie), tile)
}

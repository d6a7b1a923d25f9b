// Why counting the lies that a tile names is enough to judge it.
part of inference

// The lies are at their fewest only if every open tile is honest, and at their most only if all
// lie.
spec fn is_within(
  tiles: [Tile],
  marks: [Verdict?],
  reading: [Verdict],
  fewest: Int,
  most: Int,
) -> Bool {
  require reading.size == marks.size and every tile in tiles { tile < marks.size }

  lies = tiles.count(tile => reading[tile] == :lie)
  fewest <= lies <= most and every tile in tiles {
    if marks[tile] is none {
      if reading[tile] == :lie { lies > fewest } else { lies < most }
    }
  }
}

proof fn tally_bounds_the_lies(
  tiles: [Tile],
  marks: [Verdict?],
  reading: [Verdict],
  fewest: Int,
  most: Int,
) {
  require completes(reading, marks) and every tile in tiles { tile < marks.size }
  require fewest == tiles.count(tile => marks[tile] == :lie)
  require most == fewest + tiles.count(tile => marks[tile] is none)
  claim is_within(tiles, marks, reading, fewest, most)

  if tiles.last() is some(last) {
    lie = if marks[last] == :lie { 1 } else { 0 }
    open = if marks[last] is none { 1 } else { 0 }
    tally_bounds_the_lies(tiles[..tiles.size - 1], marks, reading, fewest - lie, most - lie - open)
  }
}

// Trying each number of lies is as good as trying each reading.
proof fn counting_finds_contradictions(carving: Carving, marks: [Verdict?], speaker: Tile) {
  require speaker < marks.size and marks.size == carving.size()

  spec said = carving.inscriptions[speaker]
  spec fewest = fewest_lies(said.named, marks)
  spec most = most_lies(said.named, marks)
  claim if marks[speaker] is some(mark) {
    is_contradicted(carving, marks, speaker) == not can_be(said, mark, fewest, most)
  }

  mark = marks[speaker] else return
  prove every reading: List<Verdict> {
    if completes(reading, marks) and carving.is_shaded_rightly(speaker, reading) {
      can_be(said, mark, fewest, most)
    }
  } by {
    tally_bounds_the_lies(said.named, marks, reading, fewest, most)
  }

  prove every lies in fewest..=most {
    if said.statement.amount.holds(lies, said.named.size) == (mark == :honest) {
      not is_contradicted(carving, marks, speaker)
    }
  } by {
    prove carving.is_shaded_rightly(speaker, reading_with(lies, said.named, marks))
  }
}

// A way to finish the marks that puts just this many lies among the tiles.
spec fn reading_with(lies: Int, tiles: [Tile], marks: [Verdict?]) -> [Verdict] {
  require marks.size <= Size.max_items() and every tile in tiles { tile < marks.size }
  require every i in 1..tiles.size { tiles[i - 1] < tiles[i] }
  require fewest_lies(tiles, marks) <= lies <= most_lies(tiles, marks)
  claim result.size == marks.size and completes(result, marks)
  claim tiles.count(tile => result[tile] == :lie) == lies

  last = tiles.last() else return marks.map(mark => mark else Verdict.honest)
  rest = tiles[..tiles.size - 1]
  verdict = marks[last]
    else if lies > fewest_lies(tiles, marks) { Verdict.lie } else { Verdict.honest }
  reading_with(if verdict == :lie { lies - 1 } else { lies }, rest, marks)
    .with_item_at(last, verdict)
}

// With more marks, a finding is made again, or has come true, or has turned into a contradiction.
pub proof fn findings_last(carving: Carving, fewer: [Verdict?], more: [Verdict?], speaker: Tile) {
  require speaker < fewer.size and fewer.size == carving.size() and extends(more, fewer)

  spec named = carving.inscriptions[speaker].named
  spec earlier = consult(carving, fewer, speaker)
  spec later = consult(carving, more, speaker)
  claim later == earlier or later == :contradiction or match earlier {
    :nothing => true
    :speaker_is(verdict) => more[speaker] == verdict
    :rest_are(_) => every tile in named { more[tile] is not none }
    :contradiction => false
  }

  claim if earlier is :rest_are(verdict) and later != :contradiction {
    every tile in named {
      fewer[tile] is not none or more[tile] is none or more[tile] == verdict
    }
  }

  more_marks_narrow_the_count(named, fewer, more)
  findings_survive_narrowing(
    carving.inscriptions[speaker],
    fewer[speaker],
    more[speaker],
    fewest_lies(named, fewer),
    fewest_lies(named, more),
    most_lies(named, more),
    most_lies(named, fewer),
  )
}

// The same in numbers, where `fewest..=most` narrows to `low..=high`.
proof fn findings_survive_narrowing(
  said: Inscription,
  old_mark: Verdict?,
  new_mark: Verdict?,
  fewest: Int,
  low: Int,
  high: Int,
  most: Int,
) {
  require 0 <= fewest <= low <= high <= most < Int.max_value()
  require old_mark is none or old_mark == new_mark

  spec earlier = weigh(said, old_mark, fewest, most)
  spec later = weigh(said, new_mark, low, high)
  claim later == :contradiction or match earlier {
    :nothing => true
    :speaker_is(verdict) => later == earlier or new_mark == verdict
    :rest_are(:honest) => low == fewest and (later == earlier or low == high)
    :rest_are(:lie) => high == most and (later == earlier or low == high)
    :contradiction => false
  }
}

proof fn more_marks_narrow_the_count(tiles: [Tile], fewer: [Verdict?], more: [Verdict?]) {
  require extends(more, fewer) and every tile in tiles { tile < fewer.size }
  claim fewest_lies(tiles, fewer) <= fewest_lies(tiles, more)
  claim most_lies(tiles, more) <= most_lies(tiles, fewer)
  claim every tile in tiles {
    if fewer[tile] is none and more[tile] == :lie {
      fewest_lies(tiles, fewer) < fewest_lies(tiles, more)
    }
  }

  claim every tile in tiles {
    if fewer[tile] is none and more[tile] == :honest {
      most_lies(tiles, more) < most_lies(tiles, fewer)
    }
  }

  if tiles.size > 0 {
    more_marks_narrow_the_count(tiles[..tiles.size - 1], fewer, more)
  }
}

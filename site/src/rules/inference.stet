// One step of reasoning: what follows from a single tile's statement, given the marks so far.
import ./carving { Carving, Inscription }
import ./grid { Tile }
import ./verdict { Verdict, completes, extends, tally }

pub type Finding =
  | nothing
  // The speaker is open, but its statement is already sure to be true, or sure to be false.
  | speaker_is(Verdict)
  // The speaker's mark can stand only if every open tile that it names gets this verdict.
  | rest_are(Verdict)
  // The speaker's mark can't stand, however the open tiles turn out.
  | contradiction

// What a finding promises of any reading that agrees with the speaker and completes the marks.
spec fn is_borne_out(
  finding: Finding,
  speaker: Tile,
  named: [Tile],
  marks: [Verdict?],
  reading: [Verdict],
) -> Bool {
  match finding {
    :nothing => true
    :speaker_is(verdict) => reading.get(speaker) == verdict
    :rest_are(verdict) => every tile in named {
      if tile < marks.size and marks[tile] is none { reading.get(tile) == verdict }
    }
    :contradiction => false
  }
}

// The speaker is marked, and that mark breaks the rule of the game however the open tiles turn out.
pub spec fn is_contradicted(carving: Carving, marks: [Verdict?], speaker: Tile) -> Bool {
  speaker < marks.size
    and marks.size == carving.size()
    and marks[speaker] is not none
    and every reading: List<Verdict> {
      if completes(reading, marks) { not carving.is_shaded_rightly(speaker, reading) }
    }
}

pub fn consult(carving: Carving, marks: [Verdict?], speaker: Tile) -> Finding {
  require speaker < marks.size and marks.size == carving.size()
  claim never panics

  // A finding follows from this one statement, whatever the other tiles say.
  claim every reading: List<Verdict> {
    if completes(reading, marks) and carving.is_shaded_rightly(speaker, reading) {
      is_borne_out(result, speaker, carving.inscriptions[speaker].named, marks, reading)
    }
  }

  claim (result == :contradiction) == is_contradicted(carving, marks, speaker) by {
    counting_finds_contradictions(carving, marks, speaker)
  }

  // Once all the tiles that it names are marked, a speaker is contradicted just if it's mismarked.
  spec said = carving.inscriptions[speaker]
  claim if marks[speaker] is not none and said.named.count(tile => marks[tile] is none) == 0 {
    lies = said.named.count(tile => marks[tile] == :lie)
    is_true = said.statement.amount.holds(lies, said.named.size)
    (result == :contradiction) == (is_true == (marks[speaker] == :lie))
  }

  // A finding always has an open tile to settle.
  claim if result is :speaker_is(_) { marks[speaker] is none }
  claim if result is :rest_are(_) {
    marks[speaker] is not none and any tile in said.named { marks[tile] is none }
  }

  claim result
    == weigh(said, marks[speaker], fewest_lies(said.named, marks), most_lies(said.named, marks))

  inscription = carving.inscriptions[speaker]
  counted = tally(inscription.named, marks)
  (fewest, most) = (Int(counted.lies), Int(counted.lies) + counted.open)
  prove every reading: List<Verdict> {
    if completes(reading, marks) and carving.is_shaded_rightly(speaker, reading) {
      is_within(inscription.named, marks, reading, fewest, most)
        and (reading[speaker] == :honest) == inscription.is_true(reading)
    }
  } by {
    tally_bounds_the_lies(inscription.named, marks, reading, fewest, most)
  }

  weigh(inscription, marks[speaker], fewest, most)
}

// What follows for a speaker with this mark, if it names from `fewest` to `most` lies.
fn weigh(inscription: Inscription, own_mark: Verdict?, fewest: Int, most: Int) -> Finding {
  require 0 <= fewest <= most
  claim never panics

  mark = own_mark else {
    if not can_be(inscription, :lie, fewest, most) { return :speaker_is(:honest) }
    if not can_be(inscription, :honest, fewest, most) { return :speaker_is(:lie) }
    return :nothing
  }

  if not can_be(inscription, mark, fewest, most) { return :contradiction }
  if fewest == most { return :nothing }
  if not can_be(inscription, mark, fewest + 1, most) { return :rest_are(:honest) }
  if not can_be(inscription, mark, fewest, most - 1) { return :rest_are(:lie) }
  :nothing
}

// Whether some number of lies, from `fewest` to `most`, would earn the inscription this verdict.
fn can_be(inscription: Inscription, verdict: Verdict, fewest: Int, most: Int) -> Bool {
  any lies in fewest..=most {
    inscription.statement.amount.holds(lies, inscription.named.size) == (verdict == :honest)
  }
}

// The lies are at their fewest only if every open tile is honest, and at their most only if all
// lie.
spec fn is_within(
  tiles: [Tile],
  marks: [Verdict?],
  reading: [Verdict],
  fewest: Int,
  most: Int,
) -> Bool {
  require reading.size == marks.size and every tile in tiles { tile < marks.size }

  lies = tiles.count(tile => reading[tile] == :lie)
  fewest <= lies <= most and every tile in tiles {
    if marks[tile] is none {
      if reading[tile] == :lie { lies > fewest } else { lies < most }
    }
  }
}

proof fn tally_bounds_the_lies(
  tiles: [Tile],
  marks: [Verdict?],
  reading: [Verdict],
  fewest: Int,
  most: Int,
) {
  require completes(reading, marks) and every tile in tiles { tile < marks.size }
  require fewest == tiles.count(tile => marks[tile] == :lie)
  require most == fewest + tiles.count(tile => marks[tile] is none)
  claim is_within(tiles, marks, reading, fewest, most)

  if tiles.last() is some(last) {
    lie = if marks[last] == :lie { 1 } else { 0 }
    open = if marks[last] is none { 1 } else { 0 }
    tally_bounds_the_lies(tiles[..tiles.size - 1], marks, reading, fewest - lie, most - lie - open)
  }
}

spec fn fewest_lies(tiles: [Tile], marks: [Verdict?]) -> Int {
  require every tile in tiles { tile < marks.size }

  tiles.count(tile => marks[tile] == :lie)
}

spec fn most_lies(tiles: [Tile], marks: [Verdict?]) -> Int {
  require every tile in tiles { tile < marks.size }

  fewest_lies(tiles, marks) + tiles.count(tile => marks[tile] is none)
}

// Trying each number of lies is as good as trying each reading.
proof fn counting_finds_contradictions(carving: Carving, marks: [Verdict?], speaker: Tile) {
  require speaker < marks.size and marks.size == carving.size()

  spec said = carving.inscriptions[speaker]
  spec fewest = fewest_lies(said.named, marks)
  spec most = most_lies(said.named, marks)
  claim if marks[speaker] is some(mark) {
    is_contradicted(carving, marks, speaker) == not can_be(said, mark, fewest, most)
  }

  mark = marks[speaker] else return
  prove every reading: List<Verdict> {
    if completes(reading, marks) and carving.is_shaded_rightly(speaker, reading) {
      can_be(said, mark, fewest, most)
    }
  } by {
    tally_bounds_the_lies(said.named, marks, reading, fewest, most)
  }

  prove every lies in fewest..=most {
    if said.statement.amount.holds(lies, said.named.size) == (mark == :honest) {
      not is_contradicted(carving, marks, speaker)
    }
  } by {
    prove carving.is_shaded_rightly(speaker, reading_with(lies, said.named, marks))
  }
}

// A way to finish the marks that puts just this many lies among the tiles.
spec fn reading_with(lies: Int, tiles: [Tile], marks: [Verdict?]) -> [Verdict] {
  require marks.size <= Size.max_items() and every tile in tiles { tile < marks.size }
  require every i in 1..tiles.size { tiles[i - 1] < tiles[i] }
  require fewest_lies(tiles, marks) <= lies <= most_lies(tiles, marks)
  claim result.size == marks.size and completes(result, marks)
  claim tiles.count(tile => result[tile] == :lie) == lies

  last = tiles.last() else return marks.map(mark => mark else Verdict.honest)
  rest = tiles[..tiles.size - 1]
  verdict = marks[last]
    else if lies > fewest_lies(tiles, marks) { Verdict.lie } else { Verdict.honest }
  reading_with(if verdict == :lie { lies - 1 } else { lies }, rest, marks)
    .with_item_at(last, verdict)
}

// With more marks, a finding is made again, or has come true, or has turned into a contradiction.
pub proof fn findings_last(carving: Carving, fewer: [Verdict?], more: [Verdict?], speaker: Tile) {
  require speaker < fewer.size and fewer.size == carving.size() and extends(more, fewer)

  spec named = carving.inscriptions[speaker].named
  spec earlier = consult(carving, fewer, speaker)
  spec later = consult(carving, more, speaker)
  claim later == earlier or later == :contradiction or match earlier {
    :nothing => true
    :speaker_is(verdict) => more[speaker] == verdict
    :rest_are(_) => every tile in named { more[tile] is not none }
    :contradiction => false
  }

  claim if earlier is :rest_are(verdict) and later != :contradiction {
    every tile in named {
      fewer[tile] is not none or more[tile] is none or more[tile] == verdict
    }
  }

  more_marks_narrow_the_count(named, fewer, more)
  findings_survive_narrowing(
    carving.inscriptions[speaker],
    fewer[speaker],
    more[speaker],
    fewest_lies(named, fewer),
    fewest_lies(named, more),
    most_lies(named, more),
    most_lies(named, fewer),
  )
}

// The same in numbers, where `fewest..=most` narrows to `low..=high`.
proof fn findings_survive_narrowing(
  said: Inscription,
  old_mark: Verdict?,
  new_mark: Verdict?,
  fewest: Int,
  low: Int,
  high: Int,
  most: Int,
) {
  require 0 <= fewest <= low <= high <= most < Int.max_value()
  require old_mark is none or old_mark == new_mark

  spec earlier = weigh(said, old_mark, fewest, most)
  spec later = weigh(said, new_mark, low, high)
  claim later == :contradiction or match earlier {
    :nothing => true
    :speaker_is(verdict) => later == earlier or new_mark == verdict
    :rest_are(:honest) => low == fewest and (later == earlier or low == high)
    :rest_are(:lie) => high == most and (later == earlier or low == high)
    :contradiction => false
  }
}

proof fn more_marks_narrow_the_count(tiles: [Tile], fewer: [Verdict?], more: [Verdict?]) {
  require extends(more, fewer) and every tile in tiles { tile < fewer.size }
  claim fewest_lies(tiles, fewer) <= fewest_lies(tiles, more)
  claim most_lies(tiles, more) <= most_lies(tiles, fewer)
  claim every tile in tiles {
    if fewer[tile] is none and more[tile] == :lie {
      fewest_lies(tiles, fewer) < fewest_lies(tiles, more)
    }
  }

  claim every tile in tiles {
    if fewer[tile] is none and more[tile] == :honest {
      most_lies(tiles, more) < most_lies(tiles, fewer)
    }
  }

  if tiles.size > 0 {
    more_marks_narrow_the_count(tiles[..tiles.size - 1], fewer, more)
  }
}

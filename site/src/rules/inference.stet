// One step of reasoning: what follows from a single tile's statement, given the marks so far.
import ./carving { Carving, Inscription }
import ./grid { Tile }
import ./verdict { Verdict, completes, extends, tally }

part proofs/inference

pub type Finding =
  | nothing
  // The speaker is open, but its statement is already sure to be true, or sure to be false.
  | speaker_is(Verdict)
  // The speaker's mark can stand only if every open tile that it names gets this verdict.
  | rest_are(Verdict)
  // The speaker's mark can't stand, however the open tiles turn out.
  | contradiction

// What a finding promises of any reading that agrees with the speaker and completes the marks.
spec fn is_borne_out(
  finding: Finding,
  speaker: Tile,
  named: [Tile],
  marks: [Verdict?],
  reading: [Verdict],
) -> Bool {
  match finding {
    :nothing => true
    :speaker_is(verdict) => reading.get(speaker) == verdict
    :rest_are(verdict) => every tile in named {
      if tile < marks.size and marks[tile] is none { reading.get(tile) == verdict }
    }
    :contradiction => false
  }
}

// The speaker is marked, and that mark breaks the rule of the game however the open tiles turn out.
pub spec fn is_contradicted(carving: Carving, marks: [Verdict?], speaker: Tile) -> Bool {
  speaker < marks.size
    and marks.size == carving.size()
    and marks[speaker] is not none
    and every reading: List<Verdict> {
      if completes(reading, marks) { not carving.is_shaded_rightly(speaker, reading) }
    }
}

pub fn consult(carving: Carving, marks: [Verdict?], speaker: Tile) -> Finding {
  require speaker < marks.size and marks.size == carving.size()
  claim never panics

  // A finding follows from this one statement, whatever the other tiles say.
  claim every reading: List<Verdict> {
    if completes(reading, marks) and carving.is_shaded_rightly(speaker, reading) {
      is_borne_out(result, speaker, carving.inscriptions[speaker].named, marks, reading)
    }
  }

  claim (result == :contradiction) == is_contradicted(carving, marks, speaker) by {
    counting_finds_contradictions(carving, marks, speaker)
  }

  // Once all the tiles that it names are marked, a speaker is contradicted just if it's mismarked.
  spec said = carving.inscriptions[speaker]
  claim if marks[speaker] is not none and said.named.count(tile => marks[tile] is none) == 0 {
    lies = said.named.count(tile => marks[tile] == :lie)
    is_true = said.statement.amount.holds(lies, said.named.size)
    (result == :contradiction) == (is_true == (marks[speaker] == :lie))
  }

  // A finding always has an open tile to settle.
  claim if result is :speaker_is(_) { marks[speaker] is none }
  claim if result is :rest_are(_) {
    marks[speaker] is not none and any tile in said.named { marks[tile] is none }
  }

  claim result
    == weigh(said, marks[speaker], fewest_lies(said.named, marks), most_lies(said.named, marks))

  inscription = carving.inscriptions[speaker]
  counted = tally(inscription.named, marks)
  (fewest, most) = (Int(counted.lies), Int(counted.lies) + counted.open)
  prove every reading: List<Verdict> {
    if completes(reading, marks) and carving.is_shaded_rightly(speaker, reading) {
      is_within(inscription.named, marks, reading, fewest, most)
        and (reading[speaker] == :honest) == inscription.is_true(reading)
    }
  } by {
    tally_bounds_the_lies(inscription.named, marks, reading, fewest, most)
  }

  weigh(inscription, marks[speaker], fewest, most)
}

pub fn is_cracked(carving: Carving, marks: [Verdict?], tile: Tile) -> Bool {
  require tile < marks.size and marks.size == carving.size()
  claim result == is_contradicted(carving, marks, tile)

  consult(carving, marks, tile) == :contradiction
}

// What follows for a speaker with this mark, if it names from `fewest` to `most` lies.
fn weigh(inscription: Inscription, own_mark: Verdict?, fewest: Int, most: Int) -> Finding {
  require 0 <= fewest <= most
  claim never panics

  mark = own_mark else {
    if not can_be(inscription, :lie, fewest, most) { return :speaker_is(:honest) }
    if not can_be(inscription, :honest, fewest, most) { return :speaker_is(:lie) }
    return :nothing
  }

  if not can_be(inscription, mark, fewest, most) { return :contradiction }
  if fewest == most { return :nothing }
  if not can_be(inscription, mark, fewest + 1, most) { return :rest_are(:honest) }
  if not can_be(inscription, mark, fewest, most - 1) { return :rest_are(:lie) }
  :nothing
}

// Whether some number of lies, from `fewest` to `most`, would earn the inscription this verdict.
fn can_be(inscription: Inscription, verdict: Verdict, fewest: Int, most: Int) -> Bool {
  any lies in fewest..=most {
    inscription.statement.amount.holds(lies, inscription.named.size) == (verdict == :honest)
  }
}

spec fn fewest_lies(tiles: [Tile], marks: [Verdict?]) -> Int {
  require every tile in tiles { tile < marks.size }

  tiles.count(tile => marks[tile] == :lie)
}

spec fn most_lies(tiles: [Tile], marks: [Verdict?]) -> Int {
  require every tile in tiles { tile < marks.size }

  fewest_lies(tiles, marks) + tiles.count(tile => marks[tile] is none)
}

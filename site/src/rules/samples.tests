// Small carvings that were worked out by hand, and a slow, plain way to solve any carving.
import ./board { Board }
import ./carving { Carving, carve }
import ./grid { Grid, Tile }
import ./reader { Viewpoint, reads_true, tiles_named }
import ./statement { Amount, Statement, Subject }
import ./verdict { Verdict }

// Marks are written as "H" for honest, "L" for a lie and "." for an open tile.
pub fn marks_of(letters: Str) -> List<Verdict?> {
  letters.bytes.map(letter => match letter {
    'H' => some(Verdict.honest)
    'L' => some(Verdict.lie)
    else => none
  })
}

pub fn reading_of(letters: Str) -> List<Verdict> { marks_of(letters).filter_map(mark => mark) }

pub fn two_by_two(parts: [(Subject, Amount)]) -> Carving {
  statements = parts.map(((subject, amount)) => Statement { subject, amount })
  carve(Grid { columns: 2, rows: 2 }, statements) else panic("the sample can't be carved")
}

// A1: B1 and I both lie.   B1: A2 lies.
// A2: B1 and B2 disagree.  B2: Column A holds only lies.
// Its one reading is LHLH.
pub fn fair_sample() -> Carving {
  two_by_two([
    (:tile_and_me(1), :only_lies), (:tile(2), :only_lies), (:pair(1, 3), :mixed),
    (:column(0), :only_lies),
  ])
}

// A1 vouches for B1, which says that A1 lies.
pub fn paradox_sample() -> Carving {
  two_by_two([
    (:tile(1), :no_lies), (:tile(0), :only_lies), (:tile(0), :no_lies), (:tile(0), :no_lies),
  ])
}

// The top row is settled, but the tiles below vouch for each other.
pub fn ambiguous_sample() -> Carving {
  two_by_two([
    (:my_row, :only_lies), (:tile(0), :only_lies), (:tile(3), :no_lies), (:tile(2), :no_lies),
  ])
}

fn seen_from(carving: Carving, tile: Tile) -> Viewpoint {
  Grid { columns, rows } = carving.grid
  Viewpoint { wall: (columns, rows), me: (tile % columns, tile / columns) }
}

// Judges a reading by the tiles' words alone.
pub fn words_agree_with(carving: Carving, reading: [Verdict]) -> Bool {
  shaded = reading.map(verdict => verdict == :lie)
  for tile, inscription in carving.inscriptions {
    from = seen_from(carving, tile)
    if reads_true(inscription.sentence.text(), from, shaded) == shaded[tile] { return false }
  }

  true
}

// Whether any way of finishing the marks would agree with this one tile's words.
pub fn words_allow(carving: Carving, marks: [Verdict?], speaker: Tile) -> Bool {
  (sentence, from) = (carving.inscriptions[speaker].sentence.text(), seen_from(carving, speaker))
  open = (tiles_named(sentence, from) + [Int(speaker)]).filter(tile => marks[tile] is none)
  for bits in 0..(1 << open.size) {
    var shaded = marks.map(mark => mark == :lie)
    for bit, tile in open { shaded[tile] = ((bits >> bit) & 1) == 1 }
    if reads_true(sentence, from, shaded) != shaded[speaker] { return true }
  }

  false
}

// The first tile whose words would have no way to fit if this tile had the other verdict, leaving
// out any that has already cracked.
pub fn reason_by_words(carving: Carving, marks: [Verdict?], tile: Tile, verdict: Verdict) -> Tile? {
  var doubted: List<Verdict?> = copy marks
  doubted[tile] = if verdict == :lie { :honest } else { :lie }
  for speaker, inscription in carving.inscriptions {
    named = tiles_named(inscription.sentence.text(), seen_from(carving, speaker))
    if speaker != tile and not named.has(tile) { continue }
    if marks[speaker] is not none and not words_allow(carving, marks, speaker) { continue }
    if not words_allow(carving, doubted, speaker) { return speaker }
  }

  none
}

// Chalk is written in order, as in "B1H A1L".
pub fn board_of(carving: Carving, firm: Str, chalk: Str) -> Board {
  var board = Board(carving.size())
  for tile, mark in marks_of(firm) { board.mark(tile, mark) }
  board.suppose()
  for word in chalk.words() {
    tile = Size(word[1] - '1') * carving.grid.columns + Size(word[0] - 'A')
    board.mark(tile, if word[2] == 'H' { :honest } else { :lie })
  }

  board
}

// Every way to mark this many tiles, or leave some of them open.
pub fn all_markings(size: Size) -> List<List<Verdict?>> {
  if size == 0 { return [[]] }
  all_markings(size - 1).flat_map(marks => marks_of(".HL").map(mark => marks + [mark]))
}

// Tries every way to shade the tiles.
pub fn all_readings(carving: Carving) -> List<List<Verdict>> {
  var readings = List<List<Verdict>>()
  for bits in 0..(1 << carving.size()) {
    reading = List.filled_by(carving.size(), tile => Verdict.all[(bits >> tile) & 1])
    if words_agree_with(carving, reading) { readings.push(reading) }
  }

  readings
}

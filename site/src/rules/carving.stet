// The statements of a whole wall, and the checker that says whether a reading agrees with them.
// A carving may hold a paradox, or have several readings. Only a Wall is known to have just one.
import ./grid { Grid, Tile }
import ./statement { Statement }
import ./verdict { Verdict }
import ./wording { Sentence, sentence_for }

// One tile's statement, with the words that the player sees and the tiles that the checker uses.
pub data Inscription { statement: Statement, sentence: Sentence, named: List<Tile> }

// The words and the tiles both come from the one statement, as this speaker makes it.
spec fn is_faithful(inscription: Inscription, grid: Grid, speaker: Tile) -> Bool {
  sentence_for(inscription.statement, grid, speaker) == inscription.sentence
    and inscription.named == inscription.statement.subject.tiles(grid, speaker)
}

spec fn names_another(inscription: Inscription, speaker: Tile) -> Bool {
  any tile in inscription.named { tile != speaker }
}

pub fn inscribe(statement: Statement, grid: Grid, speaker: Tile) -> Inscription? {
  claim if result is some(inscription) { names_another(inscription, speaker) }

  sentence = try sentence_for(statement, grid, speaker)
  Inscription { statement, sentence, named: statement.subject.tiles(grid, speaker) }
}

pub fn Inscription.is_true(self, reading: [Verdict]) -> Bool {
  require every tile in @named { tile < reading.size }
  claim never panics

  @statement.amount.holds(@named.count(tile => reading[tile] == :lie), @named.size)
}

pub type Carving { pub readonly grid: Grid, pub readonly inscriptions: List<Inscription> }
  claim @inscriptions.size == @grid.size()
  claim every speaker, inscription in @inscriptions { is_faithful(inscription, @grid, speaker) }
  claim every inscription in @inscriptions {
    every tile in inscription.named { tile < @inscriptions.size }
  }
  // Every tile names at least one other.
  claim every speaker, inscription in @inscriptions { names_another(inscription, speaker) }

// Returns none unless there's a statement for each tile, and words for each statement.
pub fn carve(grid: Grid, statements: [Statement]) -> Carving? {
  if statements.size != grid.size() { return none }
  var inscriptions = List<Inscription>()
  for speaker, statement in statements { inscriptions.push(try inscribe(statement, grid, speaker)) }
  Carving { grid, inscriptions }
}

pub fn Carving.size(self) -> Size { @inscriptions.size }

pub fn Carving.no_marks(self) -> List<Verdict?> { List.filled(@size(), none) }

// The rule of the game: a tile is shaded as a lie exactly when its statement is false.
pub fn Carving.is_shaded_rightly(self, tile: Tile, reading: [Verdict]) -> Bool {
  require tile < reading.size and reading.size == @size()
  claim never panics

  (reading[tile] == :lie) == not @inscriptions[tile].is_true(reading)
}

pub fn Carving.agrees_with(self, reading: [Verdict]) -> Bool {
  claim never panics

  reading.size == @size() and every tile in 0..@size() { @is_shaded_rightly(tile, reading) }
}

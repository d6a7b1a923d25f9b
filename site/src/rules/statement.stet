// What a tile can say. Every statement picks out some tiles, and says how many of them are lies.
import ./grid { Grid, Line, Tile }

// The tiles that a statement is about, as its speaker sees them.
pub type Subject =
  | tile(Tile)
  | pair(Tile, Tile)
  | tile_and_me(Tile)
  | my_row
  | my_column
  | row(Line)
  | column(Line)
  | neighbors
  | corners
  | above
  | below
  | left
  | right

// What a statement says about the number of lies among those tiles.
pub type Amount =
  | no_lies
  | only_lies
  | exactly(Size)
  | at_least(Size)
  | at_most(Size)
  | alike
  | mixed
  | odd
  | even

pub data Statement { subject: Subject, amount: Amount }

// A row, a column or the corners include the speaker if that's where it stands.
pub fn Subject.includes(self, grid: Grid, speaker: Tile, tile: Tile) -> Bool {
  is_in_my_row = grid.row_of(tile) == grid.row_of(speaker)
  is_in_my_column = grid.column_of(tile) == grid.column_of(speaker)
  match self {
    :tile(other) => tile == other
    :pair(first, second) => tile == first or tile == second
    :tile_and_me(other) => tile == other or tile == speaker
    :my_row => is_in_my_row
    :my_column => is_in_my_column
    :row(row) => grid.row_of(tile) == row
    :column(column) => grid.column_of(tile) == column
    :neighbors => grid.are_neighbors(speaker, tile)
    :corners => grid.is_corner(tile)
    :above => is_in_my_column and tile < speaker
    :below => is_in_my_column and tile > speaker
    :left => is_in_my_row and tile < speaker
    :right => is_in_my_row and tile > speaker
  }
}

// Lists each tile that the subject includes once, in reading order.
pub fn Subject.tiles(self, grid: Grid, speaker: Tile) -> List<Tile> {
  claim every tile in result { tile < grid.size() }
  claim every tile in 0..grid.size() { result.has(tile) == @includes(grid, speaker, tile) }
  claim every i in 1..result.size { result[i - 1] < result[i] }

  var tiles = List<Tile>()
  for tile in 0..grid.size() {
    if @includes(grid, speaker, tile) { tiles.push(tile) }
  }

  tiles
}

// Whether this is true of `total` tiles, of which `lies` are lies.
pub fn Amount.holds(self, lies: Int, total: Int) -> Bool {
  match self {
    :no_lies => lies == 0
    :only_lies => lies == total
    :exactly(count) => lies == count
    :at_least(count) => lies >= count
    :at_most(count) => lies <= count
    :alike => lies == 0 or lies == total
    :mixed => 0 < lies < total
    :odd => lies % 2 == 1
    :even => lies % 2 == 0
  }
}

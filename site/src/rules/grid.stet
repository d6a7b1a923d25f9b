// The shape of a wall, and the names of the places on it.

// Past five tiles a side, the words no longer fit on a phone.
pub type Side = Int where 2 <= it <= 5

// A row or a column, counted from zero.
pub type Line = Int where 0 <= it < 5

// A tile is known by its place in reading order, counted from zero.
pub type Tile = Size

pub data Grid { columns: Side, rows: Side }

pub fn Grid.size(self) -> Size { @columns * @rows }

pub fn Grid.row_of(self, tile: Tile) -> Int { tile / @columns }

pub fn Grid.column_of(self, tile: Tile) -> Line { tile % @columns }

pub fn Grid.is_corner(self, tile: Tile) -> Bool {
  (row, column) = (@row_of(tile), @column_of(tile))
  (row == 0 or row == @rows - 1) and (column == 0 or column == @columns - 1)
}

// Neighbors share an edge. Touching at a corner isn't enough.
pub fn Grid.are_neighbors(self, a: Tile, b: Tile) -> Bool {
  (@row_of(a) - @row_of(b)).abs() + (@column_of(a) - @column_of(b)).abs() == 1
}

// The tile that's this far from another, or the nearest to that if it's off the wall.
pub fn Grid.step(self, from: Tile, across: Int, down: Int) -> Tile {
  row = (@row_of(from) + down).clamp(0, @rows - 1)
  column = (@column_of(from) + across).clamp(0, @columns - 1)
  row * @columns + column
}

pub table column_letter(column: Line) -> Str {
  0    => "A"
  1    => "B"
  2    => "C"
  3    => "D"
  else => "E"
}

// A tile's name, such as "B3" for the second column of the third row.
pub fn Grid.label(self, tile: Tile) -> Text {
  "{column_letter(@column_of(tile))}{@row_of(tile) + 1}"
}

expect Grid { columns: 4, rows: 3 }.label(9) == "B3"
expect Grid { columns: 5, rows: 5 }.label(24) == "E5"

// The wall in these tests is four tiles wide and three high, so rows and columns can't be swapped.
fn labels(subject: Subject, speaker: Tile) -> Text {
  grid = Grid { columns: 4, rows: 3 }
  subject.tiles(grid, speaker).map(tile => grid.label(tile)).join(" ")
}

test "a row, a column and the corners include a speaker who stands there" {
  expect labels(:my_row, 6) == "A2 B2 C2 D2"
  expect labels(:my_column, 6) == "C1 C2 C3"
  expect labels(:corners, 0) == "A1 D1 A3 D3"
}

test "neighbors share an edge, and don't wrap round the wall" {
  expect labels(:neighbors, 6) == "C1 B2 D2 C3"
  expect labels(:neighbors, 3) == "C1 D2"
  expect labels(:neighbors, 4) == "A1 B2 A3"
}

test "a direction runs straight from the speaker to the edge" {
  expect labels(:above, 10) == "C1 C2"
  expect labels(:below, 2) == "C2 C3"
  expect labels(:left, 6) == "A2 B2"
  expect labels(:right, 4) == "B2 C2 D2"
}

fn lies_allowed_of_four(amount: Amount) -> List<Int> {
  [0, 1, 2, 3, 4].filter(lies => amount.holds(lies, 4))
}

test "each amount allows the numbers of lies that it should" {
  expect lies_allowed_of_four(:no_lies) == [0]
  expect lies_allowed_of_four(:only_lies) == [4]
  expect lies_allowed_of_four(:exactly(2)) == [2]
  expect lies_allowed_of_four(:at_least(3)) == [3, 4]
  expect lies_allowed_of_four(:at_most(1)) == [0, 1]
  expect lies_allowed_of_four(:alike) == [0, 4]
  expect lies_allowed_of_four(:mixed) == [1, 2, 3]
  expect lies_allowed_of_four(:odd) == [1, 3]
  expect lies_allowed_of_four(:even) == [0, 2, 4]
}

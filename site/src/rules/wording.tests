import ./reader { Viewpoint, reads_true, tiles_named }

fn said(subject: Subject, amount: Amount, speaker: Tile) -> Text? {
  sentence_for(Statement { subject, amount }, Grid { columns: 3, rows: 3 }, speaker)?.text()
}

test "the brief's three statements" {
  expect said(:my_row, :exactly(2), 0) == "My row holds exactly two lies."
  expect said(:neighbors, :alike, 4) == "My neighbors all agree."
  expect said(:corners, :no_lies, 4) == "The corners are all honest."
}

test "there are no words for tiles that aren't there, or for the speaker alone" {
  expect said(:tile(9), :no_lies, 0) is none
  expect said(:pair(1, 9), :alike, 0) is none
  expect said(:pair(1, 1), :alike, 0) is none
  expect said(:row(3), :odd, 0) is none
  expect said(:above, :no_lies, 1) is none
  expect said(:tile(4), :only_lies, 4) is none
}

fn every_subject(grid: Grid) -> List<Subject> {
  var subjects: List<Subject> = [
    :my_row, :my_column, :neighbors, :corners, :above, :below, :left, :right,
  ]
  for line in 0..5 { subjects += [:row(line), :column(line)] }
  for tile in 0..=grid.size() {
    subjects += [:tile(tile), :tile_and_me(tile), :pair(tile, (tile * 7 + 1) % grid.size())]
  }

  subjects
}

fn every_amount() -> List<Amount> {
  var amounts: List<Amount> = [:no_lies, :only_lies, :alike, :mixed, :odd, :even]
  for count in 0..=5 {
    amounts += [:exactly(count), :at_least(count), :at_most(count)]
  }

  amounts
}

fn check_wording(statement: Statement, grid: Grid, speaker: Tile) {
  sentence = sentence_for(statement, grid, speaker)?.text() else return
  tiles = statement.subject.tiles(grid, speaker)
  from = Viewpoint {
    wall: (grid.columns, grid.rows),
    me: (speaker % grid.columns, speaker / grid.columns),
  }

  expect tiles_named(sentence, from) == tiles.map(tile => Int(tile))

  for lies in 0..=tiles.size {
    shaded = List.filled_by(grid.size(), tile => tiles[..lies].has(tile))
    expect reads_true(sentence, from, shaded) == statement.amount.holds(lies, tiles.size)
  }
}

test "a sentence names just the tiles that the checker uses, and means what it checks" {
  grid = Grid { columns: each(2, 3, 4, 5), rows: each(2, 3, 4, 5) }
  for speaker in 0..grid.size() {
    for subject in every_subject(grid) {
      for amount in every_amount() { check_wording(Statement { subject, amount }, grid, speaker) }
    }
  }
}

// The test above samples the pairs, to try them with every amount and every speaker.
test "every pair of tiles is named rightly" {
  grid = Grid { columns: each(2, 3, 4, 5), rows: each(2, 3, 4, 5) }
  for first in 0..grid.size() {
    for second in 0..grid.size() {
      statement = Statement { subject: :pair(first, second), amount: :alike }
      expect (sentence_for(statement, grid, 0) is none) == (first == second)
      check_wording(statement, grid, 0)
    }
  }
}

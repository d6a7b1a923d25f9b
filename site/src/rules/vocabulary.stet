// Draws statements at random, from those that are worth carving.
import random { Rng }
import ./grid { Grid, Tile }
import ./statement { Amount, Statement, Subject }
import ./wording { sentence_for }

// Each of these has all the words of the one before it.
pub type Vocabulary = plain | counting | riddling

// A statement can call tiles by name, as "B2", or point to where they stand, as "my row".
pub type Manner = by_name | by_place

pub fn draw_statement(
  edit rng: Rng,
  grid: Grid,
  speaker: Tile,
  manner: Manner,
  vocabulary: Vocabulary,
) -> Statement {
  loop {
    subject = draw_subject(edit rng, grid, speaker, manner)
    amount = pick(edit rng, amounts_for(subject.tiles(grid, speaker).size, vocabulary))
    statement = Statement { subject, amount }
    if sentence_for(statement, grid, speaker) is not none { return statement }
  }
}

// A choice that's listed twice is twice as likely.
fn draw_subject(edit rng: Rng, grid: Grid, speaker: Tile, manner: Manner) -> Subject {
  if manner == :by_name {
    a = other_than(edit rng, speaker, grid.size())
    b = other_than(edit rng, speaker, grid.size())
    pair = Subject.pair(min(a, b), max(a, b))
    return pick(edit rng, [pair, pair, :tile(a), :tile_and_me(a)])
  }

  row = Subject.row(other_than(edit rng, grid.row_of(speaker), grid.rows))
  column = Subject.column(other_than(edit rng, grid.column_of(speaker), grid.columns))
  pick(edit rng, [
    row,
    column,
    :my_row,
    :my_column,
    :neighbors,
    :neighbors,
    :corners,
    :above,
    :below,
    :left,
    :right,
  ])
}

// This leaves out counts that are always true, or that "no lies" or "only lies" would say better.
fn amounts_for(tile_count: Size, vocabulary: Vocabulary) -> List<Amount> {
  var amounts: List<Amount> = [:no_lies, :only_lies, :alike]
  for count in 1..tile_count { amounts.push(:exactly(count)) }
  if vocabulary == :plain { return amounts }

  half = max(tile_count / 2, 1)
  amounts += [:mixed, :at_least(half), :at_most(half)]
  if vocabulary == :riddling and tile_count >= 3 { amounts += [:odd, :even] }
  amounts
}

fn other_than(edit rng: Rng, own: Int, count: Int) -> Int {
  (own + 1 + rng.below(count - 1)) % count
}

fn pick<T: Copy>(edit rng: Rng, choices: [T]) -> T { choices[rng.below(choices.size)] }

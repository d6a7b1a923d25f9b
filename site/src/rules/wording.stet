// Puts a statement into English.
import ./grid { Grid, Tile, column_letter }
import ./statement { Amount, Statement, Subject }

// The parts are kept apart so that the page can stress the one that names the tiles.
pub data Sentence { subject: Text, predicate: Text }

pub fn Sentence.text(self) -> Text { "{@subject} {@predicate}." }

pub fn sentence_for(statement: Statement, grid: Grid, speaker: Tile) -> Sentence? {
  Statement { subject, amount } = statement
  form = form_of(subject)
  tiles = subject.tiles(grid, speaker)

  // There are no words for a tile that's off the wall, or for a speaker alone.
  if not suits(form, tiles.size) or tiles == [speaker] { return none }
  Sentence { subject: name_of(subject, grid), predicate: try predicate(form, amount) }
}

// The grammar that a subject takes.
type Form = one | two | line | group

table form_of(subject: Subject) -> Form {
  :tile(_)                                       => :one
  :pair(_, _) or :tile_and_me(_)                 => :two
  :my_row or :my_column or :row(_) or :column(_) => :line
  :above or :below or :left or :right            => :line
  :neighbors or :corners                         => :group
}

fn suits(form: Form, tile_count: Size) -> Bool {
  match form {
    :one => tile_count == 1
    :two => tile_count == 2
    :line | :group => tile_count >= 2
  }
}

fn name_of(subject: Subject, grid: Grid) -> Text {
  match subject {
    :tile(other) => grid.label(other)
    :pair(first, second) => "{grid.label(first)} and {grid.label(second)}"
    :tile_and_me(other) => "{grid.label(other)} and I"
    :my_row => "My row"
    :my_column => "My column"
    :row(row) => "Row {row + 1}"
    :column(column) => "Column {column_letter(column)}"
    :neighbors => "My neighbors"
    :corners => "The corners"
    :above => "My column above me"
    :below => "My column below me"
    :left => "My row left of me"
    :right => "My row right of me"
  }
}

table predicate(form: Form, amount: Amount) -> Text? {
  :one   | :no_lies     => "is honest"
  :one   | :only_lies   => "lies"
  :one   | _            => none
  :two   | :no_lies     => "are both honest"
  :two   | :only_lies   => "both lie"
  :two   | :at_least(1) => "are not both honest"
  :two   | :at_most(1)  => "do not both lie"
  :two   | :alike       => "agree"
  :two   | :mixed       => "disagree"
  :two   | _            => none
  :group | :no_lies     => "are all honest"
  :group | :only_lies   => "all lie"
  :group | :alike       => "all agree"
  :group | :mixed       => "do not all agree"
  :line  | _            => "holds {quantity(amount)}"
  :group | _            => "hold {quantity(amount)}"
}

fn quantity(amount: Amount) -> Text {
  match amount {
    :no_lies => "no lies"
    :only_lies => "only lies"
    :exactly(count) => "exactly {lies(count)}"
    :at_least(count) => "at least {lies(count)}"
    :at_most(count) => "at most {lies(count)}"
    :alike => "only truth or only lies"
    :mixed => "both truth and lies"
    :odd => "an odd number of lies"
    :even => "an even number of lies"
  }
}

table lies(count: Size) -> Text {
  1    => "one lie"
  2    => "two lies"
  3    => "three lies"
  4    => "four lies"
  else => "{count} lies"
}

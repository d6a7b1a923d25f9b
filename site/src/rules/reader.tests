// Reads a tile's sentence as a player would, from its words alone. It imports none of the rules, so
// the tests that use it notice if the words and the checker ever part ways.

// A place is (column, row), counted from zero, and `wall` is (columns, rows).
pub data Viewpoint { wall: (Int, Int), me: (Int, Int) }

fn place_called(label: Str) -> (Int, Int) { (Int(label[0] - 'A'), Int(label[1] - '1')) }

// Returns the places that a sentence's first words name, and how many words that took.
fn read_noun(words: [Str], from: Viewpoint) -> (List<(Int, Int)>, Int) {
  (width, height) = from.wall
  (x, y) = from.me
  match words {
    ["My", "row", ..] => (List.filled_by(width, i => (Int(i), y)), 2)
    ["My", "column", ..] => (List.filled_by(height, i => (x, Int(i))), 2)
    ["Row", number, ..] => (List.filled_by(width, i => (Int(i), Int(number[0] - '1'))), 2)
    ["Column", letter, ..] => (List.filled_by(height, i => (Int(letter[0] - 'A'), Int(i))), 2)
    ["My", "neighbors", ..] => {
      around = [(x, y - 1), (x - 1, y), (x + 1, y), (x, y + 1)]
      (around.filter(place => 0 <= place.0 < width and 0 <= place.1 < height), 2)
    }
    ["The", "corners", ..] =>
      ([(0, 0), (width - 1, 0), (0, height - 1), (width - 1, height - 1)], 2)
    [other, "and", "I", ..] => ([place_called(other), from.me], 3)
    [first, "and", second, ..] => ([place_called(first), place_called(second)], 3)
    else => ([place_called(words[0])], 1)
  }
}

// A direction narrows a noun by no more than it says: "above me" is anywhere higher on the wall.
fn read_subject(words: [Str], from: Viewpoint) -> (List<(Int, Int)>, Int) {
  (places, length) = read_noun(words, from)
  (x, y) = from.me
  match words[length..] {
    ["above", "me", ..] => (places.filter(place => place.1 < y), length + 2)
    ["below", "me", ..] => (places.filter(place => place.1 > y), length + 2)
    ["left", "of", "me", ..] => (places.filter(place => place.0 < x), length + 3)
    ["right", "of", "me", ..] => (places.filter(place => place.0 > x), length + 3)
    else => (places, length)
  }
}

// The tiles that a sentence names, in reading order.
pub fn tiles_named(sentence: Str, from: Viewpoint) -> List<Int> {
  (places, _) = read_subject(sentence.split(' ').list(), from)
  (width, height) = from.wall
  if places.any(((x, y)) => x >= width or y >= height) { panic("a tile is off the wall") }
  places.map(((x, y)) => y * width + x).sorted()
}

fn number_called(word: Str) -> Int {
  ["", "one", "two", "three", "four"].find(word) else word.to_int() else panic("not a number")
}

// Whether a sentence is true, if the tiles that lie are the ones in `shaded`.
pub fn reads_true(sentence: Str, from: Viewpoint, shaded: [Bool]) -> Bool {
  words = sentence[..sentence.size - 1].split(' ').list()
  (_, subject_words) = read_subject(words, from)
  named = tiles_named(sentence, from).map(tile => shaded[tile])
  lies = named.count(is_lie => is_lie)
  match words[subject_words..] {
    ["is", "honest"] | ["are", "both" | "all", "honest"] | [_, "no", "lies"] => not named.has(true)
    ["lies"] | ["both" | "all", "lie"] | [_, "only", "lies"] => not named.has(false)
    ["are", "not", "both", "honest"] => named.has(true)
    ["do", "not", "both", "lie"] => named.has(false)
    ["agree"] | ["all", "agree"] | [_, "only", "truth", "or", "only", "lies"] =>
      named.all(is_lie => is_lie == named[0])
    ["disagree"] | ["do", "not", "all", "agree"] | [_, "both", "truth", "and", "lies"] =>
      named.has(true) and named.has(false)
    [_, "exactly", number, _] => lies == number_called(number)
    [_, "at", "least", number, _] => lies >= number_called(number)
    [_, "at", "most", number, _] => lies <= number_called(number)
    [_, "an", "odd", "number", "of", "lies"] => [1, 3, 5].has(lies)
    [_, "an", "even", "number", "of", "lies"] => [0, 2, 4].has(lies)
    else => panic("an unknown predicate")
  }
}

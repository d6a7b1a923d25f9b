// What the page says about tiles, apart from their own statements.
import ./carving { Carving }
import ./grid { Tile }
import ./verdict { Verdict, tally }

fn listed(names: [Text]) -> Text {
  match names {
    [] => ""
    [only] => only
    else => "{names[..names.size - 1].join(", ")} and {names[names.size - 1]}"
  }
}

pub fn whom_it_names(carving: Carving, speaker: Tile) -> Text {
  named = carving.inscriptions[speaker].named
  var names = named.filter(tile => tile != speaker).map(tile => carving.grid.label(tile))
  if named.has(speaker) { names.push("itself") }
  "{carving.grid.label(speaker)} speaks of {listed(names)}."
}

pub fn how_they_stand(tiles: [Tile], marks: [Verdict?]) -> Text {
  counted = tally(tiles, marks)
  honest = tiles.size - counted.lies - counted.open
  "{counted.lies.with_noun("lie", "lies")}, {honest} honest, {counted.open} open"
}

pub fn labels_of(carving: Carving, tiles: [Tile]) -> Text {
  listed(tiles.map(tile => carving.grid.label(tile)))
}

pub fn judged(carving: Carving, tiles: [Tile], verdict: Verdict) -> Text {
  "{labels_of(carving, tiles)} {if tiles.size == 1 { verdict.of_one } else { verdict.of_several }}"
}

pub fn quoted(carving: Carving, speaker: Tile) -> Text {
  sentence = carving.inscriptions[speaker].sentence
  "“{sentence.subject} {sentence.predicate}”"
}

pub fn why_it_cracked(carving: Carving, marks: [Verdict?], tile: Tile) -> Text {
  (marked, truth) = if marks[tile] == :honest { ("honest", "false") } else { ("as a lie", "true") }
  "{carving.grid.label(tile)} is marked {marked}, but your marks make {quoted(carving, tile)} {truth}."
}

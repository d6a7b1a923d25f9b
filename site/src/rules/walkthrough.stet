// Tells an argument one beat at a time: the supposition, what follows, and the contradiction.
import ./argument { Argument, follow }
import ./carving { Carving }
import ./grid { Tile }
import ./narration { labels_of, quoted }
import ./verdict { Verdict }

// `gist` stands in for `text` once the beat has passed. `chalked` has the marks that it supposes.
pub data Beat { text: Text, gist: Text, speaker: Tile, chalked: List<(Tile, Verdict)> }

pub fn walk_through(argument: Argument, carving: Carving, marks: [Verdict?]) -> List<Beat> {
  Argument { tile, supposed, steps, breaks_at } = argument
  var trial: List<Verdict?> = copy marks
  trial[tile] = supposed

  // The opening lights up the first statement that the argument uses, as a nudge.
  lead = steps.first() else breaks_at
  opening = "Suppose that {judged(carving, [tile], supposed)}."
  var beats: List<Beat> = [
    Beat { text: opening, gist: opening, speaker: lead, chalked: [(tile, supposed)] },
  ]
  for speaker in steps { beats.push(consequence(carving, edit trial, speaker)) }
  beats.push(contradiction(carving, trial, breaks_at))
  beats
}

pub fn conclusion(argument: Argument, carving: Carving) -> Text {
  "That’s a contradiction, so {judged(carving, [argument.tile], argument.supposed.opposite())}."
}

fn consequence(carving: Carving, edit marks: List<Verdict?>, speaker: Tile) -> Beat {
  open = carving.inscriptions[speaker].named.filter(tile => marks[tile] is none)
  known = known_facts(carving, marks, speaker)
  match follow(carving, edit marks, speaker) {
    :speaker_is(verdict) => {
      outcome = judged(carving, [speaker], verdict)
      text = "Since {known}, {quoted(carving, speaker)} is {verdict.truth}. So {outcome}."
      Beat { text, gist: "Then {outcome}.", speaker, chalked: [(speaker, verdict)] }
    }
    :rest_are(verdict) => {
      outcome = judged(carving, open, verdict)
      reason = if known.is_empty() { "That" } else { "Since {known}, that" }
      text = "{demand(carving, marks, speaker)} {reason} means {outcome}."
      Beat { text, gist: "Then {outcome}.", speaker, chalked: open.map(tile => (tile, verdict)) }
    }
    :nothing | :contradiction => panic("every step of a shortest argument marks a tile")
  }
}

fn contradiction(carving: Carving, marks: [Verdict?], speaker: Tile) -> Beat {
  really = mark_on(marks, speaker).opposite().truth
  text = "{demand(carving, marks, speaker)} But {known_facts(carving, marks, speaker)}, which makes it {really}."
  Beat { text, gist: text, speaker, chalked: [] }
}

// What a speaker's mark asks of its statement.
fn demand(carving: Carving, marks: [Verdict?], speaker: Tile) -> Text {
  verdict = mark_on(marks, speaker)
  "{judged(carving, [speaker], verdict)}, so {quoted(carving, speaker)} must be {verdict.truth}."
}

fn mark_on(marks: [Verdict?], speaker: Tile) -> Verdict {
  marks[speaker] else panic("only a marked tile makes demands")
}

// How the tiles that a speaker names are marked so far, as in "A1 and B1 are honest while C1 lies".
fn known_facts(carving: Carving, marks: [Verdict?], speaker: Tile) -> Text {
  var facts = List<Text>()
  for verdict in Verdict.all {
    tiles = carving.inscriptions[speaker].named.filter(tile => marks[tile] == verdict)
    if not tiles.is_empty() { facts.push(judged(carving, tiles, verdict)) }
  }

  facts.join(" while ")
}

fn judged(carving: Carving, tiles: [Tile], verdict: Verdict) -> Text {
  "{labels_of(carving, tiles)} {if tiles.size == 1 { verdict.of_one } else { verdict.of_several }}"
}

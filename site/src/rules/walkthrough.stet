// Tells an argument one beat at a time: the supposition, what follows, and the contradiction.
import ./argument { Argument, follow, followed, holds_up, is_dead_end }
import ./carving { Carving }
import ./grid { Tile }
import ./inference { consult, is_contradicted }
import ./narration { judged, quoted }
import ./verdict { Verdict, completes, extends, with_mark }

// `gist` stands in for `text` once the beat has passed. `chalked` has the marks that it supposes.
pub data Beat { text: Text, gist: Text, speaker: Tile, chalked: List<(Tile, Verdict)> }

// The marks with this chalk drawn over them.
pub spec fn chalked_over(marks: [Verdict?], chalk: [(Tile, Verdict)]) -> [Verdict?] {
  claim result.size == marks.size
  claim every tile in 0..marks.size {
    if any (other, _) in chalk { other == tile } {
      any (other, verdict) in chalk { other == tile and result[tile] == verdict }
    } else {
      result[tile] == marks[tile]
    }
  }

  (tile, verdict) = chalk.last() else return marks
  earlier = chalked_over(marks, chalk[..chalk.size - 1])
  if tile < marks.size { earlier.with_item_at(tile, verdict) } else { earlier }
}

// The marks that the player sees once these beats have been told.
pub spec fn marks_after(marks: [Verdict?], beats: [Beat]) -> [Verdict?] {
  claim result.size == marks.size
  claim if chalks_only_open_tiles(beats, marks) { extends(result, marks) }

  beat = beats.last() else return marks
  chalked_over(marks_after(marks, beats[..beats.size - 1]), beat.chalked)
}

pub spec fn chalks_only_open_tiles(beats: [Beat], marks: [Verdict?]) -> Bool {
  every beat in beats {
    every (tile, _) in beat.chalked { tile < marks.size and marks[tile] is none }
  }
}

// The beat chalks some open tiles, and its speaker's statement alone leaves them no other verdict.
spec fn is_forced(beat: Beat, carving: Carving, seen: [Verdict?]) -> Bool {
  seen.size == carving.size()
    and beat.speaker < seen.size
    and beat.chalked.size > 0
    and (every (tile, _) in beat.chalked { tile < seen.size and seen[tile] is none })
    and every reading: List<Verdict> {
      if completes(reading, seen) and carving.is_shaded_rightly(beat.speaker, reading) {
        every (tile, verdict) in beat.chalked { reading.get(tile) == verdict }
      }
    }
}

// A player who checks each beat against the wall, as it's chalked by then, finds that it's so.
pub spec fn is_told_truly(
  beats: [Beat],
  argument: Argument,
  carving: Carving,
  marks: [Verdict?],
) -> Bool {
  last = argument.steps.size + 1
  beats.size == last + 1
    and beats[0].chalked == [(argument.tile, argument.supposed)]
    and beats[0].speaker == beats[1].speaker
    and (every step in 1..last {
      is_forced(beats[step], carving, marks_after(marks, beats[..step]))
    })
    and beats[last].speaker == argument.breaks_at
    and beats[last].chalked.is_empty()
    and is_contradicted(carving, marks_after(marks, beats), argument.breaks_at)
}

pub fn walk_through(argument: Argument, carving: Carving, marks: [Verdict?]) -> List<Beat> {
  proved require holds_up(argument, carving, marks)
  claim never panics
  claim is_told_truly(result, argument, carving, marks)
  claim chalks_only_open_tiles(result, marks)

  Argument { tile, supposed, steps, breaks_at } = argument
  var trial = with_mark(marks, tile, supposed)

  // The opening lights up the first statement that the argument uses, as a nudge.
  lead = steps.first() else breaks_at
  opening = "Suppose that {judged(carving, [tile], supposed)}."
  var beats: List<Beat> = [
    Beat { text: opening, gist: opening, speaker: lead, chalked: [(tile, supposed)] },
  ]
  for done, speaker in steps {
    invariant beats.size == done + 1 and trial == marks_after(marks, beats)
    invariant extends(trial, marks) and chalks_only_open_tiles(beats, marks)
    invariant is_dead_end(carving, trial, steps[done..] + [breaks_at])
    invariant beats[0].chalked == [(tile, supposed)] and beats[0].speaker == lead
    invariant done == 0 or beats[1].speaker == lead
    invariant every step in 1..beats.size {
      is_forced(beats[step], carving, marks_after(marks, beats[..step]))
    }

    beats.push(consequence(carving, edit trial, speaker))
  }

  beats.push(contradiction(carving, trial, breaks_at))
  beats
}

// What she says after the last beat.
pub fn summing_up(argument: Argument, carving: Carving) -> Text {
  "That’s a contradiction, so {judged(carving, [argument.tile], argument.supposed.opposite())}."
}

fn consequence(carving: Carving, edit marks: List<Verdict?>, speaker: Tile) -> Beat {
  proved require speaker < marks.size and marks.size == carving.size()
  proved require consult(carving, marks, speaker) is :speaker_is(_) | :rest_are(_)
  claim result.speaker == speaker and is_forced(result, carving, old marks)
  claim marks == followed(carving, old marks, speaker)
  claim marks == chalked_over(old marks, result.chalked)

  open = carving.inscriptions[speaker].named.filter(tile => marks[tile] is none)
  known = known_facts(carving, marks, speaker)
  match follow(carving, edit marks, speaker) {
    :speaker_is(verdict) => {
      outcome = judged(carving, [speaker], verdict)
      text = "Since {known}, {quoted(carving, speaker)} is {verdict.truth}. So {outcome}."
      Beat { text, gist: "Then {outcome}.", speaker, chalked: [(speaker, verdict)] }
    }
    :rest_are(verdict) => {
      outcome = judged(carving, open, verdict)
      reason = if known.is_empty() { "That" } else { "Since {known}, that" }
      text = "{demand(carving, marks, speaker)} {reason} means {outcome}."
      Beat { text, gist: "Then {outcome}.", speaker, chalked: open.map(tile => (tile, verdict)) }
    }
    :nothing | :contradiction => panic("every step of a shortest argument marks a tile")
  }
}

fn contradiction(carving: Carving, marks: [Verdict?], speaker: Tile) -> Beat {
  really = mark_on(marks, speaker).opposite().truth
  text = "{demand(carving, marks, speaker)} But {known_facts(carving, marks, speaker)}, which makes it {really}."
  Beat { text, gist: text, speaker, chalked: [] }
}

// What a speaker's mark asks of its statement.
fn demand(carving: Carving, marks: [Verdict?], speaker: Tile) -> Text {
  verdict = mark_on(marks, speaker)
  "{judged(carving, [speaker], verdict)}, so {quoted(carving, speaker)} must be {verdict.truth}."
}

fn mark_on(marks: [Verdict?], speaker: Tile) -> Verdict {
  marks[speaker] else panic("only a marked tile makes demands")
}

// How the tiles that a speaker names are marked so far, as in "A1 and B1 are honest while C1 lies".
fn known_facts(carving: Carving, marks: [Verdict?], speaker: Tile) -> Text {
  var facts = List<Text>()
  for verdict in Verdict.all {
    tiles = carving.inscriptions[speaker].named.filter(tile => marks[tile] == verdict)
    if not tiles.is_empty() { facts.push(judged(carving, tiles, verdict)) }
  }

  facts.join(" while ")
}

// An argument by contradiction, and the proved check that decides whether one is valid.
import ./carving { Carving }
import ./grid { Tile }
import ./inference { Finding, consult, is_cracked }
import ./verdict { Verdict, completes }

// Suppose that `tile` has the verdict `supposed`, and follow what each of `steps` says in turn.
// Then the mark on `breaks_at` can't stand, so `tile` must have the opposite verdict.
pub data Argument { tile: Tile, supposed: Verdict, steps: List<Tile>, breaks_at: Tile }

// Going from one set of marks to the other rules out no reading that agrees with the carving.
pub spec fn loses_no_reading(carving: Carving, before: [Verdict?], after: [Verdict?]) -> Bool {
  after.size == before.size and every reading: List<Verdict> {
    if carving.agrees_with(reading) and completes(reading, before) { completes(reading, after) }
  }
}

// The marks, once all that follows from this speaker's statement has been added to them.
pub spec fn followed(carving: Carving, marks: [Verdict?], speaker: Tile) -> [Verdict?] {
  require speaker < marks.size and marks.size == carving.size()
  claim result.size == marks.size

  named = carving.inscriptions[speaker].named
  match consult(carving, marks, speaker) {
    :speaker_is(verdict) => marks.with_item_at(speaker, verdict)
    :rest_are(verdict) => range_list(0, marks.size)
      .map(tile => if marks[tile] is none and named.has(tile) {
        some(verdict)
      } else {
        marks[tile]
      })
    :nothing | :contradiction => marks
  }
}

// Each speaker on the path settles some open tile, until the last of them is contradicted.
pub spec fn is_dead_end(carving: Carving, marks: [Verdict?], path: [Tile]) -> Bool {
  require marks.size == carving.size()

  speaker = path.first() else return false
  if speaker >= marks.size { return false }
  match consult(carving, marks, speaker) {
    :nothing => false
    :contradiction => path.size == 1
    else => is_dead_end(carving, followed(carving, marks, speaker), path[1..])
  }
}

// The argument is about an open tile, and has no idle step on its way to the contradiction.
pub spec fn holds_up(argument: Argument, carving: Carving, marks: [Verdict?]) -> Bool {
  Argument { tile, supposed, steps, breaks_at } = argument
  marks.size == carving.size()
    and tile < marks.size
    and marks[tile] is none
    and is_dead_end(carving, marks.with_item_at(tile, supposed), steps + [breaks_at])
}

// Adds whatever marks follow from this speaker's statement.
pub fn follow(carving: Carving, edit marks: List<Verdict?>, speaker: Tile) -> ignorable Finding {
  require speaker < marks.size and marks.size == carving.size()
  claim loses_no_reading(carving, old marks, marks)
  claim result == consult(carving, old marks, speaker)
  claim marks == followed(carving, old marks, speaker)

  finding = consult(carving, marks, speaker)
  match finding {
    :speaker_is(verdict) => marks[speaker] = verdict
    :rest_are(verdict) => mark_open(edit marks, carving.inscriptions[speaker].named, verdict)
    :nothing | :contradiction => {}
  }

  finding
}

fn mark_open(edit marks: List<Verdict?>, tiles: [Tile], verdict: Verdict) {
  claim marks.size == old marks.size
  claim every tile in 0..marks.size {
    marks[tile]
      == if (old marks)[tile] is none and tiles.has(tile) {
        some(verdict)
      } else {
        (old marks)[tile]
      }
  }

  for tile in tiles {
    if marks[tile] is none { marks[tile] = verdict }
  }
}

pub fn Argument.is_valid(self, carving: Carving, marks: [Verdict?]) -> Bool {
  claim if result { rules_out(self, carving, marks) }
  claim if holds_up(self, carving, marks) { result }

  // This isn't `with_mark`, since editing its result here made carving 5% slower in a browser.
  var supposed: List<Verdict?> = copy marks
  supposed[@tile] = @supposed
  spec start = supposed
  for done, speaker in @steps {
    // A reading that fit the supposition would fit every step, and so the contradiction too.
    invariant loses_no_reading(carving, start, supposed)
    invariant if holds_up(self, carving, marks) {
      is_dead_end(carving, supposed, @steps[done..] + [@breaks_at])
    }

    follow(carving, edit supposed, speaker)
  }

  is_cracked(carving, supposed, @breaks_at)
}

// What the argument supposes is false in every reading that's still possible.
pub spec fn rules_out(argument: Argument, carving: Carving, marks: [Verdict?]) -> Bool {
  every reading: List<Verdict> {
    if carving.agrees_with(reading) and completes(reading, marks) {
      reading.get(argument.tile) == argument.supposed.opposite()
    }
  }
}

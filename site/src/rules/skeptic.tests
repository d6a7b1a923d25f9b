// Reads a hint as a doubting player would. Each beat's reasons have to be on the wall by then, and
// have to be enough, by the words of the tile that it quotes, for what it goes on to say.
import ./carving { Carving }
import ./samples { words_allow }
import ./verdict { Verdict }
import ./walkthrough { Beat }

// The marks that some words give, as in "A1 and B1 are honest while C1 lies".
pub fn marks_stated(words: Str, carving: Carving) -> List<Verdict?> {
  var marks = carving.no_marks(), subjects = List<Int>()
  for word in words.replace(",", "").replace(".", "").split(' ') {
    if word.size == 2 and word[1].is_digit() {
      subjects.push(Int(word[1] - '1') * carving.grid.columns + Int(word[0] - 'A'))
    } else if word is "honest" | "lies" | "lie" {
      for tile in subjects {
        marks[tile] = if word == "honest" { :honest } else { :lie }
      }

      subjects.clear()
    }
  }

  marks
}

fn with_chalk(take marks: List<Verdict?>, beat: Beat) -> List<Verdict?> {
  for (tile, verdict) in beat.chalked { marks[tile] = verdict }
  marks
}

// Returns the words before and after the quotation, which has to be of the speaker.
fn around_quote(beat: Beat, carving: Carving) -> (Text, Text) {
  sentence = carving.inscriptions[beat.speaker].sentence.text()
  (before, after) = beat.text.cut_text("“{sentence[..sentence.size - 1]}”")
  (before, after else panic("a beat misquotes its speaker"))
}

fn is_on_the_wall(reasons: [Verdict?], seen: [Verdict?]) -> Bool {
  every tile in 0..seen.size { reasons[tile] is none or reasons[tile] == seen[tile] }
}

table truth_of(mark: Verdict?) -> Str {
  some(:honest) => "true"
  some(:lie)    => "false"
  none          => "unknown"
}

fn check_step(beat: Beat, carving: Carving, seen: [Verdict?]) {
  (before, after) = around_quote(beat, carving)
  (middle, ending) = after.cut_text(if seen[beat.speaker] is none { " So " } else { " means " })
  reasons = marks_stated(before + middle, carving)
  outcome = marks_stated(ending else "", carving)
  expect is_on_the_wall(reasons, seen)
  expect outcome == with_chalk(carving.no_marks(), beat)
  expect marks_stated(beat.gist, carving) == outcome
  expect middle.starts_with(" is {truth_of(outcome[beat.speaker])}.")
    or middle.starts_with(" must be {truth_of(reasons[beat.speaker])}.")

  for (tile, verdict) in beat.chalked {
    var doubted = copy reasons
    doubted[tile] = verdict.opposite()
    expect not words_allow(carving, doubted, beat.speaker)
  }
}

fn check_ending(beat: Beat, carving: Carving, seen: [Verdict?]) {
  (before, after) = around_quote(beat, carving)
  reasons = marks_stated(before + after, carving)
  expect is_on_the_wall(reasons, seen) and not words_allow(carving, reasons, beat.speaker)
  expect after.starts_with(" must be {truth_of(reasons[beat.speaker])}.")
  expect after.ends_with("makes it {truth_of(reasons[beat.speaker]?.opposite())}.")
}

pub fn check_beats(beats: [Beat], carving: Carving, marks: [Verdict?]) {
  supposed = with_chalk(carving.no_marks(), beats[0])
  expect marks_stated(beats[0].text, carving) == supposed and beats[0].gist == beats[0].text

  var seen = with_chalk(marks, beats[0])
  for beat in beats[1..beats.size - 1] {
    check_step(beat, carving, seen)
    seen = with_chalk(seen, beat)
  }

  check_ending(beats[beats.size - 1], carving, seen)

  // An empty list of reasons would leave a gap, as in "Since , that means".
  expect beats.all(beat => not beat.text.contains(" ,"))
}

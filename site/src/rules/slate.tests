// A slow, plain model of the player's marks and chalk, which judges them by the tiles' words.
import ./carving { Carving }
import ./samples { marks_of, reason_by_words, words_allow }
import ./verdict { Verdict }

pub data Chalk { tile: Size, letter: u8, is_concluded: Bool = false }

// Unlike a Board, this keeps the chalk apart from the firm marks.
pub data Slate { firm: List<u8>, chalk: List<Chalk> = [], is_supposing: Bool = false }

pub fn blank_slate(size: Size) -> Slate { Slate { firm: List.filled(size, '.') } }

pub fn Slate.letters(self) -> Text {
  var letters = copy @firm
  for it in @chalk { letters[it.tile] = it.letter }
  letters.utf8_lossy()
}

pub fn Slate.with_mark(take self, tile: Size, letter: u8) -> Slate {
  if @letters()[tile] == letter { return self }
  if not @is_supposing {
    @firm[tile] = letter
  } else if @chalk.find_where(it => it.tile == tile) is some(at) {
    for later in at..@chalk.size { @chalk[later].is_concluded = false }
    if letter == '.' { @chalk.remove(at) } else { @chalk[at].letter = letter }
  } else if @firm[tile] == '.' {
    @chalk.push(Chalk { tile, letter })
  }

  self
}

// Only the firm marks that are left count, so nothing stays concluded.
pub fn Slate.taken_back(take self, tile: Size) -> Slate {
  if not @is_supposing or @firm[tile] == '.' { return self }
  @firm[tile] = '.'
  for edit it in @chalk { it.is_concluded = false }
  self
}

fn Slate.cut_to(self, count: Size) -> Slate { Slate { ..self, chalk: copy @chalk[..count] } }

fn Slate.reason_for(self, carving: Carving, tile: Size, letter: u8) -> Size? {
  verdict: Verdict = if letter == 'H' { :honest } else { :lie }
  reason_by_words(carving, marks_of(@letters()), tile, verdict)
}

pub fn Slate.reason_at(self, carving: Carving, at: Size) -> Size? {
  @cut_to(at).reason_for(carving, @chalk[at].tile, @chalk[at].letter)
}

// The guesses' places in the chalk.
pub fn Slate.guesses(self, carving: Carving) -> List<Size> {
  List
    .filled_by(@chalk.size, at => Size(at))
    .filter(at => not @chalk[at].is_concluded and @reason_at(carving, at) is none)
}

fn Slate.is_cracked(self, carving: Carving) -> Bool {
  marks = marks_of(@letters())
  any tile, mark in marks { mark is not none and not words_allow(carving, marks, tile) }
}

// Rubs out chalk from the end for as long as a crack is left. The last guess then is refuted.
pub fn Slate.refuted(self, carving: Carving) -> Size? {
  if not @is_cracked(carving) { return none }
  var count = @chalk.size
  while count > 0 and @cut_to(count - 1).is_cracked(carving) { count -= 1 }
  @cut_to(count).guesses(carving).last()
}

pub fn Slate.concluded(self, carving: Carving) -> Slate {
  at = @refuted(carving) else return self
  var next = @cut_to(at)
  is_last_guess = next.guesses(carving).is_empty()
  letter: u8 = if @chalk[at].letter == 'H' { 'L' } else { 'H' }
  next.chalk.push(Chalk { tile: @chalk[at].tile, letter, is_concluded: true })
  if is_last_guess { Slate { firm: next.letters().into_bytes() } } else { next }
}

pub fn Slate.hinted(self, carving: Carving) -> Slate {
  if not @is_supposing or @is_cracked(carving) { return self }
  var following = List<Chalk>()
  for tile, shown in @letters().bytes {
    for letter in "HL".bytes {
      if shown == '.' and @reason_for(carving, tile, letter) is not none {
        following.push(Chalk { tile, letter })
      }
    }
  }

  fresh = following.filter(it => @cut_to(0).reason_for(carving, it.tile, it.letter) is none)
  chosen = fresh.first() else following.first() else return self
  @with_mark(chosen.tile, chosen.letter)
}

// The player's work on one wall. While they're supposing, new marks are only chalked on, and can
// all be rubbed out together.
import json { Json }
import ./grid { Tile }
import ./verdict { Verdict, completes }

// `marks` includes the chalk, and `chalked` lists those tiles in the order that they were marked.
// `concluded` has the places in that list of the marks that came from refuting a guess.
pub type Board {
  pub readonly marks: List<Verdict?>,
  pub readonly is_supposing: Bool = false,
  pub readonly chalked: List<Tile> = [],
  pub readonly concluded: List<Size> = [],
}
  claim every tile in @chalked { tile < @marks.size }
  claim @is_supposing or @chalked.is_empty()
  claim every at in @concluded { at < @chalked.size }
  // While the player is supposing, no other method loses a firm mark, even one that's added later.
  claim every method except [take_back] {
    if (old self).is_supposing { loses_no_firm_mark(old self, self) }
  }
  // No move leaves a conclusion standing once its grounds are gone. Making one is for
  // conclusion.stet to justify.
  claim every method except [overturn] {
    every reading: List<Verdict> {
      if has_sound_conclusions(old self, reading) { has_sound_conclusions(self, reading) }
    }
  }

pub Board is Json

pub fn Board.new(size: Size) -> Board {
  claim result.marks.size == size and not result.is_supposing
  claim every mark in result.marks { mark is none }
  claim result.concluded.is_empty()

  Board { marks: List.filled(size, none) }
}

// A tile's mark, unless that's only chalk.
fn Board.firm_mark(self, tile: Tile) -> Verdict? {
  if @chalked.has(tile) { none } else { @marks[tile] }
}

// The claims have their own definition, so that a slip in `firm_mark` can't change what they say.
spec fn firm(board: Board, tile: Tile) -> Verdict? {
  require tile < board.marks.size

  if board.chalked.has(tile) { none } else { board.marks[tile] }
}

pub spec fn loses_no_firm_mark(before: Board, after: Board) -> Bool {
  after.marks.size == before.marks.size and every tile in 0..after.marks.size {
    firm(before, tile) is none or firm(after, tile) == firm(before, tile)
  }
}

spec fn has_same_firm_marks(before: Board, after: Board) -> Bool {
  after.marks.size == before.marks.size
    and every tile in 0..after.marks.size { firm(after, tile) == firm(before, tile) }
}

// The firm marks, and the first `count` marks in chalk.
pub spec fn marks_up_to(board: Board, count: Int) -> [Verdict?] {
  require 0 <= count <= board.chalked.size

  range_list(0, board.marks.size).map(tile => if board.chalked[..count].has(tile) {
    board.marks[tile]
  } else {
    firm(board, tile)
  })
}

// Whether the firm marks, and the first `count` in chalk, are right by this reading.
pub spec fn is_right_up_to(board: Board, count: Int, reading: [Verdict]) -> Bool {
  require 0 <= count <= board.chalked.size

  completes(reading, marks_up_to(board, count))
}

// Each concluded mark is right, provided that the marks before it are.
pub spec fn has_sound_conclusions(board: Board, reading: [Verdict]) -> Bool {
  every at in board.concluded {
    if is_right_up_to(board, at, reading) { is_right_up_to(board, at + 1, reading) }
  }
}

pub fn Board.marks_by(self, count: Size) -> List<Verdict?> {
  require count <= @chalked.size
  claim result == marks_up_to(self, count)

  List.filled_by(@marks.size, tile => if @chalked[..count].has(tile) {
    @marks[tile]
  } else {
    @firm_mark(tile)
  })
}

pub fn Board.is_locked(self, tile: Tile) -> Bool { @is_supposing and @firm_mark(tile) is not none }

pub fn Board.mark(edit self, tile: Tile, mark: Verdict?) {
  require tile < @marks.size
  claim @marks.size == old @marks.size and @is_supposing == old @is_supposing

  // The tile takes the mark, unless that would put chalk over a firm one.
  claim (@is_supposing and firm(old self, tile) is not none) or @marks[tile] == mark

  // Every other tile keeps its mark, and stays as firm or as chalk as it was.
  claim every other in 0..@marks.size {
    if other != tile {
      @marks[other] == (old @marks)[other] and @chalked.has(other) == (old @chalked).has(other)
    }
  }

  // Nothing that's done in chalk disturbs the player's firm marks.
  claim if @is_supposing { has_same_firm_marks(old self, self) }

  // A conclusion lasts until it, or any chalk before it, is changed or cleared.
  claim every at: Size {
    @concluded.has(at)
      == ((old @concluded).has(at)
        and ((mark is not none and (old @marks)[tile] == mark)
          or not (old @chalked)[..at + 1].has(tile)))
  }

  if @is_locked(tile) { return }
  if (mark is none or @marks[tile] != mark) and @chalked.find(tile) is some(changed) {
    @concluded.retain(at => at < changed)
    proof earlier_chalk_stays(@chalked, tile, changed)
  }

  @marks[tile] = mark
  if mark is none {
    @chalked.retain(other => other != tile)
  } else if @is_supposing and not @chalked.has(tile) {
    @chalked.push(tile)
  }

  // The conclusions that are left have the same marks up to them as they had.
  prove every at in @concluded {
    at < @chalked.size and @chalked[..at + 1] == (old @chalked)[..at + 1]
  }

  prove every at in @concluded {
    marks_up_to(self, at) == marks_up_to(old self, at)
      and marks_up_to(self, at + 1) == marks_up_to(old self, at + 1)
  }
}

proof fn earlier_chalk_stays(chalked: [Tile], cleared: Tile, count: Int) {
  require 0 <= count <= chalked.size and not chalked[..count].has(cleared)

  spec left = chalked.filter(other => other != cleared)
  claim count <= left.size and left[..count] == chalked[..count]

  if count > 0 { earlier_chalk_stays(chalked[1..], cleared, count - 1) }
}

// Opens a firm tile, without ending the supposition.
pub fn Board.take_back(edit self, tile: Tile) {
  require tile < @marks.size

  // Every other tile keeps its mark, and all chalk keeps its number.
  claim @marks.size == old @marks.size and @is_supposing == old @is_supposing
  claim every other in 0..@marks.size { other == tile or @marks[other] == (old @marks)[other] }
  claim @chalked == old @chalked

  claim if @is_supposing and firm(old self, tile) is not none {
    @marks[tile] is none and @concluded.is_empty()
  } else {
    identical(self, old self)
  }

  if not @is_locked(tile) { return }
  @marks[tile] = none

  // Any conclusion may have rested on that mark, and the chalk that led to it is gone.
  @concluded.clear()
}

pub fn Board.suppose(edit self) {
  claim @is_supposing and @marks == old @marks and has_same_firm_marks(old self, self)

  @is_supposing = true
}

// Gives a chalk mark the opposite verdict, as a conclusion, and rubs out all later chalk.
pub fn Board.overturn(edit self, at: Size) {
  require at < @chalked.size
  claim @is_supposing and has_same_firm_marks(old self, self)
  claim @chalked == (old @chalked)[..at + 1]
  claim @marks == marks_up_to(old self, at + 1)
    .with_item_at(@chalked[at], (old @marks)[@chalked[at]]?.opposite())
  claim every other: Size {
    @concluded.has(other) == (other == at or (other < at and (old @concluded).has(other)))
  }

  // The marks before it stay as they were.
  claim if not (old @chalked)[..at].has(@chalked[at]) {
    every count in 0..=at { marks_up_to(self, count) == marks_up_to(old self, count) }
  }

  tile = @chalked[at]
  var marks = @marks_by(at + 1)
  marks[tile] = @marks[tile]?.opposite()
  self = Board {
    marks,
    is_supposing: true,
    chalked: copy @chalked[..at + 1],
    concluded: @concluded.filter(earlier => earlier < at) + [at],
  }
}

pub fn Board.keep_chalk(edit self) {
  claim not @is_supposing and @marks == old @marks
  claim every tile in 0..@marks.size { firm(self, tile) == (old @marks)[tile] }

  self = Board { marks: @marks }
}

pub fn Board.rub_out(edit self) {
  claim not @is_supposing and has_same_firm_marks(old self, self)
  claim every tile in 0..@marks.size { @marks[tile] == firm(old self, tile) }

  self = Board { marks: List.filled_by(@marks.size, tile => @firm_mark(tile)) }
}

// A click takes a tile round its three states.
pub table mark_after(mark: Verdict?) -> Verdict? {
  none          => :honest
  some(:honest) => :lie
  some(:lie)    => none
}

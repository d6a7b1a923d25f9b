// The player's work on one wall. While they're supposing, new marks are only chalked on, and can
// all be rubbed out together.
import json { Json }
import ./grid { Tile }
import ./verdict { Verdict }

// `marks` includes the chalk, and `chalked` lists those tiles in the order that they were marked.
pub type Board {
  pub readonly marks: List<Verdict?>,
  pub readonly is_supposing: Bool = false,
  pub readonly chalked: List<Tile> = [],
}
  claim every tile in @chalked { tile < @marks.size }
  claim @is_supposing or @chalked.is_empty()

pub Board is Json

pub fn Board.new(size: Size) -> Board { Board { marks: List.filled(size, none) } }

// A tile's mark, unless that's only chalk.
fn Board.firm_mark(self, tile: Tile) -> Verdict? {
  if @chalked.has(tile) { none } else { @marks[tile] }
}

pub fn Board.is_locked(self, tile: Tile) -> Bool { @is_supposing and @firm_mark(tile) is not none }

pub fn Board.mark(edit self, tile: Tile, mark: Verdict?) {
  claim @marks.size == old @marks.size and @is_supposing == old @is_supposing
  claim (old self).is_locked(tile) or @marks[tile] == mark

  // Nothing that's done in chalk disturbs the player's firm marks.
  claim if @is_supposing {
    every other in 0..@marks.size { @firm_mark(other) == (old self).firm_mark(other) }
  }

  if @is_locked(tile) { return }
  @marks[tile] = mark
  if mark is none {
    @chalked.retain(other => other != tile)
  } else if @is_supposing and not @chalked.has(tile) {
    @chalked.push(tile)
  }
}

pub fn Board.suppose(edit self) { @is_supposing = true }

pub fn Board.keep_chalk(edit self) { self = Board { marks: @marks } }

pub fn Board.rub_out(edit self) {
  claim @marks.size == old @marks.size
  claim every tile in 0..@marks.size { @marks[tile] == (old self).firm_mark(tile) }

  self = Board { marks: List.filled_by(@marks.size, tile => @firm_mark(tile)) }
}

// A click takes a tile round its three states.
pub table mark_after(mark: Verdict?) -> Verdict? {
  none          => :honest
  some(:honest) => :lie
  some(:lie)    => none
}

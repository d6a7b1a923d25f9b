// The player's work on one wall.
import json { Json }
import ./grid { Tile }
import ./verdict { Verdict }

pub type Board { pub readonly marks: List<Verdict?> }
pub Board is Json

pub fn Board.new(size: Size) -> Board { Board { marks: List.filled(size, none) } }

pub fn Board.mark(edit self, tile: Tile, mark: Verdict?) { @marks[tile] = mark }

// A click takes a tile round its three states.
pub table mark_after(mark: Verdict?) -> Verdict? {
  none          => :honest
  some(:honest) => :lie
  some(:lie)    => none
}

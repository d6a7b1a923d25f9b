// Everything that's saved between visits.
import json { Json, RawJson }
import ./board { Board }
import ./catalog { Choice, Hour, codes_differ }

// Both fields go by a wall's code. A wall stays in `solved` even if it's started over.
pub data Journal { boards: Map<Text, Board> = Map(), solved: List<Text> = [] }
Journal is Json

// A part that can't be read is left out, so that it costs no other wall anything. Returns none if
// the save is too damaged to have parts.
pub fn read_journal(saved: Str) -> Journal? {
  claim every journal: Journal {
    if json.means(saved, journal) { result == journal }
  }

  json.try_decode<Journal>(saved) else try salvage(saved)
}

pub proof fn save_reads_back(journal: Journal) {
  claim read_journal(json.encode(journal)) == journal
}

fn salvage(saved: Str) -> Journal? {
  fields = try json.try_decode<Map<Text, RawJson>>(saved)
  boards = json.try_decode<Map<Text, RawJson>>(fields.get("boards")?.text() else "")
  solved = json.try_decode<List<RawJson>>(fields.get("solved")?.text() else "")
  if boards is none and solved is none { return none }

  var journal = Journal {}
  for code, written in boards else Map() {
    if json.try_decode<Board>(written.text()) is some(board) { journal.boards[code] = board }
  }

  journal.solved = (solved else []).filter_map(code => json.try_decode<Text>(code.text()))
  journal
}

// A saved board of the wrong size was edited by hand or by another version, so it's ignored.
pub fn Journal.board_for(self, choice: Choice, size: Size) -> Board {
  claim result.marks.size == size
  claim if @boards.get(choice.code()) is some(board) and board.marks.size == size {
    result == board
  } else {
    not result.is_supposing and every mark in result.marks { mark is none }
  }

  if @boards.get(choice.code()) is some(board) and board.marks.size == size { return board }
  Board(size)
}

spec fn is_same_under(code: Str, before: Journal, after: Journal) -> Bool {
  after.boards.get(code) == before.boards.get(code)
    and after.solved.has(code) == before.solved.has(code)
}

// Records a move that the player made from `seen` to `board`.
pub fn Journal.record(edit self, choice: Choice, seen: Board, board: Board, is_solved: Bool) {
  spec is_up_to_date = (old self).board_for(choice, seen.marks.size) == seen
  claim if is_up_to_date {
    @boards.get(choice.code()) == board
      and @solved.has(choice.code()) == (is_solved or (old @solved).has(choice.code()))
  }

  // A move never replaces marks that its player hasn't seen.
  claim if not is_up_to_date { identical(self, old self) }

  // Nothing changes under any other code, even one that this version doesn't know.
  claim every code: Text {
    if code != choice.code() { is_same_under(code, old self, self) }
  }

  // So saving one wall never touches another's marks, or whether it's solved.
  claim every other: Choice {
    if other != choice { is_same_under(other.code(), old self, self) }
  } by {
    codes_differ(other, choice)
  }

  if @board_for(choice, seen.marks.size) != seen { return }
  @boards[choice.code()] = board
  if is_solved and not @has_solved(choice) { @solved.push(choice.code()) }
}

pub fn Journal.has_solved(self, choice: Choice) -> Bool { @solved.has(choice.code()) }

pub fn Journal.unsolved_hours(self) -> List<Hour> {
  Hour.all.filter(hour => not @has_solved(:hour(hour)))
}

// The first unsolved hour after this one, or else one that was skipped.
pub fn Journal.hour_after(self, hour: Hour) -> Hour? {
  unsolved = @unsolved_hours()
  later = unsolved.first_where(other => other.number() > hour.number()) else return unsolved.first()
  later
}

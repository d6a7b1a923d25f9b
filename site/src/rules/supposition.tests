import ./catalog { Choice }
import ./samples { board_of }

// A1: A2 is honest.                        B1: A1 and C2 are both honest.
// C1: Column B holds exactly one lie.      A2: My row right of me holds only lies.
// B2: My row holds only lies.              C2: The corners are all honest.
fn second_hour() -> Carving { Choice.hour(:second).wall().carving }

// Each chalk mark's reason, or "?" for a guess.
fn standings(firm: Str, chalk: Str) -> Text {
  carving = second_hour()
  board = board_of(carving, firm, chalk)
  List
    .filled_by(board.chalked.size, at => match standing_of(carving, board, at) {
      some(:guess) => "?"
      some(:follows(reason)) => carving.grid.label(reason)
      some(:concluded) => "concluded"
      none => "none"
    })
    .join(" ")
}

test standings {
  "", "B1H A1H C2H A2H C1L" => "? B1 B1 A1 ?"
  "", "A1H C2H A2H"         => "? ? A1"
  "", "A1L C1H B1L B2L"     => "? ? B1 B2"
  "", "B2L C2H A1H A2H"     => "B2 ? C2 A1"
  ".H", "A1H C2H A2H"       => "B1 B1 A1"
}

test "a mark that's changed keeps its number, and the later ones are judged afresh" {
  expect standings("", "B1H A1H B1L") == "? ?"
  expect standings("", "A1H A2H A1L") == "? ?"
}

test "a hint prefers a mark that the firm marks alone don't give" {
  // B2 lies whatever is marked. But once A2 lies, B2 would be a paradox unless C2 is honest.
  expect next_chalk(second_hour(), board_of(second_hour(), "", "")) == (4, :lie)
  expect next_chalk(second_hour(), board_of(second_hour(), "", "A1L B1L A2L")) == (5, :honest)
}

// What the sphinx says of the player's chalk.
import ./board { Board }
import ./carving { Carving }
import ./conclusion { Conclusion }
import ./grid { Tile }
import ./narration { judged, quoted }
import ./supposition { standing_of }
import ./verdict { Verdict }

// That a chalk mark is a guess, or why it isn't.
pub fn remark_on(carving: Carving, board: Board, at: Size) -> Text? {
  tile = board.chalked[at]
  verdict = try board.marks[tile]
  stated = judged(carving, [tile], verdict)
  match try standing_of(carving, board, at) {
    :guess => "It’s a guess that {stated}. No tile forces that."
    :concluded => "We concluded that {stated}, since the opposite led to a crack."
    :follows(reason) =>
      "It follows that {stated}. {objection(carving, board.marks_by(at), tile, verdict, reason)}"
  }
}

// What would go wrong with the reason, if the tile had the opposite verdict.
fn objection(
  carving: Carving,
  before: [Verdict?],
  tile: Tile,
  verdict: Verdict,
  reason: Tile,
) -> Text {
  words = quoted(carving, reason)
  if reason == tile {
    doubt = if verdict == :honest { "lied" } else { "were honest" }
    "If it {doubt}, its words {words} would be {verdict.truth}."
  } else if before[reason] is some(mark) {
    "{judged(carving, [reason], mark)}, and otherwise its words {words} would be {mark.opposite().truth}."
  } else {
    "Otherwise {carving.grid.label(reason)}, which says {words}, could be neither honest nor a lie."
  }
}

// What a cracked wall shows. `cracks` is how many tiles have cracked.
pub fn upshot_of_cracks(carving: Carving, conclusion: Conclusion?, cracks: Size) -> Text {
  some(Conclusion { tile, verdict, is_firm, .. }) = conclusion
    else return "It took no guess to crack the wall, so one of your firm marks must be wrong."

  evidence = if cracks == 1 { "That" } else { "The earliest crack" }
  proviso = if is_firm { "" } else { ", given the chalk before it" }
  "{evidence} refutes your guess that {judged(carving, [tile], verdict.opposite())}{proviso}."
}

pub fn conclusion_label(carving: Carving, conclusion: Conclusion) -> Text {
  "So {judged(carving, [conclusion.tile], conclusion.verdict)}"
}

// Helpers with which the page tests play.
import test_tabs { BrowserTab, css }

pub fn stone(label: Str) -> Text { css(".stone[aria-label^='{label},']") }

// The marks that the wall shows: "H" for honest, "L" for a lie and "." for an open tile.
pub fn shown_marks(tab: BrowserTab) -> Text {
  var letters = ""
  for tile in 0..tab.count(css(".stone")) {
    mark = tab.attribute(css("#tile-{tile}"), "data-mark")
    letters += if mark == "honest" { "H" } else if mark == "lie" { "L" } else { "." }
  }

  letters
}

// Clicks open tiles until they have these marks.
pub fn enter_marks(tab: BrowserTab, letters: Str) {
  for tile, letter in letters.bytes {
    if letter != '.' { tab.click(css("#tile-{tile}")) }
    if letter == 'L' { tab.click(css("#tile-{tile}")) }
  }
}

pub fn is_won(tab: BrowserTab) -> Bool { tab.is_visible("The wall agrees with itself.") }

// The words of each notice that's showing, without the "×" of its button.
pub fn notices(tab: BrowserTab) -> List<Text> {
  tab.texts(css(".toast")).map(words => words.replace(" ×", ""))
}

// Gives open tiles these marks in turn, written as in "B1H A1L".
pub fn chalk(tab: BrowserTab, marks: Str) {
  for word in marks.words() {
    if word[2] == 'H' { tab.click(stone(word[..2])) } else { tab.right_click(stone(word[..2])) }
  }
}

// The tiles that are drawn as guesses, which a screen reader has to hear as guesses too.
pub fn guesses(tab: BrowserTab) -> List<Text> {
  drawn = tab.texts(css(".guess .label"))
  expect tab.texts(css("[aria-label*=', in chalk, a guess'] .label")) == drawn
  drawn
}

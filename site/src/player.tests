// Helpers with which the page tests play.
import test_tabs { BrowserTab, css }

pub fn stone(label: Str) -> Text { css(".stone[aria-label^='{label},']") }

// The marks that the wall shows: "H" for honest, "L" for a lie and "." for an open tile.
pub fn shown_marks(tab: BrowserTab) -> Text {
  var letters = ""
  for tile in 0..tab.count(css(".stone")) {
    mark = tab.attribute(css("#tile-{tile}"), "data-mark")
    letters += if mark == "honest" { "H" } else if mark == "lie" { "L" } else { "." }
  }

  letters
}

// Clicks open tiles until they have these marks.
pub fn enter_marks(tab: BrowserTab, letters: Str) {
  for tile, letter in letters.bytes {
    if letter != '.' { tab.click(css("#tile-{tile}")) }
    if letter == 'L' { tab.click(css("#tile-{tile}")) }
  }
}

pub fn is_won(tab: BrowserTab) -> Bool { tab.is_visible("The wall agrees with itself.") }

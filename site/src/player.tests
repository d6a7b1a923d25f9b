// Helpers with which the page tests play.
import test_tabs { BrowserTab, css, open_blank_tab, open_tab, wait }

// What the player presses with.
pub type Pointer = mouse | finger

// For a finger, the device has a touch screen, which makes the page's buttons larger.
pub fn open_for(pointer: Pointer, code: Str, width: Int = 1280, height: Int = 800) -> BrowserTab {
  tab = open_blank_tab()
  if pointer == :finger { tab.add_touch_screen() }
  tab.resize(width, height)
  tab.visit("/?wall={code}")
  tab
}

pub fn stone(label: Str) -> Text { css(".stone[aria-label^='{label},']") }

// The marks that the wall shows: "H" for honest, "L" for a lie and "." for an open tile.
pub fn shown_marks(tab: BrowserTab) -> Text {
  var letters = ""
  for tile in 0..tab.count(css(".stone")) {
    mark = tab.attribute(css("#tile-{tile}"), "data-mark")
    letters += if mark == "honest" { "H" } else if mark == "lie" { "L" } else { "." }
  }

  letters
}

// Clicks open tiles until they have these marks.
pub fn enter_marks(tab: BrowserTab, letters: Str) {
  for tile, letter in letters.bytes {
    if letter != '.' { tab.click(css("#tile-{tile}")) }
    if letter == 'L' { tab.click(css("#tile-{tile}")) }
  }
}

pub fn is_won(tab: BrowserTab) -> Bool { tab.is_visible("The wall agrees with itself.") }

// The words of each notice that's showing, without the "×" of its button.
pub fn notices(tab: BrowserTab) -> List<Text> {
  tab.texts(css(".toast")).map(words => words.replace(" ×", ""))
}

// Gives open tiles these marks in turn, written as in "B1H A1L".
pub fn mark_in_turn(tab: BrowserTab, marks: Str, pointer: Pointer = :mouse) {
  for word in marks.words() {
    (tile, is_honest) = (stone(word[..2]), word[2] == 'H')
    match pointer {
      :mouse => if is_honest { tab.click(tile) } else { tab.right_click(tile) }
      // A tile's first tap only reads it.
      :finger => for _ in 0..if is_honest { 2 } else { 3 } { tab.tap(tile) }
    }
  }
}

// Presses a button this far down its height, after a pause that makes it no double press.
pub fn press_at(tab: BrowserTab, button: Str, depth: F64, pointer: Pointer) {
  wait(1s)
  box = tab.bounding_box(button)
  (x, y) = (box.width / 2.0, box.height * depth)
  match pointer {
    :mouse => {
      tab.point_at(button, x, y)
      tab.pointer_down()
      tab.pointer_up()
    }
    :finger => {
      tab.finger_down(button, x, y)
      tab.finger_up()
    }
  }
}

// The tiles that are drawn as guesses, which a screen reader has to hear as guesses too.
pub fn guesses(tab: BrowserTab) -> List<Text> {
  drawn = tab.texts(css(".guess .label"))
  expect tab.texts(css("[aria-label*=', in chalk, a guess'] .label")) == drawn
  drawn
}

pub fn suppose_on(code: Str, firm: Str, marks: Str) -> BrowserTab {
  tab = open_tab("/?wall={code}")
  enter_marks(tab, firm)
  tab.click("Suppose")
  mark_in_turn(tab, marks)
  tab
}

pub fn is_supposing(tab: BrowserTab) -> Bool { tab.is_visible("Rub it out") }

pub fn said_of_chalk(tab: BrowserTab) -> Text { tab.texts(css(".remark")).join(" ") }

// Each chalk mark's number and tile, in reading order, as in "2 A1 1 B1".
pub fn numbers(tab: BrowserTab) -> Text {
  tab.texts(css(".chalk-number, .chalked .label")).join(" ")
}

pub fn conclusions(tab: BrowserTab) -> List<Text> { tab.texts(css(".conclude")) }

pub const blame = "It took no guess to crack the wall, so one of your firm marks must be wrong."

pub const dead_end = "Nothing more follows. You may guess again, or rub it out."

pub fn solve_by_hints(tab: BrowserTab) {
  while tab.count(css(".gilded")) == 0 { tab.press("h") }
}

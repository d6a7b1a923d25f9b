// The hints that the sphinx talks through.
import random
import test_tabs { BrowserTab, css, open_tab }
import ./player { enter_marks, is_won, open_for, shown_marks, stone }

with test_tabs

test "a hint chalks its supposition, breaks it, and marks the opposite" {
  tab = open_tab("/")
  tab.click("Hint")
  expect tab.texts(css(".beats li")) == ["Suppose that A2 is honest."]
  expect shown_marks(tab) == "..H." and tab.texts(css(".chalked .label")) == ["A2"]
  expect tab.count(css(".cracked")) == 0

  tab.click("And then?")
  expect tab.is_visible("That’s a contradiction, so A2 lies.")
  expect tab.texts(css(".cracked .label")) == ["A2"]
  expect tab.texts(css(".named .label")) == ["A2", "B2"]

  tab.click("Mark A2")
  expect shown_marks(tab) == "..L." and tab.count(css(".chalked, .cracked, .beats")) == 0
}

test "a click on the tile that a hint has settled takes its advice, as one move" {
  (code, label, conclusion, marks) =
    each(("hour-1", "A2", "A2 lies", "..L."), ("hour-5", "C1", "C1 is honest", "..H......"))
  tab = open_tab("/?wall={code}")
  for button in ["Hint", "And then?"] { tab.click(button) }
  expect tab.is_visible("That’s a contradiction, so {conclusion}.")
  tab.click(stone(label))
  expect shown_marks(tab) == marks and tab.count(css(".chalked, .cracked, .beats")) == 0
  tab.click("Undo")
  expect shown_marks(tab) == ".".repeat(marks.size) and tab.is_disabled("Undo")
}

test "a finger's first tap on that tile leaves the hint open, and its second takes the advice" {
  tab = open_for(:finger, "hour-1")
  for target in ["Hint", "And then?", stone("A2")] { tab.tap(target) }
  expect tab.is_visible("Mark A2")
  tab.tap(stone("A2"))
  expect shown_marks(tab) == "..L." and tab.count(css(".chalked, .cracked, .beats")) == 0
}

test "while a hint only supposes, a click on its tile marks it honest" {
  tab = open_tab("/")
  tab.click("Hint")
  tab.click(stone("A2"))
  expect shown_marks(tab) == "..H." and tab.count(css(".chalked, .beats")) == 0
  expect tab.texts(css(".cracked .label")) == ["A2"]
}

test "a hint can go back, and closing it leaves the wall as it was" {
  tab = open_tab("/")
  for button in ["Hint", "And then?", "Back"] { tab.click(button) }
  expect tab.count(css(".beats li")) == 1 and tab.count(css(".cracked")) == 0
  tab.click("Close")
  expect shown_marks(tab) == "...."
}

test "marking a tile interrupts a hint, and the next one starts from the new marks" {
  tab = open_tab("/")
  tab.click("Hint")
  tab.click("And then?")
  tab.right_click(stone("A2"))
  expect shown_marks(tab) == "..L." and tab.count(css(".beats")) == 0
  tab.click("Hint")
  expect tab.texts(css(".beats li")) == ["Suppose that B2 lies."]
  expect tab.is_visible("Now read A2. Can you see where this leads?")
}

test "a hint names the wrong marks, and clears only those" {
  tab = open_tab("/")
  enter_marks(tab, "LHL.")
  tab.click("Hint")
  expect tab.is_visible("I can’t reason from a wrong mark, and you have misjudged A1 and B1.")
  expect tab.texts(css(".cracked .label")) == ["A1", "B1"]
  tab.click("Clear 2 marks")
  expect shown_marks(tab) == "..L."
}

test "hints alone solve a wall" {
  tab = open_tab("/")
  for label in ["A2", "B2", "A1", "B1"] {
    for button in ["Hint", "And then?", "Mark {label}"] { tab.click(button) }
  }

  expect is_won(tab) and tab.is_disabled("Hint")
}

// Presses a tile by the mouse, Enter or Space.
fn press_somehow(edit rng: random.Rng, tab: BrowserTab, tile: Int) {
  match rng.below(3) {
    0 => tab.click(css("#tile-{tile}"))
    1 => tab.press_in(css("#tile-{tile}"), "enter")
    else => tab.press_in(css("#tile-{tile}"), "space")
  }
}

// Returns whether the hint has reached its conclusion.
fn hear_beats(tab: BrowserTab, beats: Int) -> Bool {
  tab.click("Hint")
  for _ in 1..beats {
    if tab.is_visible("And then?") { tab.click("And then?") }
  }

  tab.count(css(".summing-up")) == 1
}

test "a hint changes what a press does only to the tile that it has settled, which it marks rightly" {
  set_time_limit(120s)
  solution = "HLLHLL"
  tab = open_tab("/?wall=hour-2")
  var rng = random.new(each(0..3))
  while not is_won(tab) {
    var marks = shown_marks(tab).into_bytes()
    tab.click("Hint")
    id = tab.attribute(css(".chalked"), "id")
    argued = id?.strip_prefix("tile-")?.to_int() else panic("the hint chalked no tile")
    tab.click("Close")

    // First a press that may be early, or on some other tile, and is undone.
    has_concluded = hear_beats(tab, rng.between(1, 3))
    is_elsewhere = has_concluded or rng.below(2) == 0
    tile = if is_elsewhere { (argued + rng.between(1, 5)) % 6 } else { argued }
    press_somehow(edit rng, tab, tile)
    var cycled = copy marks
    cycled[tile] = if marks[tile] == '.' { 'H' } else if marks[tile] == 'H' { 'L' } else { '.' }
    expect shown_marks(tab) == cycled.utf8_lossy()
    tab.click("Undo")

    expect hear_beats(tab, 6)
    press_somehow(edit rng, tab, argued)
    marks[argued] = solution[argued]
    expect shown_marks(tab) == marks.utf8_lossy()
      and tab.count(css(".chalked, .cracked, .beats")) == 0
  }
}

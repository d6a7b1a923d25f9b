// A tap or a click presses the button that it began on, though it leaves a tile as it does so.
import random
import test_tabs { BrowserTab, css, role }
import ./player { mark_in_turn, open_for, press_at, shown_marks, stone }

with test_tabs

test "on a tablet held sideways, one tap presses her button after a tile has been read" {
  set_time_limit(120s)
  (button, marks, chalked) = each(("So C2 lies", "H....L", "A1 C2"), ("Rub it out", "......", ""))
  tab = open_for(:finger, "hour-2", width: 1024, height: each(660, 600))
  tab.tap("Suppose")
  mark_in_turn(tab, "A1H C2H A2H", pointer: :finger)
  tab.tap(stone("A1"))
  press_at(tab, button, 0.5, :finger)
  expect shown_marks(tab) == marks and tab.texts(css(".chalked .label")).join(" ") == chalked
  expect tab.is_visible("Keep it") == (chalked != "")
}

test "on a tablet held sideways, one tap takes back a mark" {
  set_time_limit(120s)
  tab = open_for(:finger, "hour-9", width: 1024, height: 700)
  mark_in_turn(tab, "A1H C2H D3H B4H C4H D4H C3L", pointer: :finger)
  tab.tap("Suppose")
  mark_in_turn(tab, "C1H A2H B1H", pointer: :finger)
  for _ in 0..2 { tab.tap(stone("C3")) }
  expect shown_marks(tab) == "HHH.H.H...LH.HHH"
  press_at(tab, "Take back C3", 0.5, :finger)
  expect shown_marks(tab) == "HHH.H.H....H.HHH"
}

fn marks_and_words(tab: BrowserTab) -> Text {
  "{shown_marks(tab)} {tab.texts(css(".speech")).join(" ")}"
}

fn reverse_press(tab: BrowserTab, button: Str) {
  tab.press(if button == "Undo" { "ctrl+shift+z" } else { "ctrl+z" })
}

// In both positions, she has more to say of some tiles than of others.
test "in any window and after any tile, a tap or a click does just what Enter on that button does" {
  set_time_limit(120s)
  (code, firm, chalked, buttons) = each(
    ("hour-2", "C1L", "A1H C2H A2H", "Take back C1,Keep it,Rub it out,So C2 lies,Undo"),
    ("hour-1", "B1L A2L B2L", "", "Suppose,Undo,Start over"),
  )
  tab = open_for(:finger, code, width: 1024, height: 768)
  tab.set_reduced_motion(true)
  mark_in_turn(tab, firm, pointer: :finger)
  if chalked != "" { tab.tap("Suppose") }
  mark_in_turn(tab, chalked, pointer: :finger)

  var rng = random.new(1)
  labels = "{firm} {chalked}".words().list().map(word => word[..2])
  for name in buttons.split(',') {
    button = role(:button, name)
    if name == "Take back C1" { tab.press_in(stone("C1"), "t") }
    tab.press_in(button, "enter")
    pressed = marks_and_words(tab)
    reverse_press(tab, name)

    for turn in 0..4 {
      tab.resize(rng.between(320, 1400), rng.between(390, 750))
      if name == "Take back C1" { tab.press_in(stone("C1"), "t") }
      tab.focus(stone(labels[rng.below(labels.size)]))

      // A press at a button's edge misses if it moves at all.
      depth = if turn % 2 == 0 { 0.05 } else { 0.95 }
      press_at(tab, button, depth, if turn < 2 { :finger } else { :mouse })
      expect marks_and_words(tab) == pressed
      reverse_press(tab, name)
    }
  }
}

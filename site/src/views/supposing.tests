import random
import test_tabs { BrowserTab, css, role }
import ../player { mark_in_turn, open_for, press_at, shown_marks, stone }

with test_tabs

fn are_buttons_in_view(tab: BrowserTab, width: Int, height: Int) -> Bool {
  buttons = tab.bounding_boxes(css(".speech button, .tools button"))
  buttons.size >= 7
    and buttons.all(
      it => it.x >= 0.0
        and it.x + it.width <= F64(width)
        and it.y >= 0.0
        and it.y + it.height <= F64(height)
    )
}

// The tools are the top of the dock.
fn is_wall_in_view(tab: BrowserTab) -> Bool {
  dock = tab.bounding_box(css(".tools")).y
  tab.bounding_boxes(css(".stone")).all(tile => tile.y >= 0.0 and tile.y + tile.height <= dock)
}

test "on a phone, the largest wall and her buttons stay in view, and no tile moves" {
  set_time_limit(120s)
  tab = open_for(:finger, "hour-12", width: 390, height: 750)
  tab.tap("Suppose")
  places = tab.bounding_boxes(css(".stone"))
  for _ in 0..2 { tab.tap(stone("C2")) }
  expect tab.texts(css(".speech button")) == ["Keep it", "Rub it out", "So C2 lies"]
  expect is_wall_in_view(tab) and are_buttons_in_view(tab, 390, 750)
  expect tab.bounding_boxes(css(".stone")) == places

  tab.tap(stone("C2"))
  expect tab.name_of(stone("C2")) == "C2, lie, in chalk: E5 and I both lie."
  expect tab.is_enabled("Hint") and are_buttons_in_view(tab, 390, 750)
  expect tab.bounding_boxes(css(".stone")) == places

  tab.reload()
  expect is_wall_in_view(tab) and are_buttons_in_view(tab, 390, 750)
}

test "in any window, her buttons stay in view and the wall stays still, whatever she says" {
  set_time_limit(120s)
  (code, width, height) = each(
    ("hour-2", 390, 750),
    ("hour-12", 360, 640),
    ("hour-12", 320, 568),
    ("hour-8", 844, 390),
    ("hour-8", 932, 430),
    ("hour-2", 870, 520),
  )
  tab = open_for(:finger, code, width: width, height: height)
  tab.set_reduced_motion(true)
  tab.tap("Suppose")
  tab.press("right")
  places = tab.bounding_boxes(css(".stone"))

  for key in ["f", "h", "h", "h", "h", "t", "h", "h"] {
    if key == "h" and tab.is_disabled("Hint") { continue }
    tab.press(key)
    expect are_buttons_in_view(tab, width, height) and tab.bounding_boxes(css(".stone")) == places
    expect tab.bounding_box(css(".words")).height >= 38.0
  }
}

test "on a phone, a mark is taken back with the largest wall and every button in view" {
  set_time_limit(120s)
  tab = open_for(:finger, "hour-12", width: 390, height: 750)
  for target in [stone("E5"), stone("E5"), "Suppose", stone("C2"), stone("C2")] { tab.tap(target) }
  (places, words) = (tab.bounding_boxes(css(".stone")), tab.bounding_box(css(".words")))
  tab.tap(stone("E5"))
  expect not tab.is_visible("Take back E5") and tab.bounding_boxes(css(".stone")) == places

  for _ in 0..2 {
    tab.tap(stone("E5"))
    expect tab.name_of(stone("E5")).starts_with("E5, honest:")
    expect tab.texts(css(".speech button"))
      == ["Take back E5", "Keep it", "Rub it out", "So C2 lies"]
    expect is_wall_in_view(tab) and are_buttons_in_view(tab, 390, 750)
    expect tab.bounding_boxes(css(".stone")) == places and tab.bounding_box(css(".words")) == words
  }

  tab.tap("Take back E5")
  expect tab.name_of(stone("E5")).starts_with("E5, open:")
  expect tab.name_of(stone("C2")).starts_with("C2, honest, in chalk")
  expect tab.bounding_boxes(css(".stone")) == places
}

test "in any window, “Take back” fits beside her longest conclusion, and moves no tile" {
  set_time_limit(120s)
  (width, height) = each((320, 568), (360, 640), (844, 390), (932, 430), (870, 520), (1280, 800))
  tab = open_for(:finger, "hour-2", width: width, height: height)
  tab.set_reduced_motion(true)
  for key in ["right", "right", "right", "f", "left", "left", "s", "t", "down", "f", "up"] {
    tab.press(key)
  }

  for key in ["right", "right"] { tab.press(key) }
  places = tab.bounding_boxes(css(".stone"))
  tab.press("t")
  expect tab.texts(css(".take-back, .conclude")) == ["Take back C1", "So A2 is honest"]
  expect are_buttons_in_view(tab, width, height) and tab.bounding_boxes(css(".stone")) == places
  expect not tab.overflows_horizontally(css(".speech footer"))
  expect tab.bounding_boxes(css(".speech button")).all(button => button.height <= 44.0)
  expect tab.bounding_box(css(".words")).height >= 38.0

  tab.tap("Take back C1")
  expect tab.name_of(stone("C1")).starts_with("C1, open:")
  expect tab.bounding_boxes(css(".stone")) == places
}

test "on a small phone, the wall can be brought out from under her buttons, which stay in view" {
  set_time_limit(120s)
  tab = open_for(:finger, "hour-12", width: 360, height: 560)
  tab.tap("Suppose")
  expect 0.0 <= tab.bounding_box(stone("A1")).y <= 6.0 and not is_wall_in_view(tab)
  for _ in 0..5 { tab.press("down") }
  last = tab.bounding_box(stone("A5"))
  expect last.y + last.height <= tab.bounding_box(css(".tools")).y
  tab.scroll_by(stone("A5"), 0.0, -1000.0)
  expect tab.bounding_box(css(".page")).y == 0.0 and are_buttons_in_view(tab, 360, 560)
}

test "a notice doesn't cover her buttons, Hint or the wall" {
  set_time_limit(120s)
  tab = open_for(:finger, "hour-12", width: 390, height: 750)
  for target in [stone("A1"), stone("A1"), "Suppose"] { tab.tap(target) }

  // A broken link opens the first hour that isn't solved.
  saved = tab.stored(:local, "journal") else ""
  solved = List.filled_by(11, it => `"hour-` + "{it + 1}" + `"`).join(",")
  tab.store(:local, "journal", saved.replace(`"solved":[]`, `"solved":[` + solved + "]"))
  tab.visit("/?wall=nowhere")
  for _ in 0..2 { tab.tap(stone("A1")) }
  expect tab.is_visible("That link names no wall, so here is another.")
  expect tab.is_visible("Take back A1") and tab.count(css(".stone")) == 25
  notices = tab.bounding_box(css(".notices"))
  expect not tab.bounding_boxes(css("main button")).any(button => button.overlaps(notices))
}

test "on a tablet held sideways, one tap presses her button after a tile has been read" {
  set_time_limit(120s)
  (button, marks, chalked) = each(("So C2 lies", "H....L", "A1 C2"), ("Rub it out", "......", ""))
  tab = open_for(:finger, "hour-2", width: 1024, height: each(660, 600))
  tab.tap("Suppose")
  mark_in_turn(tab, "A1H C2H A2H", pointer: :finger)
  tab.tap(stone("A1"))
  press_at(tab, button, 0.5, :finger)
  expect shown_marks(tab) == marks and tab.texts(css(".chalked .label")).join(" ") == chalked
  expect tab.is_visible("Keep it") == (chalked != "")
}

test "on a tablet held sideways, one tap takes back a mark" {
  set_time_limit(120s)
  tab = open_for(:finger, "hour-9", width: 1024, height: 700)
  mark_in_turn(tab, "A1H C2H D3H B4H C4H D4H C3L", pointer: :finger)
  tab.tap("Suppose")
  mark_in_turn(tab, "C1H A2H B1H", pointer: :finger)
  for _ in 0..2 { tab.tap(stone("C3")) }
  expect shown_marks(tab) == "HHH.H.H...LH.HHH"
  press_at(tab, "Take back C3", 0.5, :finger)
  expect shown_marks(tab) == "HHH.H.H....H.HHH"
}

fn marks_and_words(tab: BrowserTab) -> Text {
  "{shown_marks(tab)} {tab.texts(css(".speech")).join(" ")}"
}

fn reverse_press(tab: BrowserTab, button: Str) {
  tab.press(if button == "Undo" { "ctrl+shift+z" } else { "ctrl+z" })
}

// In both positions, she has more to say of some tiles than of others.
test "in any window and after any tile, a tap or a click does just what Enter on that button does" {
  set_time_limit(120s)
  (code, firm, chalked, buttons) = each(
    ("hour-2", "C1L", "A1H C2H A2H", "Take back C1,Keep it,Rub it out,So C2 lies,Undo"),
    ("hour-1", "B1L A2L B2L", "", "Suppose,Undo,Start over"),
  )
  tab = open_for(:finger, code, width: 1024, height: 768)
  tab.set_reduced_motion(true)
  mark_in_turn(tab, firm, pointer: :finger)
  if chalked != "" { tab.tap("Suppose") }
  mark_in_turn(tab, chalked, pointer: :finger)

  var rng = random.new(1)
  labels = "{firm} {chalked}".words().list().map(word => word[..2])
  for name in buttons.split(',') {
    button = role(:button, name)
    if name == "Take back C1" { tab.press_in(stone("C1"), "t") }
    tab.press_in(button, "enter")
    pressed = marks_and_words(tab)
    reverse_press(tab, name)

    for turn in 0..4 {
      tab.resize(rng.between(320, 1400), rng.between(390, 750))
      if name == "Take back C1" { tab.press_in(stone("C1"), "t") }
      tab.focus(stone(labels[rng.below(labels.size)]))

      // A press at a button's edge misses if it moves at all.
      depth = if turn % 2 == 0 { 0.05 } else { 0.95 }
      press_at(tab, button, depth, if turn < 2 { :finger } else { :mouse })
      expect marks_and_words(tab) == pressed
      reverse_press(tab, name)
    }
  }
}

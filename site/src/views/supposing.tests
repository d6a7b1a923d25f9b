// The layout while the player supposes. What she says and does then is in ../chalk.tests.
import test_tabs { BrowserTab, css }
import ../player { open_for, stone }

with test_tabs

fn are_buttons_in_view(tab: BrowserTab, width: Int, height: Int) -> Bool {
  buttons = tab.bounding_boxes(css(".speech button, .tools button"))
  buttons.size >= 7
    and buttons.all(
      it => it.x >= 0.0
        and it.x + it.width <= F64(width)
        and it.y >= 0.0
        and it.y + it.height <= F64(height)
    )
}

// The tools are the top of the dock.
fn is_wall_in_view(tab: BrowserTab) -> Bool {
  dock = tab.bounding_box(css(".tools")).y
  tab.bounding_boxes(css(".stone")).all(tile => tile.y >= 0.0 and tile.y + tile.height <= dock)
}

test "on a phone, the largest wall and her buttons stay in view, and no tile moves" {
  set_time_limit(120s)
  tab = open_for(:finger, "hour-12", width: 390, height: 750)
  tab.tap("Suppose")
  places = tab.bounding_boxes(css(".stone"))
  for _ in 0..2 { tab.tap(stone("C2")) }
  expect tab.texts(css(".speech button")) == ["Keep it", "Rub it out", "So C2 lies"]
  expect is_wall_in_view(tab) and are_buttons_in_view(tab, 390, 750)
  expect tab.bounding_boxes(css(".stone")) == places

  tab.tap(stone("C2"))
  expect tab.name_of(stone("C2")) == "C2, lie, in chalk: E5 and I both lie."
  expect tab.is_enabled("Hint") and are_buttons_in_view(tab, 390, 750)
  expect tab.bounding_boxes(css(".stone")) == places

  tab.reload()
  expect is_wall_in_view(tab) and are_buttons_in_view(tab, 390, 750)
}

test "in any window, her buttons stay in view and the wall stays still, whatever she says" {
  set_time_limit(120s)
  (code, width, height) = each(
    ("hour-2", 390, 750),
    ("hour-12", 360, 640),
    ("hour-12", 320, 568),
    ("hour-8", 844, 390),
    ("hour-8", 932, 430),
    ("hour-2", 870, 520),
  )
  tab = open_for(:finger, code, width: width, height: height)
  tab.set_reduced_motion(true)
  tab.tap("Suppose")
  tab.press("right")
  places = tab.bounding_boxes(css(".stone"))

  for key in ["f", "h", "h", "h", "h", "t", "h", "h"] {
    if key == "h" and tab.is_disabled("Hint") { continue }
    tab.press(key)
    expect are_buttons_in_view(tab, width, height) and tab.bounding_boxes(css(".stone")) == places
    expect tab.bounding_box(css(".words")).height >= 38.0
  }
}

test "on a phone, a mark is taken back with the largest wall and every button in view" {
  set_time_limit(120s)
  tab = open_for(:finger, "hour-12", width: 390, height: 750)
  for target in [stone("E5"), stone("E5"), "Suppose", stone("C2"), stone("C2")] { tab.tap(target) }
  (places, words) = (tab.bounding_boxes(css(".stone")), tab.bounding_box(css(".words")))
  tab.tap(stone("E5"))
  expect not tab.is_visible("Take back E5") and tab.bounding_boxes(css(".stone")) == places

  for _ in 0..2 {
    tab.tap(stone("E5"))
    expect tab.name_of(stone("E5")).starts_with("E5, honest:")
    expect tab.texts(css(".speech button"))
      == ["Take back E5", "Keep it", "Rub it out", "So C2 lies"]
    expect is_wall_in_view(tab) and are_buttons_in_view(tab, 390, 750)
    expect tab.bounding_boxes(css(".stone")) == places and tab.bounding_box(css(".words")) == words
  }

  tab.tap("Take back E5")
  expect tab.name_of(stone("E5")).starts_with("E5, open:")
  expect tab.name_of(stone("C2")).starts_with("C2, honest, in chalk")
  expect tab.bounding_boxes(css(".stone")) == places
}

test "in any window, “Take back” fits beside her longest conclusion, and moves no tile" {
  set_time_limit(120s)
  (width, height) = each((320, 568), (360, 640), (844, 390), (932, 430), (870, 520), (1280, 800))
  tab = open_for(:finger, "hour-2", width: width, height: height)
  tab.set_reduced_motion(true)
  for key in ["right", "right", "right", "f", "left", "left", "s", "t", "down", "f", "up"] {
    tab.press(key)
  }

  for key in ["right", "right"] { tab.press(key) }
  places = tab.bounding_boxes(css(".stone"))
  tab.press("t")
  expect tab.texts(css(".take-back, .conclude")) == ["Take back C1", "So A2 is honest"]
  expect are_buttons_in_view(tab, width, height) and tab.bounding_boxes(css(".stone")) == places
  expect not tab.overflows_horizontally(css(".speech footer"))
  expect tab.bounding_boxes(css(".speech button")).all(button => button.height <= 44.0)
  expect tab.bounding_box(css(".words")).height >= 38.0

  tab.tap("Take back C1")
  expect tab.name_of(stone("C1")).starts_with("C1, open:")
  expect tab.bounding_boxes(css(".stone")) == places
}

test "on a small phone, the wall can be brought out from under her buttons, which stay in view" {
  set_time_limit(120s)
  tab = open_for(:finger, "hour-12", width: 360, height: 560)
  tab.tap("Suppose")
  expect 0.0 <= tab.bounding_box(stone("A1")).y <= 6.0 and not is_wall_in_view(tab)
  for _ in 0..5 { tab.press("down") }
  last = tab.bounding_box(stone("A5"))
  expect last.y + last.height <= tab.bounding_box(css(".tools")).y
  tab.scroll_by(stone("A5"), 0.0, -1000.0)
  expect tab.bounding_box(css(".page")).y == 0.0 and are_buttons_in_view(tab, 360, 560)
}

test "a notice doesn't cover her buttons, Hint or the wall" {
  set_time_limit(120s)
  tab = open_for(:finger, "hour-12", width: 390, height: 750)
  for target in [stone("A1"), stone("A1"), "Suppose"] { tab.tap(target) }

  // A broken link opens the first hour that isn't solved.
  saved = tab.stored(:local, "journal") else ""
  solved = List.filled_by(11, it => `"hour-` + "{it + 1}" + `"`).join(",")
  tab.store(:local, "journal", saved.replace(`"solved":[]`, `"solved":[` + solved + "]"))
  tab.visit("/?wall=nowhere")
  for _ in 0..2 { tab.tap(stone("A1")) }
  expect tab.is_visible("That link names no wall, so here is another.")
  expect tab.is_visible("Take back A1") and tab.count(css(".stone")) == 25
  notices = tab.bounding_box(css(".notices"))
  expect not tab.bounding_boxes(css("main button")).any(button => button.overlaps(notices))
}

import test_tabs { BrowserTab, css }
import ../player { enter_marks, is_won, open_for }

with test_tabs

// All of the hint and every row are in view, and nothing is scrolled away for what's under the
// hint.
fn check_view(tab: BrowserTab) {
  speech = tab.bounding_box(css(".speech"))
  room_below = 750.0 - (speech.y + speech.height)
  expect room_below >= 0.0 and tab.bounding_box(css("#tile-0")).y >= 0.0
  expect room_below < 6.0 or tab.bounding_box(css(".page")).y == 0.0
}

test "on a phone, every beat of every hint leaves the largest wall in view" {
  set_time_limit(120s)
  tab = open_for(:mouse, "hour-12", width: 390, height: 750)
  while not is_won(tab) {
    tab.press("h")
    if tab.count(css(".beats")) > 0 { check_view(tab) }
  }
}

test "a hint's buttons scroll the page no further than they must, whatever the size of the wall" {
  set_time_limit(120s)
  tab = open_for(:mouse, each("hour-1", "hour-8", "hour-12"), width: 390, height: 750)
  for button in ["Hint", "And then?", "Back"] {
    tab.click(button)
    check_view(tab)
  }

  tab.click("Close")
  enter_marks(tab, "HHHH")
  tab.click("Hint")
  expect tab.is_visible("Something has gone astray.")
  check_view(tab)
}

import test_tabs { css, open_blank_tab, open_tab }
import ../player { enter_marks, shown_marks }
import ../rules/pins { fingerprint, pinned_walls }

with test_tabs

test "a win lights its hour and leads to the next, where a later visit begins" {
  tab = open_tab("/")
  enter_marks(tab, "HLLH")
  expect tab.texts(css("nav .solved")) == ["1"]
  expect tab.is_visible("You unmasked its 2 lies. That leaves 11 walls before dawn.")
  tab.click("On to the Second Hour")
  expect tab.is_visible("The Second Hour") and shown_marks(tab) == "......"
  expect open_tab("/").is_visible("The Second Hour")
}

test "each wall keeps its own marks, and a hint doesn't follow the player to another" {
  tab = open_tab("/?wall=hour-3")
  enter_marks(tab, "L.......H")
  tab.click("Hint")
  tab.click("Hour 1")
  expect shown_marks(tab) == "...." and tab.count(css(".beats")) == 0
  tab.back()
  expect shown_marks(tab) == "L.......H"
}

test "an address that names no wall says so, and shows the player's own hour" {
  tab = open_tab("/?wall=hour-99")
  expect tab.is_visible("The First Hour")
    and tab.is_visible("That link names no wall, so here is another.")
}

// The rules' tests run as native code, and this one runs the JavaScript that players get.
test "a link opens the wall that it always has" {
  set_time_limit(120s)
  tab = open_blank_tab()
  for (code, pinned) in pinned_walls {
    tab.visit("/?wall={code}")
    expect (code, fingerprint(tab.texts(css(".stone .sentence")))) == (code, pinned)
  }
}

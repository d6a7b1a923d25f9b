import test_tabs { css, open_blank_tab, open_tab }
import time
import ../player { enter_marks, shown_marks }
import ../rules/pins { fingerprint, pinned_walls }

with test_tabs

test "a win lights its hour and leads to the next, where a later visit begins" {
  tab = open_tab("/")
  enter_marks(tab, "HLLH")
  expect tab.texts(css("nav .solved")) == ["1"]
  expect tab.is_visible("You unmasked its 2 lies. That leaves 11 walls before dawn.")
  tab.click("On to the Second Hour")
  expect tab.is_visible("The Second Hour") and shown_marks(tab) == "......"
  expect open_tab("/").is_visible("The Second Hour")
}

test "each wall keeps its own marks, and a hint doesn't follow the player to another" {
  tab = open_tab("/?wall=hour-3")
  enter_marks(tab, "L.......H")
  tab.click("Hint")
  tab.click("Hour 1")
  expect shown_marks(tab) == "...." and tab.count(css(".beats")) == 0
  tab.back()
  expect shown_marks(tab) == "L.......H"
}

test "a fresh wall's link opens the same wall for a friend" {
  tab = open_tab("/")
  for button in ["More walls", "A new tablet", "More walls", "Copy a link to this wall"] {
    tab.click(button)
  }

  expect tab.copied() is some(link) and link.ends_with(tab.address())
  friend = open_tab(tab.address(), browser: "phone")
  expect friend.count(css(".stone")) == 9
  expect friend.texts(css(".sentence")) == tab.texts(css(".sentence"))
}

test "today's wall goes by the date" {
  tab = open_blank_tab()
  tab.set_time_zone("UTC")
  tab.visit("/")
  tab.click("More walls")
  tab.click("Today’s wall")
  expect tab.address() == "/?wall=day-{time.date(Clock.now())}" and tab.count(css(".stone")) == 16
}

test "an address that names no wall says so, and shows the player's own hour" {
  tab = open_tab("/?wall=hour-99")
  expect tab.is_visible("The First Hour")
    and tab.is_visible("That link names no wall, so here is another.")
}

test "each fresh wall is the size that its button says" {
  tab = open_tab("/")
  for (button, side) in [("A new tablet", 3), ("A new shrine", 4), ("A new temple", 5)] {
    tab.click("More walls")
    expect tab.has_text(css("[aria-label='{button}']"), "{side} × {side}")
    tab.click(button)
    expect tab.count(css(".stone")) == side * side
  }
}

// The rules' tests run as native code, and this one runs the JavaScript that players get.
test "a link opens the wall that it always has" {
  set_time_limit(120s)
  tab = open_blank_tab()
  for (code, pinned) in pinned_walls {
    tab.visit("/?wall={code}")
    expect (code, fingerprint(tab.texts(css(".stone .sentence")))) == (code, pinned)
  }
}

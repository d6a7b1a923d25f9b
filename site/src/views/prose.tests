import test_tabs { css, open_tab }
import ../player { enter_marks, stone }

with test_tabs

test "on a phone, the name of a row or a column stays on one line" {
  set_time_limit(120s)
  tab = open_tab("/?wall=hour-12")
  enter_marks(tab, "H".repeat(25))
  for width in [390, 360] {
    tab.resize(width, 750)
    expect tab.texts(css(".sentence .whole")) == ["Row 3", "Column C", "Column E"]

    // Two lines would be over 22 pixels high.
    expect tab.bounding_boxes(css(".sentence b:has(.whole)")).all(name => name.height < 16.0)
  }
}

test "the sphinx keeps a name whole too, when she quotes it" {
  tab = open_tab("/")
  enter_marks(tab, "L.LH")
  expect tab.is_visible(
    "A1 is marked as a lie, but your marks make “Row 2 holds exactly one lie” true."
  )
  expect tab.texts(css(".speech .whole")) == ["Row 2"]

  tab.click(stone("A1"))
  for button in ["Hint", "And then?"] { tab.click(button) }
  expect tab.texts(css(".latest .whole")) == ["Row 2"]
}

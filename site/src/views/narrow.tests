import test_tabs { css, open_tab }

with test_tabs

test "the page scrolls for a supposition at just the widths where she's under the wall" {
  set_time_limit(120s)
  (width, is_narrow) = each((860, true), (861, false))
  tab = open_tab("/?wall=hour-12")
  tab.resize(width, 500)
  (wall, tools) = (tab.bounding_box(css(".temple")), tab.bounding_box(css(".tools")))
  expect (tools.y >= wall.y + wall.height) == is_narrow
  tab.press("s")
  expect (tab.bounding_box(css(".page")).y < 0.0) == is_narrow
}

import test_tabs { css, open_blank_tab, open_tab, wait }
import time
import ../copier { Copier }
import ../player { notices }

with test_tabs

test "a fresh wall's link opens the same wall for a friend" {
  tab = open_tab("/")
  for button in ["More walls", "A new tablet", "More walls", "Copy a link to this wall"] {
    tab.click(button)
  }

  expect tab.copied() is some(link) and link.ends_with(tab.address())
  friend = open_tab(tab.address(), browser: "phone")
  expect friend.count(css(".stone")) == 9
  expect friend.texts(css(".sentence")) == tab.texts(css(".sentence"))
}

test "today's wall goes by the date" {
  tab = open_blank_tab()
  tab.set_time_zone("UTC")
  tab.visit("/")
  tab.click("More walls")
  tab.click("Today’s wall")
  expect tab.address() == "/?wall=day-{time.date(Clock.now())}" and tab.count(css(".stone")) == 16
}

test "each fresh wall is the size that its button says" {
  tab = open_tab("/")
  for (button, side) in [("A new tablet", 3), ("A new shrine", 4), ("A new temple", 5)] {
    tab.click("More walls")
    expect tab.has_text(css("[aria-label='{button}']"), "{side} × {side}")
    tab.click(button)
    expect tab.count(css(".stone")) == side * side
  }
}

type RefusingCopier {}

RefusingCopier is Copier {
  fn write(self, _text: Str) -> Copier.write { :refused }
}

test "a link that the browser won't copy is shown in a notice, which stays"
    with Copier = RefusingCopier {} {
  tab = open_tab("/?wall=hour-2")
  for button in ["More walls", "Copy a link to this wall"] { tab.click(button) }
  wait(12s)
  notice = notices(tab).join(" ")
  expect notice.starts_with("This browser wouldn’t copy the link, which is http")
  expect notice.ends_with("/?wall=hour-2")
}

// What the narrow layout needs beyond its styles, which are in site/narrow.css.

// This has to match the query there, and narrow.tests checks that it does.
const narrow_screen = "(max-width: 860px)"

// On a narrow screen, shows an element and as much as it can of what's above it. Left to itself,
// the browser would scroll the focus to the middle of the window, so this starts from the top and
// goes no further than it must.
pub fn scroll_down_to(id: Str) {
  if not Window.matches_media(narrow_screen) { return }
  await next_draw()
  Window.scroll("html", 0, 0)
  Window.scroll_into_view(id)
}

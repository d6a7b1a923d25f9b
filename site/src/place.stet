// Where the player is on the wall. Three tiles are remembered, and each stands in for those before:
//
// 1. `pointed` is the one that they last moved to, by the mouse, a finger, the arrows or the focus.
//    It's lit, the sphinx speaks of it, and a key acts on it.
// 2. `focused` has the browser's focus. If no tile is pointed at, a key lights this and acts on it.
// 3. `bookmark` is where they were before a hint took the focus and the light. Failing the others,
//    an arrow starts from here. They come back here when the hint closes.
//
// The browser also sends events that are no move of the player's, and those are weeded out here.
import ./chalk
import ./rules/grid { Grid, Tile }

// Only a hint that H was pressed for has a bookmark. That's empty until the player is on a tile.
type Bookmark = unused | empty | at(Tile)

pub var pointed: Tile? = none
var focused: Tile? = none
var bookmark = Bookmark.unused

pub fn point_at(tile: Tile) {
  @pointed = tile
  chalk.heed_pointer()
}

fn leave(tile: Tile) {
  if @pointed == tile { @pointed = none }
}

fn move_to(tile: Tile) {
  Window.focus("tile-{tile}")
  point_at(tile)
}

pub fn leave_wall() {
  @pointed = none
  @bookmark = :unused
}

// The keys

// Returns the tile that a key acts on, and lights it.
pub fn aim() -> Tile? {
  if @pointed is none and @focused is some(tile) { point_at(tile) }
  @pointed
}

// Follows an arrow. From nowhere, every arrow leads to the first tile.
pub fn step(grid: Grid, across: Int, down: Int) {
  from = aim() else bookmarked()
  move_to(if from is some(tile) { grid.step(tile, across, down) } else { 0 })
}

// Every key that the page hears comes here first.
pub fn hear_key() {
  @is_mouse_resting = true

  // The page never hears the end of some presses, such as one that drags a link.
  end_press()
}

// The mouse

// The keys can scroll the wall under a resting mouse, which then enters tiles without meaning to.
var is_mouse_resting = false

pub fn move_mouse(tile: Tile) {
  @is_mouse_resting = false
  point_at(tile)
}

pub fn enter_by_mouse(tile: Tile) {
  if not @is_mouse_resting { point_at(tile) }
}

pub fn leave_by_mouse(tile: Tile) {
  if not @is_mouse_resting { leave(tile) }
}

// The focus

// Leaving a tile changes her words, which may move a button. If a press on that button took the
// focus, it would then miss, so the tile isn't left until the press is over.
var is_pressing = false

// A tile hears that it has the focus again when the window comes back, which is no move.
pub fn enter_by_focus(tile: Tile) {
  if @focused == tile { return }
  @focused = tile
  point_at(tile)
  move_bookmark()
}

// A tile hears a blur when the window goes, and none when it's removed, so this asks the browser.
pub fn leave_if_focus_went() {
  if not @is_pressing and @focused is some(tile) and not is_focus_on("#tile-{tile}") {
    @focused = none
    leave(tile)
  }
}

// A tap moves the focus after its pointer events, so these two go by the mouse events that follow.
pub fn begin_press() { @is_pressing = true }

pub fn end_press() {
  @is_pressing = false
  leave_if_focus_went()
}

// A link or a button keeps Enter and Space for itself, unless it's a tile or is turned off.
pub fn is_on_control() -> Bool { is_focus_on("a, button:not(.stone, :disabled)") }

fn is_focus_on(selector: Str) -> Bool {
  Window.find(selector, "id").any(((_, has_focus)) => has_focus)
}

// During a hint

pub fn use_bookmark() {
  if @bookmark == :unused { @bookmark = :empty }
}

// Each beat of a hint lights up a tile of its own.
pub fn make_way_for_hint() {
  move_bookmark()
  @pointed = none
}

pub fn come_back_from_hint() {
  move_bookmark()
  if bookmarked() is some(tile) { move_to(tile) }
  @bookmark = :unused
}

fn move_bookmark() {
  if @bookmark != :unused and @pointed is some(tile) { @bookmark = :at(tile) }
}

fn bookmarked() -> Tile? {
  if @bookmark is :at(tile) { tile } else { none }
}

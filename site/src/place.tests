// Which tile the player is on, and so which one a key acts on.
import random
import test_tabs { BrowserTab, css, open_tab }
import ./player { shown_marks, stone }

with test_tabs

test "the keys still work on the tile that has the focus, once the mouse has crossed the wall" {
  tab = open_tab("/?wall=hour-3")
  for key in ["right", "right", "down"] { tab.press(key) }
  for target in [stone("C3"), css("h1")] { tab.hover(target) }
  for key in ["t", "right", "f"] { tab.press(key) }
  expect shown_marks(tab) == "....HL..."
}

test "a tile that scrolls under a resting mouse doesn't take the keys" {
  tab = open_tab("/?wall=hour-12")
  tab.resize(1000, 420)
  tab.hover(stone("D2"))
  for _ in 0..2 { tab.press("down") }
  expect tab.bounding_box(css("h1")).y < -100.0
  tab.press("t")
  expect tab.texts(css("[data-mark='honest'] .label")) == ["D4"]
}

test "the keys carry on from the player's tile once a hint is closed, or its advice is taken" {
  (hint_keys, marks, arrow, label) =
    each(("h escape", "....", "left", "A2"), ("h h h", "..L.", "up", "B1"))
  tab = open_tab("/")
  for key in ["right", "right", "down"] { tab.press(key) }
  expect tab.is_focused(stone("B2"))
  for key in hint_keys.split(' ') { tab.press(key) }
  tab.press(arrow)
  expect shown_marks(tab) == marks and tab.texts(css(".speaking .label")) == [label]
  expect tab.is_focused(stone(label))
}

test "a click or the mouse on another tile during a hint takes the keys there" {
  tab = open_tab("/?wall=hour-3")
  for key in ["right", "right", "h"] { tab.press(key) }
  if each(true, false) {
    tab.click(stone("C3"))
  } else {
    tab.hover(stone("C3"))
    tab.press("escape")
  }

  tab.press("left")
  expect tab.is_focused(stone("B3"))
}

test "the place that a hint keeps doesn't follow the player to another wall" {
  tab = open_tab("/")
  tab.click("Hour 3")
  tab.press_in(stone("C3"), "h")
  tab.back()
  expect tab.count(css(".speaking")) == 0
  tab.press("right")
  expect tab.is_focused(stone("A1"))
}

test "Enter goes on with a hint that H opened, and the focus then goes to the player's tile" {
  tab = open_tab("/?wall=hour-2")
  tab.hover(stone("A1"))
  for key in ["h", "enter"] { tab.press(key) }
  expect tab.is_visible("That’s a contradiction, so B2 lies.")
  tab.press("enter")
  expect shown_marks(tab) == "....L." and tab.count(css(".chalked")) == 0
  expect tab.is_focused(stone("A1"))
}

test "going back to a smaller wall forgets the tile that was pointed at" {
  tab = open_tab("/")
  tab.click("Hour 3")
  tab.hover(css("#tile-8"))
  tab.back()
  expect shown_marks(tab) == "...." and tab.count(css(".plinth")) == 1
}

// Chromium tells the element with the focus that it has lost it and got it back, though it keeps it
// throughout. `hide` and `show` leave that out.
fn visit_other_tab(tab: BrowserTab) {
  with_focus = css(".stone:focus")
  if tab.count(with_focus) > 0 { tab.fire_event(with_focus, "blur") }
  tab.hide()
  tab.show()
  if tab.count(with_focus) > 0 { tab.fire_event(with_focus, "focus") }
}

test "after a visit to another tab, the keys are still on the tile of the mouse or the arrows" {
  tab = open_tab("/?wall=hour-2")
  tab.click(stone("A1"))
  tab.hover(stone("C2"))
  visit_other_tab(tab)
  expect tab.texts(css(".speaking .label")) == ["C2"]
  tab.press("f")
  expect shown_marks(tab) == "H....L"
  tab.press("left")
  visit_other_tab(tab)
  tab.press("f")
  expect shown_marks(tab) == "H...LL"
}

test "the keys that lead to another tab or window light no tile" {
  tab = open_tab("/?wall=hour-2")
  tab.click(stone("A1"))
  tab.hover(css("h1"))
  key = each("ctrl", "alt", "meta", "shift")
  tab.key_down(key)
  tab.key_up(key)
  expect tab.count(css(".speaking")) == 0
  tab.press("f")
  expect shown_marks(tab) == "L....." and tab.texts(css(".speaking .label")) == ["A1"]
}

// Where an arrow leads on a wall of five by five.
fn tile_after(arrow: Str, tile: Int) -> Int {
  match arrow {
    "left" if tile % 5 > 0 => tile - 1
    "right" if tile % 5 < 4 => tile + 1
    "up" if tile >= 5 => tile - 5
    "down" if tile < 20 => tile + 5
    else => tile
  }
}

const arrows: List<Text> = ["left", "right", "up", "down"]

// Presses one of these arrows, and returns the tile that it has to light and give the focus to.
fn follow_arrow(edit rng: random.Rng, tab: BrowserTab, from: Int?, among: [Text] = arrows) -> Int {
  arrow = among[rng.below(among.size)]
  tab.press(arrow)
  tile = from.map(it => tile_after(arrow, it)) else 0
  expect tab.attribute(css(".speaking"), "id") == "tile-{tile}"
  expect tab.is_focused(css("#tile-{tile}"))
  tile
}

test "the keys go to the tile that the mouse has just moved onto, or else the one with the focus" {
  set_time_limit(120s)
  tab = open_tab("/?wall=hour-11")
  tab.click("Hour 12")
  tab.resize(1000, 420)
  expect tab.bounding_box(css(".masonry")).height > 420.0
  tab.press("down")

  var rng = random.new(each(0..3)), with_focus = 0
  var hovered: Int? = none
  for _ in 0..50 {
    match rng.below(10) {
      0 => {
        tile = rng.below(25)
        tab.hover(css("#tile-{tile}"))
        hovered = tile
      }
      1 => {
        tab.hover(css(".sphinx"))
        hovered = none
      }
      2 => {
        tab.hover(css(".sphinx"))
        tab.back()
        tab.forward()
        hovered = none
      }
      // These lean downward, so that the wall scrolls under the mouse.
      3..=6 => with_focus =
        follow_arrow(edit rng, tab, hovered.take() else with_focus, among: arrows + ["down"])
      else => {
        tab.press("f")
        expect tab.count(css("#tile-{hovered else with_focus}[data-mark='lie']")) == 1
        tab.press("backspace")
        expect tab.count(css("[data-mark='open']")) == 25
      }
    }
  }
}

// Does something that leaves a hint open, and returns the tile that the player is then on.
fn wander(edit rng: random.Rng, tab: BrowserTab, from: Int) -> Int {
  tile = rng.below(25)
  has_more = tab.is_visible("And then?")
  match rng.below(6) {
    0 => return follow_arrow(edit rng, tab, from)
    1 => {
      tab.focus(css("#tile-{tile}"))
      return tile
    }
    2 if has_more => {
      tab.hover(css("#tile-{tile}"))
      tab.press("h")
      return tile
    }
    3 if has_more => tab.click("And then?")
    4 => for target in [css("#tile-{tile}"), css("h1")] { tab.hover(target) }
    else => if has_more { tab.press("h") }
  }

  from
}

type Ending = escape | close | advice_by_h | advice_by_enter | advice_by_mouse | suppose | other_tab

fn end_hint(tab: BrowserTab, ending: Ending) {
  while tab.count(css(".beats")) > 0 {
    match ending {
      :escape => tab.press("escape")
      :close => tab.click("Close")
      :advice_by_h => tab.press("h")
      :advice_by_enter => tab.press_in(css(".speech .primary"), "enter")
      :advice_by_mouse => tab.click(css(".speech .primary"))
      :suppose => for _ in 0..2 { tab.press("s") }
      :other_tab => {
        other = open_tab(tab.address())
        for button in ["Suppose", "Rub it out"] { other.click(button) }
        other.close()
      }
    }
  }
}

test "whatever happens in a hint, and however it ends, the keys carry on from the last tile moved to" {
  set_time_limit(120s)
  tab = open_tab("/?wall=hour-12")
  var rng = random.new(each(0..3)), tile = 12
  tab.focus(css("#tile-12"))
  for ending in Ending.all {
    if rng.below(3) == 0 {
      tile = rng.below(25)
      tab.hover(css("#tile-{tile}"))
    }

    tab.press("h")
    for _ in 0..rng.below(4) { tile = wander(edit rng, tab, tile) }
    visit_other_tab(tab)
    end_hint(tab, ending)
    expect tab.is_focused(css("#tile-{tile}"))
    tile = follow_arrow(edit rng, tab, tile)
  }
}

// Where the player is on a wall of five by five, and how they've marked it.
type Player { marks: List<u8> = List.filled(25, '.'), lit: Int? = none, focused: Int? = none }

// Moves about in one of the ways that change no mark.
fn Player.roam(edit self, edit rng: random.Rng, tab: BrowserTab) {
  tile = rng.below(25)
  match rng.below(7) {
    0..=2 => {
      tab.hover(css("#tile-{tile}"))
      @lit = tile
    }
    3 => {
      @lit = follow_arrow(edit rng, tab, @lit else @focused)
      @focused = @lit
    }
    4 => if @focused != tile {
      tab.focus(css("#tile-{tile}"))
      @lit = tile
      @focused = tile
    }
    5 => {
      for target in [css("#tile-{tile}"), css("h1")] { tab.hover(target) }
      @lit = none
    }
    else => {
      tab.hover(css("#tile-{tile}"))
      tab.click(css("h1"))
      @lit = none
      @focused = none
    }
  }
}

fn Player.mark_by(edit self, key: Str) {
  @lit = @lit else @focused
  tile = @lit else return
  @marks[tile] = match (key, @marks[tile]) {
    ("t", 'H') | ("f", 'L') | ("backspace", _) => '.'
    ("t", _) => 'H'
    ("f", _) => 'L'
    (_, '.') => 'H'
    (_, 'H') => 'L'
    else => '.'
  }
}

// Goes away and comes back, perhaps by keys that the page hears. Nothing that it shows may change.
fn switch_tabs(edit rng: random.Rng, tab: BrowserTab) {
  shown = tab.screen()
  if rng.below(2) == 0 { tab.press(["ctrl+2", "alt+2"][rng.below(2)]) }
  visit_other_tab(tab)
  expect tab.screen() == shown
}

test "every key that marks a tile marks the one last moved to, or else the one with the focus" {
  set_time_limit(120s)
  tab = open_tab("/?wall=hour-12")
  (seed, is_supposing) = each((0, false), (1, true))
  if is_supposing { tab.click("Suppose") }

  // A browser clicks a button on Enter or Space, whatever is held with them.
  keys = ["t", "f", "backspace", "enter", "space", "shift+enter", "ctrl+space"]
  var rng = random.new(seed), player = Player {}
  for turn in 0..28 {
    for _ in 0..rng.below(3) { player.roam(edit rng, tab) }
    if rng.below(2) == 0 { switch_tabs(edit rng, tab) }
    expect tab.texts(css(".speaking .label")).first()
      == player.lit.map(tile => tab.texts(css(".stone .label"))[tile])

    key = keys[turn % keys.size]
    tab.press(key)
    player.mark_by(key)
    expect shown_marks(tab) == player.marks.utf8_lossy()
  }
}

// Whole games, in which what the page shows is judged from its words alone.
import test_tabs { css, open_tab }
import ./player { enter_marks, is_won, shown_marks, solve_by_hints, stone }
import ./rules/reader { Viewpoint, reads_true, tiles_named }

with test_tabs

// The tenth hour's wall is five tiles wide and four high.
fn seen_from(tile: Int) -> Viewpoint { Viewpoint { wall: (5, 4), me: (tile % 5, tile / 5) } }

test "each tile lights up just the tiles that its words name" {
  tab = open_tab("/?wall=hour-10")
  labels = tab.texts(css(".stone .label"))
  expect labels.size == 20
  expect tab.texts(css(".line-name")).join("") == "ABCDE1234"
  for tile, sentence in tab.texts(css(".sentence")) {
    tab.hover(css("#tile-{tile}"))
    named = tiles_named(sentence, seen_from(tile))
    expect tab.texts(css(".named .label")) == named.map(other => labels[other])
    expect tab.count(css("#tile-{tile} .filled")) == named.size
    for other in named {
      expect tab.count(css("#tile-{tile} .filled[x='{other % 5 * 10}'][y='{other / 5 * 10}']")) == 1
    }
  }
}

test "a tile that speaks of part of its row says so, and lights up just that part" {
  tab = open_tab("/?wall=hour-2")
  tab.hover(stone("A2"))
  expect tab.texts(css(".speaking .sentence")) == ["My row right of me holds only lies."]
  expect tab.texts(css(".named .label")) == ["B2", "C2"]
  enter_marks(tab, "HLLHLL")
  expect is_won(tab)
}

test "a part of a row or a column takes the grammar of a whole one" {
  tab = open_tab("/?wall=hour-12")
  for (label, words) in [
    ("A2", "My column below me holds both truth and lies."),
    ("D3", "My column below me holds no lies."),
    ("D4", "My column above me holds an odd number of lies."),
    ("E5", "My row left of me holds both truth and lies."),
  ] {
    expect tab.name_of(stone(label)) == "{label}, open: {words}"
  }

  tab.click("Hour 3")
  expect tab.name_of(stone("A2")) == "A2, open: My row right of me holds only truth or only lies."
}

test "on a solved wall, a tile is shaded exactly when its words are false" {
  set_time_limit(120s)
  tab = open_tab("/?wall=hour-10")
  solve_by_hints(tab)
  shaded = shown_marks(tab).bytes.map(letter => letter == 'L')
  for tile, sentence in tab.texts(css(".sentence")) {
    expect shaded[tile] == not reads_true(sentence, seen_from(tile), shaded)
  }

  expect tab.is_visible(
    "You unmasked its {shaded.count(it => it)} lies. That leaves 11 walls before dawn."
  )
}

test "a longer hint chalks each consequence, numbered as the sphinx tells it" {
  tab = open_tab("/?wall=hour-2")
  tab.right_click(css("#tile-4"))
  for button in ["Hint", "And then?", "And then?"] { tab.click(button) }
  expect tab.texts(css(".beats li")) == [
    "Suppose that A2 lies.",
    "Then C2 is honest.",
    "C2 is honest, so “The corners are all honest” must be true. But C2 is honest while A2 lies, which makes it false.",
  ]
  expect shown_marks(tab) == "...LLH" and tab.texts(css(".chalk-number")) == ["1", "2"]
  expect tab.texts(css(".cracked .label")) == ["C2"]
  expect tab.texts(css(".plinth > *"))
    == ["C2 speaks of A1, C1, A2 and itself.", "1 lie, 1 honest, 2 open"]
}

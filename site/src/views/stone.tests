// One tile: pressing it, pointing at it, its name and its layout.
import test_tabs { BoundingBox, css, open_tab }
import ../player { enter_marks, open_for, shown_marks, stone }

with test_tabs

test "clicks take a tile from open to honest, to a lie, and back" {
  tab = open_tab("/")
  for expected in [".H..", ".L..", "...."] {
    tab.click(stone("B1"))
    expect shown_marks(tab) == expected
  }
}

test "a right click shades a tile, or clears its shading" {
  tab = open_tab("/")
  for expected in ["..L.", "...."] {
    tab.right_click(stone("A2"))
    expect shown_marks(tab) == expected
  }
}

test "hovering lights up the tiles that a statement names, and counts their marks" {
  tab = open_tab("/")
  enter_marks(tab, ".H.L")
  tab.hover(stone("A2"))
  expect tab.texts(css(".named .label")) == ["A2", "B2"]
  expect tab.texts(css(".plinth > *")) == ["A2 speaks of B2 and itself.", "1 lie, 0 honest, 1 open"]

  tab.hover(stone("B2"))
  expect tab.texts(css(".named .label")) == ["B1", "A2"]
  expect tab.texts(css(".plinth > *")) == ["B2 speaks of B1 and A2.", "0 lies, 1 honest, 1 open"]

  tab.hover(css("h1"))
  expect tab.count(css(".named")) == 0 and tab.is_visible("2 of 4 tiles marked")
}

test "a tile's thumbnail fills in the tiles that it names" {
  tab = open_tab("/")
  expect tab.count(css("#tile-0 .filled")) == 2 and tab.count(css("#tile-0 .filled[y='10']")) == 2
}

test "a finger's first tap shows what a tile means, and its second marks it" {
  tab = open_for(:finger, "hour-1")
  tab.tap(stone("B1"))
  expect tab.texts(css(".named .label")) == ["B2"] and shown_marks(tab) == "...."
  tab.tap(stone("B1"))
  tab.tap(stone("A1"))
  expect tab.texts(css(".named .label")) == ["A2", "B2"] and shown_marks(tab) == ".H.."
}

test "a tile's name says when a hint has chalked it, and when it's cracked" {
  tab = open_tab("/")
  tab.click("Hint")
  expect tab.name_of(stone("A2")) == "A2, honest, in chalk: B2 and I both lie."
  tab.click("And then?")
  expect tab.name_of(stone("A2")) == "A2, honest, in chalk, cracked: B2 and I both lie."
  tab.click("Close")
  expect tab.name_of(stone("A2")) == "A2, open: B2 and I both lie."
  tab.click(stone("A2"))
  expect tab.name_of(stone("A2")) == "A2, honest, cracked: B2 and I both lie."
}

test "a tile's name says that it's in the player's chalk, until that's kept" {
  tab = open_tab("/")
  tab.click("Suppose")
  tab.click(stone("A1"))
  expect tab.name_of(stone("A1")) == "A1, honest, in chalk, a guess: Row 2 holds exactly one lie."
  tab.click("Keep it")
  expect tab.name_of(stone("A1")) == "A1, honest: Row 2 holds exactly one lie."
}

test "a wrong mark is called cracked while a hint draws it so" {
  tab = open_tab("/")
  enter_marks(tab, "L...")
  expect tab.name_of(stone("A1")) == "A1, lie: Row 2 holds exactly one lie."
  tab.click("Hint")
  expect tab.name_of(stone("A1")) == "A1, lie, cracked: Row 2 holds exactly one lie."
}

fn is_within(inner: BoundingBox, outer: BoundingBox) -> Bool {
  inner.x >= outer.x
    and inner.y >= outer.y
    and inner.x + inner.width <= outer.x + outer.width
    and inner.y + inner.height <= outer.y + outer.height
}

test "every sentence fits its tile, and cracks are plain to see but touch no word" {
  set_time_limit(120s)
  (code, size) = each(("hour-12", 25), ("hour-2", 6))
  tab = open_tab("/?wall={code}")
  tab.set_reduced_motion(true)
  enter_marks(tab, "H".repeat(size))
  for (width, height) in [(1280, 800), (390, 750), (360, 740), (870, 700), (1920, 1080)] {
    tab.resize(width, height)
    tiles = tab.bounding_boxes(css(".stone"))
    for tile, sentence in tab.bounding_boxes(css(".sentence")) {
      expect is_within(sentence, tiles[tile])
    }

    expect not tab.overflows_horizontally(css(".sentence"))
    words = tab.bounding_boxes(css(".stone :is(.label, .verdict, .sentence)"))
    fissures = tab.bounding_boxes(css(".fissure path"))
    expect fissures.all(fissure => not words.any(word => word.overlaps(fissure)))
    for tile in tab.bounding_boxes(css(".cracked")) {
      expect fissures.any(
        it => it.overlaps(tile) and it.width > tile.width / 2.0 and it.height > 6.0
      )
    }
  }
}

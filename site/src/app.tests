// The page as a whole: winning, cracks, her mood and the dawn.
import test_tabs { css, open_tab }
import ./player { enter_marks, is_won, shown_marks, solve_by_hints, stone }

with test_tabs

test "the first wall shows its four statements" {
  tab = open_tab("/")
  expect tab.texts(css(".stone .label")) == ["A1", "B1", "A2", "B2"]
  expect tab.texts(css(".stone .sentence"))
    == ["Row 2 holds exactly one lie.", "B2 lies.", "B2 and I both lie.", "My neighbors all agree."]
}

test "the README's example wins the first hour" {
  tab = open_tab("/?wall=hour-1")
  tab.click(stone("A2"))
  expect tab.texts(css(".cracked .label")) == ["A2"]
  for label in ["A2", "B2", "B1", "B1", "A1"] { tab.click(stone(label)) }
  expect is_won(tab) and tab.is_visible("On to the Second Hour")
}

test "only the solution wins, and then the wall stays as it is" {
  tab = open_tab("/")
  enter_marks(tab, "HLHH")
  expect not is_won(tab)
  tab.click(stone("A2"))
  expect is_won(tab)
  tab.click(stone("A2"))
  expect shown_marks(tab) == "HLLH"
}

test "the sphinx is delighted once her wall is solved" {
  tab = open_tab("/")
  expect tab.name_of(css(".sphinx")) == "The sphinx looks calm"
  enter_marks(tab, "HLLH")
  expect tab.name_of(css(".sphinx")) == "The sphinx looks delighted"
  expect tab.texts(css(".gilded .label")) == ["A1", "B2"]
}

test "a tile cracks while the marks contradict it, and the sphinx says why" {
  tab = open_tab("/")
  tab.click(stone("A2"))
  expect tab.texts(css(".cracked .label")) == ["A2"]
  expect tab.is_visible("A2 is marked honest, but your marks make “B2 and I both lie” false.")
  tab.click(stone("A2"))
  expect tab.count(css(".cracked")) == 0

  enter_marks(tab, ".L.L")
  expect tab.texts(css(".cracked .label")) == ["B1", "A2", "B2"]
  expect tab.is_visible("3 tiles have cracked.")
  tab.hover(stone("A2"))
  expect tab.is_visible("A2 is marked as a lie, but your marks make “B2 and I both lie” true.")
}

test "the largest wall fits a small phone, and a laptop without scrolling" {
  set_time_limit(120s)
  tab = open_tab("/?wall=hour-12")
  tab.resize(360, 740)
  expect not tab.overflows_horizontally(css("html"))
  for tile in 0..25 {
    expect not tab.overflows_horizontally(css("#tile-{tile} .sentence"))
  }

  for (width, height) in [(1366, 700), (1280, 800)] {
    tab.resize(width, height)
    expect tab.bounding_box(css(".page")).height == F64(height)
  }
}

test "the sphinx is troubled by a crack, and ponders only while her hint is open" {
  tab = open_tab("/?wall=hour-2")
  expect tab.name_of(css(".sphinx")) == "The sphinx looks calm"
  tab.click(stone("B2"))
  expect tab.name_of(css(".sphinx")) == "The sphinx looks troubled"

  tab.click("Hint")
  expect tab.name_of(css(".sphinx")) == "The sphinx looks pondering"
  expect tab.is_visible("I can’t reason from a wrong mark, and you have misjudged B2.")
  expect tab.texts(css(".speech button")) == ["Close", "Clear 1 mark"]

  tab.click("Close")
  expect tab.name_of(stone("B2")).starts_with("B2, honest, cracked:")
  expect tab.name_of(css(".sphinx")) == "The sphinx looks troubled"
}

test "a fresh wall brings the dawn and lights no hour, and the next one brings back the night" {
  tab = open_tab("/?wall=tablet-1")
  expect tab.is_visible("Tablet No. 1")
  enter_marks(tab, "LHLHLHLHL")
  expect tab.is_visible(
    "You unmasked its 5 lies. And look, here comes the sun. You may pass, traveler, unless you would like another."
  )
  expect tab.attribute(css(".desert"), "class") == "desert dawn"
  expect tab.count(css("nav .solved")) == 0

  tab.click("Carve me a new tablet")
  expect shown_marks(tab) == ".".repeat(9) and tab.attribute(css(".desert"), "class") == "desert"
}

test "a day's wall brings the dawn, and leads to a fresh shrine" {
  tab = open_tab("/?wall=day-2027-01-08")
  expect tab.is_visible("The Wall of 2027-01-08") and tab.is_visible("One wall a day.")
  enter_marks(tab, "HLLLHHLLHHHHLHLL")
  expect tab.attribute(css(".desert"), "class") == "desert dawn"
  tab.click("Carve me a new shrine")
  expect shown_marks(tab) == ".".repeat(16)
}

test "dawn comes only when all twelve hours are solved, skipped ones too" {
  set_time_limit(120s)
  tab = open_tab("/?wall=hour-2")
  for _ in 0..11 {
    solve_by_hints(tab)
    expect tab.attribute(css(".desert"), "class") == "desert"
    tab.click(css(".speech .primary"))
  }

  expect tab.is_visible("The First Hour")
  solve_by_hints(tab)
  expect is_won(tab) and tab.count(css("nav .solved")) == 12
  expect tab.attribute(css(".desert"), "class") == "desert dawn"
}

test "random play never breaks the page" {
  set_time_limit(120s)
  tab = open_tab("/")
  tab.run_random_steps(60)
}

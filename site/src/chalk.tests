import test_tabs { BrowserTab, css, open_tab }
import ./player { chalk, enter_marks, guesses, shown_marks, stone }

with test_tabs

fn suppose_on(code: Str, firm: Str, marks: Str) -> BrowserTab {
  tab = open_tab("/?wall={code}")
  enter_marks(tab, firm)
  tab.click("Suppose")
  chalk(tab, marks)
  tab
}

fn said_of_chalk(tab: BrowserTab) -> Text { tab.texts(css(".remark")).join(" ") }

test "she speaks of the chalk that's pointed at, or else of the latest" {
  tab = suppose_on("hour-2", "", "B1H A1H C2H A2H")
  latest = "It follows that A2 is honest. A1 is honest, and otherwise its words “A2 is honest” would be false."
  by_b1 = "B1 is honest, and otherwise its words “A1 and C2 are both honest” would be false."
  expect said_of_chalk(tab) == latest and guesses(tab) == ["B1"]
  for (target, words) in [
    (stone("B1"), "It’s a guess that B1 is honest. No tile forces that."),
    (stone("B2"), latest),
    (stone("A1"), "It follows that A1 is honest. {by_b1}"),
    (stone("C2"), "It follows that C2 is honest. {by_b1}"),
    (css("h1"), latest),
  ] {
    tab.hover(target)
    expect said_of_chalk(tab) == words
  }
}

test "a reason may be the tile itself, an open tile or a lie" {
  (code, marks, words) = each(
    (
      "hour-2",
      "B2L",
      "B2 lies. If it were honest, its words “My row holds only lies” would be false.",
    ),
    ("hour-2", "A2H A1H", "A1 is honest. If it lied, its words “A2 is honest” would be true."),
    (
      "hour-2",
      "A1L A2L",
      "A2 lies. A1 lies, and otherwise its words “A2 is honest” would be true.",
    ),
    (
      "hour-1",
      "B2H",
      "B2 is honest. Otherwise A2, which says “B2 and I both lie”, could be neither honest nor a lie.",
    ),
  )
  expect said_of_chalk(suppose_on(code, "", marks)) == "It follows that {words}"
}

test "a guess is named so before its crack, and every change is judged afresh" {
  tab = suppose_on("hour-2", "", "B2H")
  expect tab.name_of(stone("B2"))
    == "B2, honest, in chalk, a guess, cracked: My row holds only lies."
  tab.click(stone("B2"))
  chalk(tab, "A1H A2H")
  expect guesses(tab) == ["A1"]
  tab.right_click(stone("A1"))
  expect shown_marks(tab) == "L..HL." and guesses(tab) == ["A1", "A2"]
}

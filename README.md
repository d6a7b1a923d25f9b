# The Sphinx's Wall

This is a logic puzzle that you play in a browser. A sphinx has carved a wall in which every tile says something about which tiles lie, such as "My row holds exactly two lies". You mark each tile honest or shade it as a lie, until the whole wall agrees with itself.

There are twelve walls, one for each hour of the night, from 2 × 2 to 5 × 5. **More walls** has one for each day, and fresh ones that you can share by a link. Your marks are saved in the browser.

## Win the first hour

You need Stet, and Node 22.15 or later. Run this in the project's folder:

    stet run --watch

Open http://127.0.0.1:8080/?wall=hour-1, and you'll see this wall:

|   | A                            | B                       |
|---|------------------------------|-------------------------|
| 1 | Row 2 holds exactly one lie. | B2 lies.                |
| 2 | B2 and I both lie.           | My neighbors all agree. |

1. Click A2 to mark it honest. It cracks, since no honest tile calls itself a liar. Click it again to shade it.
2. A2's words must be false, so B2 doesn't lie. Click B2 once.
3. B1 says that B2 lies, which is false. Click B1 twice.
4. Row 2 now holds exactly one lie, as A1 says. Click A1 once.

The sphinx says "The wall agrees with itself", and offers the second hour.

## The rules of play

### Tiles and marks

Hover over a tile, or tap it once, to light up the tiles that it names. A click or another tap takes it from open to honest, to a lie, and back. A right click shades it at once. A marked tile **cracks** when no way of marking the open tiles would make its words fit its mark, so a wrong mark may crack nothing yet.

A whole row, a whole column or the corners include a speaker who stands there, and a tile can say "B2 and I". "My column above me", "My column below me", "My row left of me" and "My row right of me" run to the wall's edge, and never include the speaker. Neighbors share an edge. Tiles agree if they're all honest or all lie. Zero is even.

**Undo** goes back up to 1,000 moves, but no further than when you opened the wall or another tab last changed it. It can't take back a win. **Redo** brings back whatever Undo has just taken, even from a solved wall. **Start over** doesn't ask first, since Undo reverses it.

### Hints

If you have wrong marks, **Hint** lists and cracks just those. Otherwise the sphinx supposes a mark for an open tile, and follows it in chalk, for at most four steps, to a contradiction. Only the contradicted tile cracks, once she gets there. A click on the tile that she supposed then takes her advice, and any other click marks as usual.

### Supposing

Your ordinary marks are *firm*. After you press **Suppose**, new marks are *chalk*, numbered in the order that you make them. "Keep it" makes them firm, as winning does, and "Rub it out" removes them.

**Guesses.** After every change, she judges each chalk mark by the firm marks and the chalk before it. It *follows* if the opposite mark would leave that tile, or one that names it, with no way to fit its words. The first such tile in reading order, marked or open, is its *reason*. Any other mark is a *guess* unless it's concluded, and has a dashed border and a question mark. A hint's own chalk is never a guess. She speaks of the chalk that you point at, or else of the latest.

**Conclusions.** When a tile is cracked, the last guess at or before the first crack is refuted, and she offers a button such as "So C2 lies". In one move, that flips the guess and rubs out all later chalk.

- If no earlier guess is left, the remaining chalk becomes firm, and supposing ends.
- Otherwise the mark stays in chalk with its number. It's *concluded* until it or earlier chalk is changed or cleared, or a firm mark is taken back. Saves, Undo and Redo remember that.
- If no guess is refuted, as when the wall had cracked before any chalk, she says instead that a firm mark must be wrong.

**Hints in chalk.** Hint or H chalks one mark that follows, as one move, and gives its reason wherever you're pointing. She takes the first in reading order that the firm marks alone don't force, or else the first of all. If none follows, she says so. While a tile is cracked, Hint is off, and H takes any conclusion.

**Taking back.** If you try to mark a firm tile, no mark changes, and she offers a button such as "Take back B1" for the last one that you tried. That opens the tile, as Backspace does at once, and you go on supposing. It's one move, which Undo reverses and "Rub it out" doesn't. The button goes when a mark changes, when supposing ends, or when you leave the wall or reload.

### Keys and the screen

"How to play" lists the keys. They act on the tile that you last moved to, by the mouse or the arrows, or else on the one with the focus. Enter and Space click that tile, unless a link or another button has the focus. After a hint that H opened, the keys carry on from where they were, unless you've moved since. Visiting another tab or window changes neither that tile nor the lit one. Only the arrows, Undo and Redo repeat when held.

A tap or a click presses the button that it began on, since her words about the tile that you're leaving stay until it's over. A screen reader hears a tile's mark, then "in chalk", "a guess" and "cracked" just when it's drawn so, and then its words. Cracks keep clear of words, and a name such as "Column C" is never split between lines.

On a narrow screen, a hint leaves as much of the wall in view as it can. So does supposing, which also keeps her buttons and Hint in view. The page scrolls once as you begin to suppose, and the wall stays still as you chalk or take back. In a low window her words get as few as two lines, and scroll.

## What must always hold

These are proved, except where a line says otherwise.

- **Walls.** Just one shading has every tile shaded exactly when its statement is false, and only that one wins. Each carving is checked for that as it's made, and discarded if it fails.
- **Words.** Every tile names at least one other, and its words are made from the statement that the checker uses. That the English names the same tiles and means the same is only tested.
- **Cracks.** With no hint open, a cracked tile or one that it names has a wrong mark. While your marks are right, only a hint's chalk can crack a tile, and only by really contradicting it. A full wall that hasn't won always has a crack.
- **Hints.** Unless you're supposing, every unsolved position has a hint, and finding it always ends, and can't crash unless the stack runs out. One tile's statement forces each step, and the advice is right. Its chalk never hides a mark of yours.
- **Marks.** Marking a tile or taking it back changes no other tile's mark, and taking back changes no chalk number. Keeping the chalk changes no mark.
- **Firm marks.** While you suppose, only taking back, Undo, Redo and Start over can change a firm mark. A conclusion never does. That a click or a tap on a tile never takes one back is only tested.
- **Reasons.** A mark that follows or is concluded is right if the marks before it are. Its reason is never a tile that had already cracked, or one that was marked earlier and that this mark cracks.
- **Conclusions.** While your firm marks are right, a conclusion makes no wrong mark firm. When she blames a firm mark, one really is wrong. This all rests on her earlier conclusions, and it's only tested that those come back unchanged from Undo, Redo, a save or another tab.
- **Fairness.** She never gives away whether a guess is right. No claim says this, but the code that judges chalk is given only the words and marks, and never the solution.
- **Saves.** A move is recorded unless the save has other marks for that wall than you saw, so a tab that's out of date erases nothing. It changes no other wall, and a wall that you've solved stays counted if you start it over. An undamaged save reads back as it was written. It's only tested that old saves, even those that record no conclusions, open with the same marks and chalk.
- **Links.** A link's code reads back as the same hour, day or fresh wall, and no two share a code. That a code goes on carving the same wall is only tested, on all twelve hours, four days and nearly a hundred fresh walls. A change to the mason, the vocabulary or the search could break that.

## What else is proved, and what is only tested

    stet prove --thorough
    stet test --thorough --scripts

The proofs cover site/src/rules/, and not the page that uses it. Of the rules of play, they cover which tiles crack, what a hint lists or argues, and the mark that a click then gives. They also cover guesses, reasons, conclusions, and what keeping, rubbing out and taking back do to the marks. A hint in chalk is proved to find a mark whenever one follows, and to prefer one that the firm marks don't force.

Everything else is only tested:

- Tests check all that the page draws and does, including the keys, Undo, chalk numbers, saving and other tabs. Some play long random games against a plain model that knows only the tiles' English. Visits to another tab are imitated, and the layout is measured only in the test machine's fonts.
- A reader that shares no code with the rules parses every kind of sentence, from every place on every size of wall, though it samples the pairs of tiles. The words of hints are checked against their arguments on 81 walls.
- Tests check that carving finishes, and that a wall is as hard as was asked.
- Tests check that a damaged part of a save costs no other wall its marks. If none of it can be read, the page says so, and every wall starts afresh.

## Limits

- Stet's pages are experimental, and this one has been tried only in Chromium.
- A double click is two clicks, even on a tile that a hint has settled. On a narrow screen, a second tap on "Take back" lands on the button that takes its place.
- If two tabs save within a few milliseconds, one's move may be lost.
- A save that's edited by hand can mislead her about which marks were concluded. A tab that runs an older version of the page turns them into guesses when it saves.
- A few fresh temples, such as 18621 and 30659, take some seconds to open.
- The order of the hours is fixed, though one may take more steps than the next.
- With the system's forced colors on, a lie isn't shaded, and only its heading tells it apart.
- On a small phone, a hint's own tile can be scrolled out of view, as C2 is on the twelfth hour at 375 × 553.
- In a very low window, a crack can move the wall when you aren't supposing, as A2 does on the first hour at 932 × 430.
- If the mouse leaves a tile in one jump just after a key, that tile stays lit and keeps the keys.

## The code

- site/src/rules/ has no state and no views. Start with statement.stet, carving.stet and wall.stet. Each file begins by saying what it's for.
- site/src/ has the state. game.stet makes the moves, place.stet knows where the player is, and hints.stet chooses between lesson.stet and chalk.stet. The page's tests are named for their subjects, and share the helpers in player.tests.
- site/src/views/ draws the page, and site/narrow.css lays it out on a narrow screen.

The page uses Stet's look, icons, dialogs, toasts, tooltips, shortcuts and undo. It leaves widgets/list_keys, which moves along one axis where a wall has two, and widgets/tabs, since the hours are links and often none is selected.

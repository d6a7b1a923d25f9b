# The Sphinx's Wall

A logic puzzle. Every tile says something about which tiles lie, such as "My row holds exactly two lies". Mark each one honest or shade it as a lie, until the whole wall agrees with itself.

There are twelve walls, one for each hour of the night, from 2 × 2 to 5 × 5. **More walls** has one for each day, and fresh ones that you can share by a link. Your marks are saved in the browser.

- **Hover** over a tile, or tap it once, to light up the tiles that it speaks of.
- **Click** for honest, and again for a lie. A tile cracks if your marks contradict it.
- **Suppose** lets you try marks in chalk, and then keep them or rub them out. The sphinx follows your chalk, draws the conclusion, and lets you take back a firm mark (see Supposing).
- **Hint** has the sphinx suppose something, and follow it a step at a time to a contradiction. Once she concludes, a click on that tile takes her advice, as do Enter, Space and the tap that would mark it. If you have wrong marks, she points those out first. While you suppose, she chalks a mark instead.
- **Keys** act on the tile that you last moved to, by the mouse or the arrows, or else on the one with the focus. Enter and Space click that tile, unless a link or some other button has the focus. After a hint that H opened, the keys carry on from the tile where they were, unless you've moved to another since. Going to another tab or window and back changes neither the tile that they act on nor the one that's lit. Only the arrows, Undo and Redo repeat when they're held.
- **A tap or a click** presses the button that it began on, in any size of window. Her words about the tile that you're leaving stay until it's over, so they can't move the button.
- **Undo** goes back up to 1,000 moves, but no further than when you opened the wall, or when another tab last changed it. It can't take back a win.
- **Redo** brings back whatever Undo has just taken away, even if Undo went as far as a solved wall that you had started over.
- **Start over** doesn't ask first, since Undo brings the marks back.

A screen reader hears a tile's mark, then "in chalk", "a guess" and "cracked" just when it's drawn so, and then its words. Cracks keep clear of a tile's words, and a name such as "Column C" is never split between lines. On a narrow screen, a hint leaves as much of the wall in view as its words and buttons allow.

It's written in Stet, whose pages are experimental, and has been tried only in Chromium.

    stet run --watch                  # serves the page, and needs Node 22.15 or later
    stet prove --thorough
    stet test --thorough --scripts

## Supposing

**Guesses.** The sphinx judges each chalk mark by the firm marks and the chalk numbered before it, afresh after every change. It *follows* if the opposite mark would leave some tile with no way to fit its words, however the open tiles were marked. That tile is its *reason*: the chalked tile itself or one that names it, marked or open, and the first in reading order if there are several. A tile that the firm marks and the earlier chalk have already cracked is never a reason. A mark with no reason is a *guess*, unless it's concluded. A guess has a dashed border and a question mark. She speaks of the chalked tile that you point at, or else of the one with the highest number. An ordinary hint's chalk is never called a guess.

**Conclusions.** When a tile is cracked, she finds the first chalk mark by which the wall had a crack. The last guess at or before it is refuted, and she offers a button such as "So C2 lies". That's one move, which gives the tile the opposite mark and rubs out all later chalk.

- If no earlier guess is left, that mark and the chalk before it become firm, and supposing ends.
- Otherwise it stays in chalk, with its number. It's *concluded*, and not a guess, until it or any chalk before it is changed or cleared, or a firm mark is taken back. That's saved with the marks, and Undo and Redo restore it.
- If no guess is refuted, she says that one of your firm marks must be wrong, and offers no conclusion. That includes a wall that your firm marks had cracked before any chalk.

**Hints.** Each press of Hint or H chalks one mark that follows, as one move, and gives its reason, whichever tile you were pointing at. She takes the first in reading order that doesn't follow from the firm marks alone, or else the first that does. If none follows, she says so. While a tile is cracked, Hint is off, and H takes the conclusion if there is one.

**Taking back a firm mark.** Chalk only goes on open tiles. If you try to mark a firm one, by a click, a tap, a right click, Enter, Space, T or F, no mark changes, and she offers a button such as "Take back B1". There's only one, for the firm tile that you last tried. It goes when the marks change in any way, when supposing ends, or when you leave the wall or reload.

- The button opens that tile, and you go on supposing. Backspace on a firm tile does the same at once.
- Your chalk keeps its marks and numbers, and she judges it by the firm marks that are left. Any conclusion in chalk may have rested on the mark that went, so each is a guess again, unless it follows.
- It's one move, which is saved like any other. Undo brings back the mark and those conclusions, and "Rub it out" doesn't.

**On a phone,** her buttons and Hint stay in view while you suppose, with as much of the wall as they allow. The page scrolls once as you begin, and the wall doesn't move as you chalk or take back a mark. In a low window her words get as few as two lines, and scroll.

These must always hold:

- While your firm marks are right, a conclusion never makes a wrong mark firm. It never changes a mark that's already firm.
- What she says of your chalk comes from the words and marks on the wall alone, so she never gives away whether a guess is right.
- She never says that a mark follows from a tile that had already cracked.
- Taking back a mark changes no other tile's mark, and no chalk number.
- While you suppose, no click or tap on a tile ever costs you a firm mark.
- Links and games that were saved before she followed chalk open with the same marks and chalk.

## Limits

- A double click is two clicks, even on a tile that a hint has settled. On a narrow screen her buttons share a row, so a second tap on "Take back" lands on the one that takes its place.
- Saves are one value, so if two tabs save within a few milliseconds, one's move may be lost.
- A save's word is taken for which marks were concluded, so one that's edited by hand can mislead her. A tab that's still running an older version of the page turns them back into guesses when it saves.
- A few fresh temples, such as 18621 and 30659, take some seconds to open.
- The order of the hours is fixed, though one may take more steps than the next.
- With the system's forced colors on, a lie isn't shaded, and only its heading tells it apart.
- On a small phone, a hint's own tile can be scrolled out of view, as C2 is on the twelfth hour at 375 × 553.
- In a very low window, a crack can move the wall when you aren't supposing, as A2 does on the first hour at 932 × 430.
- If the mouse leaves a tile in one jump just after a key, that tile stays lit and keeps the keys.

## How the brief was read

The brief says that a tile speaks of "other tiles", but also has one speak of "its row". A statement may include its speaker, so long as it names another tile too: a whole row, a whole column or the corners include a speaker who stands there, and a tile can say "B2 and I".

"My column above me", "My column below me", "My row left of me" and "My row right of me" run to the edge of the wall, and never include the speaker. Neighbors share an edge. Tiles agree if they're all honest or all lie. Zero is even.

## The rules that it keeps

### Proved

The proofs cover the rules, in site/src/rules/, and not the page that uses them. These are only tested: the drawing, the sphinx's sentences, which move each click, tap or key makes, and that a tile's English means what the checker takes it to mean.

**Walls**

- In a wall's solution, a tile is shaded exactly when its statement is false, and no other shading has that property. So no wall has a paradox or a second reading. Each carving is checked as it's made, and discarded if it fails.
- Every tile names at least one other. Its words, and the tiles that the checker counts for it, are made from the same statement.
- You win with a finished wall that agrees with itself, and with nothing else.

**Cracks**

- With no hint open, a tile is cracked just if it's marked, and no way of marking the open tiles would make its statement fit that mark. Then it, or a tile that it names, has a wrong mark. A wrong mark may crack nothing yet.
- A hint about wrong marks cracks just those. Any other hint cracks just the tile that it contradicts, and only once it gets there.
- You never see a crack while all your marks are right, except one that a hint's chalk really contradicts. If you've marked every tile and haven't won, some tile is cracked.

**Hints, when you aren't supposing**

- There's a hint from every position but the solved one, on every wall, in whatever order you've marked it. Working it out always ends, and can't crash unless the stack runs out.
- If you have wrong marks, the hint lists all of them and no others.
- Otherwise it argues about an open tile, and concludes the right mark. It takes at most four steps between its supposition and its contradiction.
- Each step chalks only marks that one tile's statement forces, given what the wall shows by then. At the end, the wall really does contradict a tile. A hint's chalk never hides a mark of yours.
- A click on the tile that a finished hint argues about gives it the right mark, and never the one that was just refuted. Any other click gives the mark that it would with no hint open.

**Marks and chalk.** Undo, Redo and Start over are only tested. It's also only tested that your chalk is numbered in the order that you made it, and that it all turns firm if it wins the wall.

- Marking a tile leaves every other tile alone.
- Starting to suppose and marking in chalk never change your firm marks, and rubbing out leaves just those. Keeping the chalk makes it firm, and changes no mark.
- Taking back opens a firm tile while you suppose, and otherwise does nothing. You go on supposing, and no other tile's mark or chalk number changes.
- While you suppose, only taking back can lose you a firm mark, apart from Undo, Redo and Start over. That a click or a tap on a tile never takes one back is only tested.

**Guesses and conclusions.** She works these out from the wall's words and marks, and never from its solution.

- A chalk mark is a guess just if it neither follows nor is concluded. One that follows is given the first of its reasons, and is right if the marks before it are.
- A mark's reason is never a tile that the marks before it had cracked. If the reason is a tile that was marked before, the mark doesn't crack it either.
- She refutes just the last guess at or before the first crack. The conclusion flips it and rubs out later chalk, and ends the supposition just if no earlier guess is left.
- A conclusion in chalk lasts just until it, or chalk before it, is changed or cleared, or a firm mark is taken back. While it lasts, it's right if the marks before it are.
- So while your firm marks are right, a conclusion makes no wrong mark firm. And if there's a crack but no conclusion, a firm mark really is wrong. Both rest on her earlier conclusions. Those that come back from Undo, Redo, a save or another tab aren't checked again, and that they come back unchanged is only tested.
- A conclusion never changes a firm mark, right or wrong.
- If a mark follows for any open tile, a hint in chalk finds one. It prefers one that doesn't follow from the firm marks alone.

**Saves and links.** Keeping the save in the browser, and sharing it between tabs, are only tested.

- A move goes into the save, unless the save has other marks for that wall than the ones you saw. Then the move is dropped, so a tab that's out of date erases nothing. That doesn't cover two tabs that save at the same moment (see Limits).
- Saving one wall changes nothing of any other. A wall that you've solved still counts as solved if you start it over.
- A save that isn't damaged reads back just as it was written.
- The code in a wall's link reads back as the same hour, day or fresh wall, and no two share a code.

### Only tested

- That the English names exactly the tiles that the checker uses, and means what it checks. A reader in the tests, which shares no code with the rules, parses every kind of sentence from every place on every size of wall. It tries every pair of named tiles in one sentence, and samples the pairs in the rest.
- That a hint's words follow its argument. On the twelve hours, 24 daily walls and 45 fresh ones, each step has to cite marks that are on the wall, and that are enough for what it concludes.
- That carving a wall always finishes, and that the wall is as hard as was asked.
- That a code goes on meaning the same wall. A save or a link holds only the code, so a change to the mason, the vocabulary or the search would change what they mean. Tests pin all twelve hours, four days and six fresh walls, both in the rules and on the page, and the first 30 fresh walls of each size in the rules. Their puzzles and solutions are also pinned apart from their words.
- That a game saved before she followed chalk opens with the same marks and chalk.
- That a damaged part of a save is dropped without costing any other wall its marks. If none of it can be read, as when it's cut short, the page says so and every wall starts afresh.
- All that the page draws and does, including highlights, counts, chalk numbers, saving, Undo, the keys and when she offers to take back a mark. Three tests play long games against a plain model, with a second tab joining in. The model judges chalk by the tiles' English, and the rules are compared with it on larger walls too. Another test follows the keys through hints that end in seven ways.
- That every key that marks a tile acts on the same one, as the player roams by the mouse, the arrows and the focus, and visits other tabs. The tests imitate the focus events that Chromium sends on such a visit.
- That a tap or a click at a button's edge does what Enter on it does, in windows of drawn sizes, and that Redo brings back each board that Undo took from a replay.
- What a screen reader calls a tile, and the layout: that cracks touch no word, that names stay whole, and that at 390 × 750 every hint on the twelfth hour leaves all five rows in view. While you suppose, her buttons stay in view and the wall stays still in six sizes of window, and so they do when a mark is taken back. The layout is measured only in the fonts that the tests' machine has.

## The code

- site/src/rules/ has no state and no views. Start with statement.stet, carving.stet and wall.stet. inference.stet, argument.stet and search.stet do the reasoning, and solvable.stet proves that a hint is always there. mason.stet carves the walls, scene.stet decides what each tile shows, and telling.stet what a click does. reason.stet, supposition.stet and conclusion.stet follow the player's chalk, and remarks.stet has her words for it.
- site/src/game.stet, lesson.stet, chalk.stet, focus.stet and showing.stet have the state, and site/src/views/ draws it.

The page uses Stet's look, icons, dialogs, toasts, tooltips, shortcuts and undo. It leaves widgets/list_keys, which moves along one axis where a wall has two, and widgets/tabs, since the hours are links with addresses of their own and often none is selected.

# The Sphinx's Wall

A logic puzzle. Every tile says something about which tiles lie, such as "My row holds exactly two lies". Mark each one honest or shade it as a lie, until the whole wall agrees with itself.

There are twelve walls, one for each hour of the night, from 2 × 2 to 5 × 5. **More walls** has one for each day, and fresh ones that you can share by a link. Your marks are saved in the browser.

- **Hover** over a tile, or tap it once, to light up the tiles that it speaks of.
- **Click** for honest, and again for a lie. A tile cracks if your marks contradict it.
- **Suppose** lets you try marks in chalk, and then keep them or rub them out.
- **Hint** has the sphinx suppose something, and follow it a step at a time to a contradiction. If you have wrong marks, she points those out first.

It's written in Stet, whose pages are experimental, and has been tried only in Chromium.

    stet run --watch                  # serves the page, and needs Node 22.15 or later
    stet prove --thorough
    stet test --thorough --scripts

## How the brief was read

The brief says that a tile speaks of "other tiles", but also has one speak of "its row". Here every tile names at least one other, and may name itself too: a row, a column or the corners include a speaker who stands there, and a tile can say "B2 and I".

Neighbors share an edge. Above, below, left and right run straight to the edge of the wall. Tiles agree if they're all honest or all lie. Zero is even.

## The rules that it keeps

**Proved,** of the checker's meaning for each statement:

- In a wall's solution, a tile is shaded exactly when its statement is false, and no other shading has that property. So no wall has a paradox or a second reading. Each carving is checked as it's made, and discarded if it fails.
- You win with a finished wall that agrees with itself, and with nothing else.
- You never see a crack while all your marks are right, except the one that a hint supposes. If you've marked every tile and haven't won, some tile is cracked.
- A hint never concludes a wrong mark, or calls a right one a mistake. The search for an argument isn't proved. Its answer is checked on every call, and that check is proved.
- Chalk never changes your firm marks, and rubbing it out leaves just those.
- A tile's words, and the tiles that the checker counts for it, are made from the same statement.

**Only tested:**

- That the English names exactly the tiles that the checker uses, and means what it checks. A reader in the tests, which shares no code with the rules, parses every kind of sentence from every place on every size of wall. It samples the pairs of named tiles.
- That carving a wall always finishes, and that the wall is as hard as was asked.
- That there's a hint from any unfinished position, with at most four steps between its supposition and its contradiction, and that its words follow the argument.
- All that the page draws and does, including highlights, counts, saving, Undo and the keys.

A save or a link holds only a wall's code, so a change to the mason or the vocabulary would change what they mean. A test pins five walls to catch that.

## The code

- site/src/rules/ has no state and no views. Start with statement.stet, carving.stet and wall.stet. inference.stet, argument.stet and search.stet do the reasoning, and mason.stet carves the walls.
- site/src/game.stet, lesson.stet and showing.stet have the state, and site/src/views/ draws it.

The page uses Stet's look, icons, dialogs, toasts, tooltips, shortcuts and undo. It leaves widgets/list_keys, which moves along one axis where a wall has two, and widgets/tabs, since the hours are links with addresses of their own and often none is selected.

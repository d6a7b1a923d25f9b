# Reviews

## 2027-01-08, of 04d99d7

I built the page, and played it in Chromium by mouse, keys and touch, in windows from 320 × 568 to 1920 × 950.

- I played 40 random games, about 2,200 steps, against a separate model that reads only the tiles' English. They took in chalk, guesses, cracks, conclusions, taking back, Undo, Redo and reloads. Each of their walls had just one solution. Five games parted from the model at a press that did nothing: two were bug 1, and three seem to be my script pressing faster than a person would.
- I solved all twelve hours by hints alone. I tried two tabs on one wall, a full store, a save cut short, 15 odd links, keys under a dialog, double clicks, and Start over followed by Undo.
- I carved all 100,000 tablets, all 100,000 shrines and about 33,000 temples outside the page. All of them finished, the slowest in about 5 seconds.

No proved rule failed, and I saw no wrong verdict or hint.

### Bugs

**1. On a tablet held sideways, a tap on one of her buttons can do nothing.** Use a touch screen, with nothing saved.

- *Input:* At 1024 × 660, on the second hour, press Suppose, and chalk A1, C2 and A2 honest. Tap A1 once to read it. Wait a second, and tap the middle of "So C2 lies".
- *Right:* C2 becomes a lie in chalk, and A2 is rubbed out, as README.md says of that button, and as happens at 1024 × 768.
- *Seen:* No mark changes. Her words change, and the button jumps 23 px down. A second tap on it works.
- *"Take back" does it too.* At 1024 × 700, on the ninth hour, firmly mark A1, C2, D3, B4, C4 and D4 honest and C3 a lie. Press Suppose, and chalk C1, A2 and B1 honest. Tap C3 until she offers "Take back C3", and tap the middle of that. C3 should open, and it stays a firm lie.
- "Keep it" missed in the same way at 1024 × 600, 1280 × 650 and 1366 × 650.

**2. Enter and Space change the tile with the focus, and not the one that the mouse last moved to.**

- *Input:* On the second hour, click A1, move the mouse onto C2 so that it lights up, and press Enter or Space.
- *Right:* C2 is marked honest, as it is by T. README.md says that keys "act on the tile that you last moved to, by the mouse or the arrows, or else on the one with the focus", and counts Enter and Space among the ways to mark a tile.
- *Seen:* C2 stays open, and A1's mark changes, from honest to a lie.
- *While supposing:* With nothing saved, click B1, press Suppose, click A1, point at B1 and press Enter. No mark should change, and she should offer "Take back B1". Instead A1's chalk turns to a lie, B1 cracks, and she offers "So A1 is honest".

**3. Undo stops after 1,000 moves.** This is small, since few players will make so many on one visit to a wall.

- *Input:* On the third hour, mark A1 honest. Point at B1, and press T 1,001 times. Then Undo as far as it goes.
- *Right:* The wall is blank, since README.md says that Undo "goes back as far as when you opened the wall".
- *Seen:* Undo turns off with A1 and B1 still honest.

### For the owner to decide

- **Should a slow second tap on "Take back" be guarded?** README.md's Limits say that it lands on the button that takes its place. At 390 × 750, on the second hour, I marked B1 firmly honest, chalked A1, C2 and A2 honest, and tapped "Take back B1". A second tap within about half a second was ignored. One after 0.6 seconds took "So C2 lies", which rubbed out A2. Undo reverses that.
- **Should the wall stay still when you aren't supposing, too?** At 932 × 430, on the first hour, a click on the middle of A2 cracks it and moves the wall up 43 px, so the second click, for a lie, would miss the tile. I saw no such move in windows 585 px high or more.
- **Should a slow temple say that it's being carved?** Temple 18621 took 13 seconds to open on a busy machine, 30659 took 9, and 257 took 5. README.md's Limits accept the wait.

## 2027-01-08, of 7fcc802

The code is the same as in the review above, so I looked where that one didn't, and didn't try its bugs again. I played the built page in Chromium.

- I checked 1,365 hints on 140 daily walls and temples, with from none to four steps, against a separate model that reads only the English. Each step cited marks that were on the wall, and that were enough for it.
- I made about 4,000 random presses that mixed mouse, keys, hints, chalk, changes of wall, the browser's Back and resizing. After each I checked the highlights and the counts, and with no hint open, the cracks and the save.
- I carved all 100,000 temples and 100 years of daily walls outside the page. All finished, and none that I then opened was slower than temple 18621. The model found just the one solution for the next ten years' walls and 1,500 temples.
- I tried a game that the first version of the page had saved, storage that's blocked or cleared, a frozen tab, coming Back from another page, and Today's wall in four locales and time zones.
- I tried phones held sideways and turned while supposing, taps between tiles, large type and high contrast. In twelve sizes of window, no word left its tile or met a crack.

No proved rule failed, and I saw no wrong verdict or hint.

### Bugs

Both are small.

**1. One Undo too many loses a replay of a solved wall, and Redo can't bring it back.**

- *Input:* On the second hour, mark A1 and A2 honest and shade the rest, which wins. Press Start over, mark A1 and A2 honest, and shade B1. Press Undo four times, or hold Ctrl+Z. The solved wall comes back. Press Redo.
- *Right:* Redo steps forward to the blank wall and then the three marks, as it does after undoing Start over on a wall that isn't solved. README.md says only that Undo can't take back a win, and Start over is allowed on a solved wall.
- *Seen:* Redo is off, and Ctrl+Shift+Z does nothing. Only Start over leaves the solved wall, and Redo is still off after it, so the replay's marks are gone. The tests' model also has Redo off on any solved wall.

**2. After a visit to another tab, the keys change the tile that was last clicked, and not the one under the mouse.** Unlike bug 2 above, this isn't about Enter or Space.

- *Input:* On the second hour, click A1, and move the mouse onto C2 so that it lights up. Without moving the mouse, go to another tab and come back. Press F.
- *Right:* C2 is shaded, as it is without the visit. README.md says that keys "act on the tile that you last moved to, by the mouse or the arrows".
- *Seen:* A1 is lit, though the mouse is still on C2. F turns A1 from honest to a lie, and C2 stays open.

### For the owner to decide

- **Should she still say that a mark "follows" from a tile that has already cracked?** On the second hour, chalk A1, C2 and A2 honest, which cracks A2, and then chalk B2 honest. She says: "It follows that B2 is honest. A2 is honest, and otherwise its words “My row right of me holds only lies” would be false." Yet B2 being honest makes those words false. Click B2 again, and she gives the same reason for "It follows that B2 lies". That meets README.md's rule, and her conclusion is right, but it reads as bad logic.
- **Should the keys do anything when the mouse has slipped off a tile?** They then act on the tile that was last clicked, though nothing is lit. On the second hour, click B1, press Suppose, and click A1 and then B1. Point at A1, let the mouse slip into the joint below it, and press Backspace. A1's chalk stays, and B1's firm mark is taken back. Undo reverses that. README.md's "or else on the one with the focus" may allow it.
- **Should a hint keep its own tile in view on a small phone?** At 375 × 553, the first hint on the twelfth hour concludes that C2 lies, with C2 mostly scrolled off the top.
- **Should lies be shaded in high contrast?** With the system's forced colors on, open, honest and lying tiles have the same background, and only the small heading tells them apart.

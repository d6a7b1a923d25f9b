# Reviews

## 2027-01-08, of 04d99d7

I built the page, and played it in Chromium by mouse, keys and touch, in windows from 320 × 568 to 1920 × 950.

- I played 40 random games, about 2,200 steps, against a separate model that reads only the tiles' English. They took in chalk, guesses, cracks, conclusions, taking back, Undo, Redo and reloads. Each of their walls had just one solution. Five games parted from the model at a press that did nothing: two were bug 1, and three seem to be my script pressing faster than a person would.
- I solved all twelve hours by hints alone. I tried two tabs on one wall, a full store, a save cut short, 15 odd links, keys under a dialog, double clicks, and Start over followed by Undo.
- I carved all 100,000 tablets, all 100,000 shrines and about 33,000 temples outside the page. All of them finished, the slowest in about 5 seconds.

No proved rule failed, and I saw no wrong verdict or hint.

### Bugs

**1. On a tablet held sideways, a tap on one of her buttons can do nothing.** Use a touch screen, with nothing saved.

- *Input:* At 1024 × 660, on the second hour, press Suppose, and chalk A1, C2 and A2 honest. Tap A1 once to read it. Wait a second, and tap the middle of "So C2 lies".
- *Right:* C2 becomes a lie in chalk, and A2 is rubbed out, as README.md says of that button, and as happens at 1024 × 768.
- *Seen:* No mark changes. Her words change, and the button jumps 23 px down. A second tap on it works.
- *"Take back" does it too.* At 1024 × 700, on the ninth hour, firmly mark A1, C2, D3, B4, C4 and D4 honest and C3 a lie. Press Suppose, and chalk C1, A2 and B1 honest. Tap C3 until she offers "Take back C3", and tap the middle of that. C3 should open, and it stays a firm lie.
- "Keep it" missed in the same way at 1024 × 600, 1280 × 650 and 1366 × 650.

**2. Enter and Space change the tile with the focus, and not the one that the mouse last moved to.**

- *Input:* On the second hour, click A1, move the mouse onto C2 so that it lights up, and press Enter or Space.
- *Right:* C2 is marked honest, as it is by T. README.md says that keys "act on the tile that you last moved to, by the mouse or the arrows, or else on the one with the focus", and counts Enter and Space among the ways to mark a tile.
- *Seen:* C2 stays open, and A1's mark changes, from honest to a lie.
- *While supposing:* With nothing saved, click B1, press Suppose, click A1, point at B1 and press Enter. No mark should change, and she should offer "Take back B1". Instead A1's chalk turns to a lie, B1 cracks, and she offers "So A1 is honest".

**3. Undo stops after 1,000 moves.** This is small, since few players will make so many on one visit to a wall.

- *Input:* On the third hour, mark A1 honest. Point at B1, and press T 1,001 times. Then Undo as far as it goes.
- *Right:* The wall is blank, since README.md says that Undo "goes back as far as when you opened the wall".
- *Seen:* Undo turns off with A1 and B1 still honest.

### For the owner to decide

- **Should a slow second tap on "Take back" be guarded?** README.md's Limits say that it lands on the button that takes its place. At 390 × 750, on the second hour, I marked B1 firmly honest, chalked A1, C2 and A2 honest, and tapped "Take back B1". A second tap within about half a second was ignored. One after 0.6 seconds took "So C2 lies", which rubbed out A2. Undo reverses that.
- **Should the wall stay still when you aren't supposing, too?** At 932 × 430, on the first hour, a click on the middle of A2 cracks it and moves the wall up 43 px, so the second click, for a lie, would miss the tile. I saw no such move in windows 585 px high or more.
- **Should a slow temple say that it's being carved?** Temple 18621 took 13 seconds to open on a busy machine, 30659 took 9, and 257 took 5. README.md's Limits accept the wait.

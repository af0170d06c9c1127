# Reviews

## 2027-01-08, after Swap (d1b1856)

I tried the released site in headless Chromium 156, with real mouse, touch and key events, and looked at screenshots. Poses are written as in TICKET.md. "The trio" is night 8 with Dot (0, 0) facing 2, rolled; Pip (-2, 1) facing 1, rolled; and Biscuit (1, 1) facing 2.

### Bugs

**1. A curled piglet is drawn straight while it complains about an edge of its rump.**

- Input: the trio, with Dot chosen. Press Swap, press Pip's card, and then press Curl. Dot is now at (-2, 1) facing 1, curled and rolled, and its back is cold.
- Right: Dot is drawn curled, with its rump on (-1, 0). The puzzle is about which cells a piglet covers, and README.md says that the piglets show what the rules say.
- Seen: Dot stays straight, with its rump on the empty cell (-2, 0), and the cell that it really covers looks like bare straw. Its outline, its marks, the Uncurl button and the save all say that it's curled. Now choose Biscuit and click the rump that you see: that doesn't choose Dot, but moves Biscuit to (-1, -1).
- It doesn't need Swap, and lasts through a reload. With Dot at (-2, 0) facing 1, curled and rolled, the rump hangs outside the fence. In a full pen on night 12, a rump was drawn under another piglet's head.
- It's drawn rightly with reduced motion on, or when the rump isn't sore. Only a screenshot shows it, since the classes and computed styles say curled.

**2. A double click that answers Swap also moves the piglet out of its new place.**

- Input: the trio, with Dot chosen. Press Swap, and double-click Pip's rump, at the middle of (-2, 0), with about 140 ms between the clicks. A double tap does the same.
- Right: Dot lies at (-2, 1) facing 1, straight and rolled, and one Undo gives the trio. The ticket says that each takes the other's place exactly, in one step of Undo. The second click is on a cell that Dot now covers, and after a pause of 200 ms it moves nobody.
- Seen: Dot ends up at (-2, 0) facing 1, curled and rolled, and one Undo gives only the swapped heap. Double-clicking Pip's waist or head gave the right heap.

### For the owner to decide

- **A near miss on a piglet moves the chosen one on top of it.** About 18% of the area of a piglet's cells counts as straw. In the trio, with Dot chosen, click just inside the top right corner of Pip's waist cell: Dot leaves its place and clambers on Pip. While Swap is asking, that click calls it off.
- **Two tabs that save at the same instant lose a move, even on different levels.** With nights 7 and 8 open, one of the two moves was silently taken back in 15 of 15 tries at the same instant, 4 of 15 at 5 ms apart, and none at 15 ms. One player could hardly do that, except with a slow hint that lands in the other tab.
- **All out can't be undone after leaving the level.** Press All out, go to another night and come back, and the heap is gone, with Undo unavailable.
- **A half-done litter of strays is saved, but Nights has no way back to it.** Once you've moved on another level, it takes its address or the browser's history. Nights doesn't list an earlier day's heap either.
- **A new start on a finished level is dropped after 50 other heaps,** without a word. README.md allows that.

### Tried, and found sound

- About 2,500 random drags, traces, taps, keys, swaps, hints, undos and reloads, on a desktop and two phones, against a model of the rules that I wrote separately. It compared swaps, pins, clambering, each wish, the tally, Undo and the save.
- Swap and Escape with a tip or a dialog open, keys after the focus is lost, and drags that end outside the pen.
- Storage that's full, blocked or cut short, a frozen tab, Back to a cached page, 20 odd addresses, and the daily heap in three time zones.
- Check on random starts for many thousands of litters of eight, in a native build. The slowest took under half a second. In the browser with no worker, the ticket's slow start took 3 s.

## 2027-01-08, a second look (7c45163)

The code is the same as above, so those bugs still stand. I tried the released site in headless Chromium 156, with real mouse, touch and key events, and looked where that review didn't.

### Bugs

**1. On a phone that's on its side, a piglet that clambers over the bottom fence covers the buttons, and takes their taps.**

- Input: night 2, with an empty pen, at 667 × 375. Drag Otis to (-1, 1), the second cell of the bottom row. Tap the middle of Right three times.
- Right: Otis turns three times, and lies down facing 3. The page itself says "Turn, curl or move until there's room", and README.md says that each button can be seen at this size.
- Seen: after two turns, Otis's head hides nearly all of Right. The third tap does nothing, and nor do the next ones. Left still works.
- It can also make a move that wasn't asked for. At 844 × 390, with Otis at (0, 1) facing 1, choose Clover and tap the middle of Swap: that chooses Otis. Choose Clover again, tap the bottom of Swap to get the question, and tap its middle to call it off. Clover and Otis are swapped, though the ticket says that Swap again "calls it off, and does nothing else".
- It's easy to meet. On night 2 at 667 × 375, 15 of the 16 slanting straight poses on the bottom row cover the middle of a button or of its icon. I saw it on nights 1, 2, 3, 5, 8 and 12, at 932 × 430 too, and with a mouse at 1280 × 490.

**2. A double click in Nights moves a piglet in the heap that it opens.**

- Input: save the trio, and go to night 1, at 1280 × 800. Press Nights, and double-click the middle of Fusspots, with 60 to 300 ms between the clicks.
- Right: night 8 opens with the trio. The player only chose a night, and README.md says that heaps come back just as they were left.
- Seen: Dot has moved from (0, 0) to (1, 0), and that's saved. Undo mends it, but only if you notice before you reload or leave the level.

**3. With the browser's font size at "Very large" (24 px), the cards cover some of the buttons.**

- Input: that setting, at 1280 × 720, on night 12. Press H, and then click the middle of Pin.
- Right: Biscuit is pinned. The page follows that setting, so its buttons should still work.
- Seen: Pin is under Clover's card, so Clover is chosen and nobody is pinned. The middle of Hint is covered too. At 1100 × 650, so are Roll over, Take out and Check, and the message runs down over the title and the pen, about a word to a line. No button's middle was covered at 20 px, or at 1920 × 945.

### For the owner to decide

- **On a stalled connection, Mum doesn't answer.** Her first search fetches a script. While the server held that request open, Check on the trio still said "Mum is thinking…" after 90 s, and a Hint after another move waited too. If the request fails outright, she answers at once.
- **On a phone, a tap that slips 6 or 7 px doesn't answer Swap.** On night 12 it counts as a drag, so the question goes, the tapped piglet is chosen, and nobody swaps. A real phone may hide so small a slip from the page, and I had none to try.
- **Holding a key repeats it, whatever it does.** Half a second of repeats of H solves the trio's night, and marks it finished for good. S and P flip on and off.
- **A double click does more than Swap's first click asked for,** in two more places than the last review found. On the straw, it calls Swap off and then moves the chosen piglet there. On a card, it swaps and then chooses the other piglet.
- **In a light high-contrast theme, the chosen card's name can hardly be read,** as it's magenta on purple for Dot. The legend also loses its colors.

### Tried, and found sound

- The layout in 35 other sizes of phone, tablet and desktop, for nine heaps, including strays, a daily heap and the close view of a snoring one.
- A second finger during a drag, a cancelled touch, a long press, a right click and keys during a drag, the game's keys under a dialog, Caps Lock, and Back with a dialog open.
- The arrow keys reach every cell that a waist can lie on, in all 12 nights, 800 days and 36,000 litters of strays.
- Check on 675,000 random starts for litters of eight, with pins, in a native build. None panicked, and the slowest took 0.7 s. Ten dropped questions in a row left no worker running.

# Reviews

## 2027-01-08, after Swap (d1b1856)

I tried the released site in headless Chromium 156, with real mouse, touch and key events, and looked at screenshots. Poses are written as in TICKET.md. "The trio" is night 8 with Dot (0, 0) facing 2, rolled; Pip (-2, 1) facing 1, rolled; and Biscuit (1, 1) facing 2.

### Bugs

**1. A curled piglet is drawn straight while it complains about an edge of its rump.**

- Input: the trio, with Dot chosen. Press Swap, press Pip's card, and then press Curl. Dot is now at (-2, 1) facing 1, curled and rolled, and its back is cold.
- Right: Dot is drawn curled, with its rump on (-1, 0). The puzzle is about which cells a piglet covers, and README.md says that the piglets show what the rules say.
- Seen: Dot stays straight, with its rump on the empty cell (-2, 0), and the cell that it really covers looks like bare straw. Its outline, its marks, the Uncurl button and the save all say that it's curled. Now choose Biscuit and click the rump that you see: that doesn't choose Dot, but moves Biscuit to (-1, -1).
- It doesn't need Swap, and lasts through a reload. With Dot at (-2, 0) facing 1, curled and rolled, the rump hangs outside the fence. In a full pen on night 12, a rump was drawn under another piglet's head.
- It's drawn rightly with reduced motion on, or when the rump isn't sore. Only a screenshot shows it, since the classes and computed styles say curled.

**2. A double click that answers Swap also moves the piglet out of its new place.**

- Input: the trio, with Dot chosen. Press Swap, and double-click Pip's rump, at the middle of (-2, 0), with about 140 ms between the clicks. A double tap does the same.
- Right: Dot lies at (-2, 1) facing 1, straight and rolled, and one Undo gives the trio. The ticket says that each takes the other's place exactly, in one step of Undo. The second click is on a cell that Dot now covers, and after a pause of 200 ms it moves nobody.
- Seen: Dot ends up at (-2, 0) facing 1, curled and rolled, and one Undo gives only the swapped heap. Double-clicking Pip's waist or head gave the right heap.

### For the owner to decide

- **A near miss on a piglet moves the chosen one on top of it.** About 18% of the area of a piglet's cells counts as straw. In the trio, with Dot chosen, click just inside the top right corner of Pip's waist cell: Dot leaves its place and clambers on Pip. While Swap is asking, that click calls it off.
- **Two tabs that save at the same instant lose a move, even on different levels.** With nights 7 and 8 open, one of the two moves was silently taken back in 15 of 15 tries at the same instant, 4 of 15 at 5 ms apart, and none at 15 ms. One player could hardly do that, except with a slow hint that lands in the other tab.
- **All out can't be undone after leaving the level.** Press All out, go to another night and come back, and the heap is gone, with Undo unavailable.
- **A half-done litter of strays is saved, but Nights has no way back to it.** Once you've moved on another level, it takes its address or the browser's history. Nights doesn't list an earlier day's heap either.
- **A new start on a finished level is dropped after 50 other heaps,** without a word. README.md allows that.

### Tried, and found sound

- About 2,500 random drags, traces, taps, keys, swaps, hints, undos and reloads, on a desktop and two phones, against a model of the rules that I wrote separately. It compared swaps, pins, clambering, each wish, the tally, Undo and the save.
- Swap and Escape with a tip or a dialog open, keys after the focus is lost, and drags that end outside the pen.
- Storage that's full, blocked or cut short, a frozen tab, Back to a cached page, 20 odd addresses, and the daily heap in three time zones.
- Check on random starts for many thousands of litters of eight, in a native build. The slowest took under half a second. In the browser with no worker, the ticket's slow start took 3 s.

# Piglets in a Heap

A bedtime puzzle. Turn and curl piglets in the straw until each one touches its friends, avoids its rivals and has as warm a back as it wants. Unhappy piglets wriggle where it hurts, and a correct heap snores.

There are twelve nights that teach the game, a daily heap, and endless litters of three to eight strays. Each puzzle has its own address to send to a friend, and your progress is kept in the browser.

    stet run --watch     # serves the page, and prints its address
    stet test --scripts  # needs Node 22.15 or later, and `chromium` on the PATH
    stet prove
    stet release         # writes the site to site/dist

It's written in Stet, whose pages are experimental. It has only been tried in Chromium. It fits windows from 320 × 240 up at the browser's usual font size of 16 px, and from 480 × 360 up at any font size from 16 to 24 px.

## How to play

Drag a piglet into the pen, and use the buttons to turn it, curl it or roll it over. Or choose a piglet, and trace three empty cells from its tail to its snout. The cards tick off each wish. **Hint** has Mum move one piglet toward a correct heap, and send out whoever is in its way. She picks a heap that keeps every pinned piglet, and leaves as many of the other lying ones just as they lie as any such heap could. If there's none, she moves nobody, and says whom to unpin. Everything can be done by keys too, which **How to play** lists.

**Check** asks Mum about the piglets that are lying down, and moves nobody. She gives the first of these answers that applies. Those she names, in card order, get a star in the pen and on their cards. The answer and its stars go for good at the next change of the heap or the level, and aren't saved.

| Mum says | It means |
|-|-|
| So far, so good. | Some correct heap keeps them all as they lie |
| Try moving Dot and Pip. | Some correct heap keeps every pinned piglet, and these are the fewest others that have to move. A Hint now steers toward a heap that moves just them |
| Try unpinning Dot. | These are the fewest pins that have to come out for a correct heap to keep the rest |

**Pin** holds the chosen piglet where it's lying, until it's unpinned. Nothing moves it meanwhile, not even Swap, Hint or All out, and if you try, the page says "Dot is pinned." until the next choice, question or change of the heap. Pinning or unpinning is a change of the heap like any other, but makes no noise.

**Swap** asks "Swap Dot with whom?" about the chosen piglet, in place of any other message. Tap another piglet or press its card, and each takes the other's place exactly, whether that's lying, clambering or in the yard. The first stays chosen, and it's a move like any other. Swap again, Escape, a tap on empty straw or picking the same piglet just calls it off. A drag, a trace, or another of the game's keys or the buttons under the pen calls it off and then does its usual job. Any change of the heap or the level calls it off too. The question isn't saved, and leaves the heap, Undo and Mum as they were. Swap is unavailable when the pen is empty.

Choosing a piglet outlines each belly and snout that its wishes name, on whoever of those is lying down, until the heap snores. It also marks each line that names it on the other cards.

| A card says | It means | If it's broken, you see |
|-|-|-|
| Touch Pip | Share a cell edge with Pip | a daydream of Pip in a round bubble |
| Don't touch Pip | Share none | a zigzag on each shared edge |
| Head on Pip's belly | Have the head's cell against one of Pip's belly edges | a daydream of Pip asleep on a striped cushion |
| Avoid Pip's snout | Be against none of the three edges at the front of Pip's head | a zigzag where it pokes |
| Exactly 3 back edges warm | Have piglets against just three edges of the back | flames or snowflakes |
| Nobody on my back | Have no piglet against any edge of the back | flames |

The brief and the tickets left these open:

- A piglet covers three cells, and curls toward its belly. Its back has four edges when it's straight, and five when it's curled.
- Only piglets are warm. The fence covers nothing.
- A piglet that's put where it doesn't fit *clambers* there, touching nobody, and lies down when there's room. On top of another, it's drawn smaller, and a little higher or lower if its name would meet the other's name or pin. Names are drawn over everything else in the scene. A piglet that hangs over the fence goes under the buttons and the cards.
- A press on a piglet's picture or name is that piglet's. Any other press on a cell that a lying piglet covers is that piglet's too, from the moment that it lies there. A tap on the straw does nothing if a piglet lies down on its cell before it ends.
- After a click or a tap closes a dialog or changes the level, a press that begins within half a second and 20 px of its release does nothing, however long it lasts. That holds for a third press too, unless a click elsewhere has come between. Keys always work.
- A wish about another piglet waits until both are lying down. A cold back waits until everyone is, unless the fence already leaves it too few edges.
- A daydream takes the nearest place to its piglet's head that's clear of marks, names, faces and other daydreams. It has a rim in that piglet's color, and a trail of bubbles leads back to it.
- Snowflakes go on a cold back's bare edges. If it has none, the piglet has to curl, and they go on all four.
- A move squeals if it breaks a wish that wasn't broken before, and otherwise grunts. Undo and Redo make no noise of their own.
- Mum searches in the background, with no limit, and after a quarter of a second the page says that she's thinking. Check and Hint do nothing meanwhile. Any change of the heap or the level drops the question, and so does a drag or a trace, even one that a pin stops.
- A hint chooses the piglet that it moves, unless you've chosen one since you asked. A hint or an answer waits while a pointer is down on a piglet or the straw, since that may become a drag.
- In a browser that has no workers, the hint or the answer still comes, but the page waits for it.
- "Mum nudges…" goes for good at the next change of the heap.
- While a piglet is lifted out of the heap, it can't be pinned, and Mum's answer is hidden, since it may not be true of the rest. It's back if the drag changes nothing.
- "Dot is pinned." takes the place of any other message, but leaves Mum's stars, and the button for the next night. If she was thinking, her answer replaces it when it comes.
- With a pinned piglet chosen, any drag or trace gets "Dot is pinned." as it begins, and so does an arrow key that points at the fence.
- A pinned piglet is never swapped. While it's chosen, Swap is unavailable, and S gets "Dot is pinned." Picking one as the other piglet ends the question with "Pip is pinned.", and leaves Dot chosen. Swap's next question clears that message.
- While Swap is asking, a press on a piglet or the straw does nothing until it ends, or becomes a drag or a trace. If the question has gone by then, a tap on a piglet only chooses it, and one on the straw does nothing.
- A key calls Swap off even if it has nothing else to do. A tap on the bare ground outside the pen doesn't, and nor do Nights, How to play, Sound or an answer from Mum that moves nobody.
- A snoring heap can be swapped. While the page asks, the view draws back, the names show in place of the snores, the piglets can be tapped, and the button for the next night stays.
- Tabs that have the same level open show the same heap. A move in one clears the others' Undo and Redo.
- The 50 latest heaps are saved, and so is any older start on a level that has never been finished.
- A pin or a star is worn on the rump, and in a corner of the card. A star has the pin in it if that's to come out. Pins and marked lines still show when the heap snores.
- Where one row would crowd the buttons, as on an upright phone, they take two. They show no tips while Swap is asking, since a tip would take the Escape.
- Names grow as the pen shrinks, to stay at 10 px, until two side by side would no longer fit. In a low, wide window the yard is beside the pen.
- A window that's under 320 px high, or under both 568 wide and 520 high, scrolls down. There, choosing a piglet doesn't bring its card into view, since that would scroll the pen away.
- Those sizes are for a font of 16 px, and grow with the browser's setting, so a larger font gets the layout of a smaller window. The words grow too, but for the names in the pen, which go by the pen's size, and the game's title, which stops where its bar is full.
- Any heap that grants every wish wins. Most puzzles have many.

## The rules, and how they're kept

The proofs are in site/src/rules, and share these gaps:

- They say nothing about a call that panics or never ends.
- They don't cover what's drawn, written or heard, or which move a tap, a drag, a key or a button makes.
- Which of a piglet's edges are its back, belly, snout and tail is only tested.
- Mum's solver looks for a correct heap that keeps some piglets as they lie. That it finds one whenever there is one is only tested, and the rules marked † depend on that.

These are proved:

- Piglets that are lying down are inside the pen, and never share a cell.
- Putting a piglet that isn't pinned somewhere moves nobody else, and it lies down if there's room. Nobody is ever left clambering where there's room, whoever's move made it.
- The piglet that's found on a cell is lying on it, and one is found whenever the cell is covered. The pose for a tap on the straw is only ever worked out for a cell that isn't. Finding the cell under the pointer, and giving that piglet the press, are only tested.
- A pinned piglet is always lying down. No move or hint shifts it, or takes its pin out unless you unpin it. Trying to move it leaves the heap and Undo as they were. Pinning moves nobody, and All out leaves just the pinned. That Undo, Redo and another tab's moves don't shift it either is only tested.
- In a swap of two piglets that aren't pinned, each takes the other's place exactly, nobody else changes, and the same cells are covered. The first stays chosen, and swapping them again gives the heap back. If either is pinned, nothing changes but the message.
- Asking whom to swap with, and calling it off, change nothing but the message. If you call it off by picking the same piglet, it's proved that nobody moves, and only tested that Undo and Mum are left alone. That a change of the heap from elsewhere calls it off is only tested.
- Two piglets touch exactly when they share a whole cell edge, and touching is mutual.
- Warmth is the exact count of back edges that have a piglet against them, and no piglet covers its own back.
- A wish is granted exactly when it's true, and waits in just the cases that are listed above. A heap is solved exactly when everyone in the puzzle's litter is lying down in its pen, and every wish is granted.
- The complaints are exactly the wishes that are broken now. Nobody complains about something that the remaining piglets could mend by lying down.
- A wish is felt at just the edges that it's about, as snug, chafed, hot or cold. Every complaint is felt at some edge, unless it's about a missed friend or pillow.
- The edges to outline are exactly those of the bellies and snouts that a piglet's wishes name, on piglets that are lying down.
- You're always playing the level's own puzzle, with its pen and litter, and the chosen piglet is in that litter. For Undo and Redo, that rests on a check that's listed below.
- There's a hint unless the heap is solved or Mum says to unpin someone. It lays one piglet somewhere new, in its place in a correct heap that keeps every pinned piglet. Anyone else stays put, or is sent out for being in its way.
- † A hint steers toward a correct heap that keeps your pinned piglets, and as many of the other lying ones as any could. So if your start can be finished, nobody who's lying down is disturbed. The claim counts the piglets with the code's own function, which is only tested.
- Each hint in a row leaves more piglets in their places than the one before, and Mum never says to unpin someone straight after a hint. So once a hint has come, hints alone reach a correct heap.
- Check's answer is borne out by a correct heap. It keeps all the lying piglets after "So far, so good", all but those named after "Try moving", and all the pinned but those named after "Try unpinning". That the next Hint steers toward that very heap is only tested.
- † Mum gives the first answer that applies, and names the fewest piglets. She says to unpin someone only if no correct heap keeps the pins.
- Check's answer moves nobody, chooses nobody and leaves Undo alone.
- A hint or an answer lands only while it's awaited, and only on the heap that it was worked out for. A change of the heap drops the question, and clears her answer. Noticing another tab's move is only tested.
- Saving marks a level finished exactly when its heap is solved or it was finished before. It marks no other level, and forgets none. That two levels never share a name is only tested.
- Saving a heap changes no other level's. It drops none of the latest heaps, and no start on a level that has never been finished. That it keeps 50 of the latest, and that a heap comes back as it was saved, is only tested. These rules are about one save at a time: if two tabs save within a few milliseconds of each other, one's move can be lost.

These are checked on every call. If one failed, the page would report an error and not use the bad value.

- A new puzzle holds a heap that fits and grants all of its wishes.
- A heap that the solver finds is correct, and keeps the player's start.
- A heap that Undo or Redo brings back has the puzzle's pen and litter. No claim can see inside extra/undo.

These are only tested:

- The generator, the solver, Undo and Redo always pass those checks.
- The solver misses no way to finish. It's compared with trying every pose for up to four piglets, and given parts of known answers for up to eight.
- Mum's heap moves as few piglets as trying every pose would, for three or four piglets. A muddle takes at most one hint for each piglet.
- Check agrees with trying every pose, for three or four piglets and any pins. For up to eight, asking again gives the same answer, and the next hint follows it.
- Hint and Check answer within 8 s of processor time from three hard starts. The page stays alive meanwhile, and they answer even without a worker.
- A drag, a trace, a pin, a change of level or another tab's move drops a question, and choosing a card doesn't.
- Drops, taps, traces, keys, Undo and Redo do what they should, and an interrupted drag changes nothing. Each way of moving a pinned piglet says that it's pinned.
- A press in any corner of a lying piglet's cells is that piglet's, even while the pictures are still gliding, and a tap there moves nobody unless it answers Swap.
- A second click or tap does nothing after one that chooses a night or a litter, closes either dialog or goes on to the next night. One that's later or further away works, and so do keys.
- A tap or a card answers Swap's question, and the swap is one step of Undo, makes one noise, is saved and reaches other tabs. Mum thinks on through the question, and a swap stops her.
- Heaps and their pins come back after a reload, just as they were left, and one tab doesn't wipe out another's moves. A heap that was saved before there were pins opens with none.
- An address leads to the puzzle that it always has. That's pinned for every night, 70 litters of strays and 34 days. No two of 400 days in a row have the same heap.
- The pen, the piglets, their marks, the cards, the complaints and the tally show what the rules say.
- In screenshots, a lying piglet is seen on its own three cells and no others, in all 24 poses and every mood.
- Wherever a piglet is drawn, each button and card gets its own presses, and no piglet shows through it.
- Every name can be read in a pile of piglets, and daydreams find room clear of the marks, the pins, the names and each other. On a phone, no pin or star is on a name in a full pen.
- In 28 sizes of window, from 320 × 240 up, no words overlap, nothing scrolls sideways, and the whole pen, each button and each card can be seen, and those can be pressed. The same goes for fonts of 20 and 24 px, in over 30 sizes from 480 × 360 up.
- Every night's names are 10 px or more on phones of 375 × 620 and 844 × 390.
- A cross piglet wriggles toward its sore edge, a content one lies still, and a correct heap breathes and gives off snores.
- Each noise is played when it should be, and none is started while the sound is off.

No test judges whether the animations look good, or how the noises sound.

## The code

| In site/src | |
|-|-|
| rules/ | The grid, poses, heaps and wishes, the generator, the solver, hints and checks, the level in play and what's saved. It has no vars or views. |
| game, hand, journey, moods | The state: the heap, the gesture in progress, the level's address, and who's cross |
| mum, viewport | Working out a hint or a check in the background, and following the window's size |
| commands, keys | What the buttons and keys do |
| second_click | Ignoring the second half of a double click that closed a dialog or changed the level |
| sound, speaker | When there's a noise, and the port that makes it |
| scene/ | The SVG drawing |
| panels/ | The cards, the buttons and the dialogs |

The scripts in test/ open the built site in Chromium, for what page tests can't see: animations, painted pixels, Web Audio, workers, lines of text, font sizes and real time.

A level is only a seed, so a change to rules/generate.stet changes every puzzle, including those that people have saved or shared. The fingerprints in rules/level.tests fail if that happens. The solver takes pens of up to 32 cells, and the largest level has 28.

The page uses Stet's look, icons, dialog, toasts, tooltips, shortcuts and undo. It leaves extra/sortable, which puts rows in order, and extra/gestures, which pans and zooms, since neither drags a piece onto a grid.

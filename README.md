# Piglets in a Heap

This is a bedtime puzzle that you play in a browser. You turn and curl piglets in the straw until each one touches its friends, avoids its rivals and has as warm a back as it wants. Unhappy piglets wriggle where it hurts, and a correct heap snores.

There are twelve nights that teach the game, a daily heap, and endless litters of three to eight strays. Each puzzle has its own address to send to a friend, and your progress is kept in the browser.

It's written in Stet, whose pages are experimental, and has only been tried in Chromium.

## Your first night

You need Stet, and Node 22.15 or later. Run this in the project's folder:

    stet run --watch

1. Open the address that it prints, which is usually http://127.0.0.1:8080. Night 1 begins with Truffle chosen, whose card says "Touch Otis".
2. Press **Put in**. Truffle curls up at the top of the pen.
3. Press Otis's card, and then **Put in** again. Otis lies down against Truffle, and the wish is ticked off.
4. The page says "Shh… the whole heap is snoring." Press **Next night** to go on.

On later nights, drag a piglet into the pen, and use the buttons to turn it, curl it or roll it over. You can also choose a piglet, and trace three empty cells from its tail to its snout. If you're stuck, ask Mum. Everything can be done by keys too, which **How to play** lists.

## The rules

### Piglets and their wishes

A piglet covers three cells, and curls toward its belly. Its back has four edges when it's straight, and five when it's curled. Only piglets are warm, so the fence covers nothing. Any heap in which everyone is lying down and every wish is granted wins, and most puzzles have many.

| A card says | It means | If it's broken, you see |
|-|-|-|
| Touch Pip | Share a cell edge with Pip | a daydream of Pip in a round bubble |
| Don't touch Pip | Share none | a zigzag on each shared edge |
| Head on Pip's belly | Have the head's cell against one of Pip's belly edges | a daydream of Pip asleep on a striped cushion |
| Avoid Pip's snout | Be against none of the three edges at the front of Pip's head | a zigzag where it pokes |
| Exactly 3 back edges warm | Have piglets against just three edges of the back | flames or snowflakes |
| Nobody on my back | Have no piglet against any edge of the back | flames |

- A wish about another piglet waits until both are lying down. A cold back waits until everyone is, unless the fence already leaves it too few edges.
- A piglet that's put where it doesn't fit *clambers* there, touching nobody, and lies down when there's room.

### Presses and taps

- A press on a piglet's picture or name is that piglet's. So is any other press on a cell that it covers, from the moment that it lies there.
- A tap on the straw sends the chosen piglet there, but does nothing if a piglet lies down on that cell before the tap ends.
- After a click or a tap closes a dialog or changes the level, a press that begins within half a second and 20 px of its release does nothing, however long it lasts. That holds for a third press too, unless a click elsewhere has come between. Keys always work.

### Pins

**Pin** holds the chosen piglet where it's lying, until you unpin it. Nothing moves it meanwhile, not even Swap, Hint or All out. Pinning or unpinning is a change of the heap like any other. A piglet can't be pinned while it's lifted out of the heap.

- If you try to move a pinned piglet, the page says "Dot is pinned." With Dot chosen, that comes as soon as any drag or trace begins, and even for an arrow key that points at the fence. Swap is then unavailable, and S gets the same words.
- If you pick a pinned Pip to swap with Dot, Swap's prompt ends with "Pip is pinned.", and Dot stays chosen.
- Those words take the place of any other message, but leave Mum's stars and the button for the next night. They stay until you choose a piglet, ask Mum, begin a swap or change the heap. If Mum was thinking, her answer replaces them when it comes.

### Swap

**Swap** shows the prompt "Swap Dot with whom?" for the chosen piglet, in place of any other message. Tap another piglet or press its card, and each takes the other's place exactly, whether that's lying, clambering or in the yard. The first stays chosen, and it's a move like any other. Swap is unavailable when the pen is empty. The prompt itself isn't saved, and leaves the heap, Undo and Mum as they were.

- Swap again, Escape, a tap on empty straw or picking the same piglet just calls it off. Any change of the heap or the level calls it off too.
- A drag, a trace, or another of the game's keys or the buttons under the pen calls it off, and then does its usual job. A key calls it off even if it has nothing else to do.
- The prompt stays through a tap on the bare ground outside the pen, Nights, How to play, Sound, and an answer from Mum that moves nobody.
- During the prompt, a press on a piglet or the straw does nothing until it ends, or becomes a drag or a trace. If the prompt has gone by then, a tap on a piglet only chooses it, and one on the straw does nothing.
- The buttons show no tooltips meanwhile, since one would take the Escape.
- A snoring heap can be swapped. During the prompt, the view draws back, the names show in place of the snores, the piglets can be tapped, and the button for the next night stays.

### Asking Mum

**Check** asks Mum about the piglets that are lying down, and moves nobody. She gives the first of these answers that applies. She lists piglets in the order of their cards, and each of them gets a star.

| Mum says | It means |
|-|-|
| So far, so good. | Some correct heap keeps them all as they lie. |
| Try moving Dot and Pip. | Some correct heap keeps every pinned piglet, and these are the fewest others that have to move. A Hint now steers toward a heap that moves just them. |
| Try unpinning Dot. | These are the fewest pins that have to come out for a correct heap to keep the rest. |

**Hint** has Mum move one piglet toward a correct heap, and send out whoever is in its way. She picks a heap that keeps every pinned piglet, and leaves as many of the other lying ones just as they lie as any such heap could. If there's none, she moves nobody, and says whom to unpin. A hint chooses the piglet that it moves, unless you've chosen one since you asked.

- Mum searches in the background, with no limit, and after a quarter of a second the page says that she's thinking. Check and Hint do nothing meanwhile. In a browser that has no workers, her answer still comes, but the page waits for it.
- Any change of the heap or the level drops your question. So does a drag or a trace, even one that a pin stops. A hint or an answer waits while a pointer is down on a piglet or the straw, since that may become a drag.
- Her answer, its stars and "Mum nudges…" go for good at the next change of the heap or the level, and aren't saved.
- Her answer is hidden while a piglet is lifted out of the heap, since it may not be true of the rest. It's back if the drag changes nothing.

### What you see and hear

- Choosing a piglet outlines each belly and snout that its wishes name, on whoever of those is lying down, until the heap snores. It also marks each line that names it on the other cards.
- A pin or a star is worn on the rump, and in a corner of the card. A star has the pin in it if that's to come out. Pins and marked lines still show when the heap snores.
- A daydream takes the nearest place to its piglet's head that's clear of marks, names, faces and other daydreams. It has a rim in that piglet's color, and a trail of bubbles leads back to it.
- Snowflakes go on a cold back's bare edges. If it has none, the piglet has to curl, and they go on all four.
- A piglet that clambers on another is drawn smaller, and a little higher or lower if its name would meet the other's name or pin. One that hangs over the fence goes under the buttons and the cards. Names are drawn over everything else in the scene.
- A move squeals if it breaks a wish that wasn't broken before, and otherwise grunts. Pinning, unpinning, Undo and Redo make no noise of their own.

### Saving and tabs

- The 50 latest heaps are saved, and so is any older start on a level that has never been finished.
- Tabs that have the same level open show the same heap. A move in one clears the others' Undo and Redo.

### Windows and fonts

The game fits windows from 320 × 240 up at the browser's usual font size of 16 px, and from 480 × 360 up at any font size from 16 to 24 px.

- Where one row would crowd the buttons, as on an upright phone, they take two. In a low, wide window the yard is beside the pen.
- Names grow as the pen shrinks, to stay at 10 px, until two side by side would no longer fit.
- A window that's under 320 px high, or under both 568 wide and 520 high, scrolls down. There, choosing a piglet doesn't bring its card into view, since that would scroll the pen away.
- Those sizes of window grow with the browser's font, so a larger font gets the layout of a smaller window. The words grow too, but the names in the pen go by the pen's size, and the game's title stops where its bar is full.

## What's proved, and what's only tested

A proof holds for every input, while a test tries only some. The proofs are in site/src/rules, and share these gaps:

- They say nothing about a call that panics or never ends.
- They don't cover what's drawn, written or heard, or which move a tap, a drag, a key or a button makes.
- Which of a piglet's edges are its back, belly, snout and tail is only tested.
- Mum's solver looks for a correct heap that keeps some piglets as they lie. That it finds one whenever there is one is only tested, and the rules marked † depend on that.

### Proved

**Wishes**

- Two piglets touch exactly when they share a whole cell edge, and touching is mutual. Warmth is the exact count of back edges that have a piglet against them, and no piglet covers its own back.
- A wish is granted exactly when it's true, and waits in just the cases that are given above. A heap is solved exactly when everyone in the puzzle's litter is lying down in its pen, and every wish is granted.
- The complaints are exactly the wishes that are broken now. Nobody complains about something that the remaining piglets could mend by lying down.
- A wish is felt at just the edges that it's about, as snug, chafed, hot or cold. Every complaint is felt at some edge, unless it's about a missed friend or pillow.
- The edges to outline are exactly those of the bellies and snouts that a piglet's wishes name, on lying piglets.

**Moves, pins and Swap**

- Lying piglets are inside the pen, and never share a cell. Putting an unpinned piglet somewhere moves nobody else, and nobody is ever left clambering where there's room.
- The piglet that's found on a cell is lying on it, and one is found whenever the cell is covered. The pose for a tap on the straw is only ever worked out for a cell that isn't. Finding the cell under the pointer, and giving that piglet the press, are only tested.
- A pinned piglet is always lying down. No move or hint shifts it, or takes its pin out unless you unpin it. Trying to move it leaves the heap and Undo as they were. Pinning moves nobody, and All out leaves just the pinned. That Undo, Redo and another tab's moves don't shift it either is only tested.
- When two unpinned piglets swap, each takes the other's place exactly, nobody else changes, and the same cells are covered. The first stays chosen, and swapping them again gives the heap back. If either is pinned, nothing changes but the message.
- Showing Swap's prompt and calling it off change nothing but the message, except that a drag or a trace also drops your question to Mum. If you call it off by picking the same piglet, it's proved that nobody moves, and only tested that Undo and Mum are left alone. That a change of the heap from elsewhere calls it off is only tested.

**Mum**

- There's a hint unless the heap is solved or Mum says to unpin someone. It lays one piglet somewhere new, in its place in a correct heap that keeps every pinned piglet. Anyone else stays put, or is sent out for being in its way.
- † A hint steers toward a correct heap that keeps your pinned piglets, and as many of the other lying ones as any could. So if your start can be finished, nobody who's lying down is disturbed. The claim counts the piglets with the code's own function, which is only tested.
- Each hint in a row leaves more piglets in their places than the one before, and Mum never says to unpin someone straight after a hint. So once a hint has come, hints alone reach a correct heap.
- Check's answer moves nobody, chooses nobody and leaves Undo alone. A correct heap bears it out, by keeping all the lying piglets after "So far, so good", all but the starred after "Try moving", and all the pinned but the starred after "Try unpinning". That the next Hint steers toward that very heap is only tested.
- † Mum gives the first answer that applies, and stars the fewest piglets. She says to unpin someone only if no correct heap keeps the pins.
- A hint or an answer lands only while it's awaited, and only on the heap that it was worked out for. A change of the heap drops the question, and clears her answer. Noticing another tab's move is only tested.

**Levels and saving**

- You're always playing the level's own puzzle, with its pen and litter, and the chosen piglet is in that litter. For Undo and Redo, that rests on a check that's listed below.
- Saving marks a level finished exactly when its heap is solved or it was finished before. It marks no other level, and forgets none. That two levels never share a name is only tested.
- Saving a heap changes no other level's. It drops none of the latest heaps, and no start on a level that has never been finished. That it keeps 50 of the latest, and that a heap comes back as it was saved, is only tested. These rules are about one save at a time: if two tabs save within a few milliseconds of each other, one's move can be lost.

### Checked on every call

If one of these checks failed, the page would report an error and not use the bad value. That they always pass is only tested.

- A new puzzle holds a heap that fits and grants all of its wishes.
- A heap that the solver finds is correct, and keeps the player's start.
- A heap that Undo or Redo brings back has the puzzle's pen and litter. No claim can see inside extra/undo.

### Only tested

**Moves, pins and Swap**

- Drops, taps, traces, keys, Undo and Redo do what they should, and a right click or a drag that's cut short changes nothing. Each way of moving a pinned piglet says that it's pinned.
- A press in any corner of a lying piglet's cells is that piglet's, even while the pictures are still gliding, and a tap there moves nobody unless it answers Swap.
- A second click or tap does nothing after one that closes a dialog or changes the level. One that's later or further away works, and so do keys.
- A tap or a card answers Swap's prompt. Mum thinks on through the prompt, but a swap stops her, and is heard, saved, shared and undone like any move.

**Mum**

- The solver misses no way to finish. It's compared with trying every pose for up to four piglets, and given parts of known answers for up to eight.
- For three or four piglets, Mum's heap moves as few as trying every pose would, and Check agrees with trying every pose, whatever the pins. For up to eight, asking again gives the same answer, and the next hint follows it. A muddle takes at most one hint for each piglet.
- Hint and Check answer within 8 s of processor time from three hard starts. The page stays alive meanwhile, and they answer even without a worker.
- A drag, a trace, a pin, a new level or another tab's move drops a question, and choosing a card doesn't.

**Levels and saving**

- Heaps and their pins come back after a reload, just as they were left, and one tab doesn't wipe out another's moves. A heap that was saved before there were pins opens with none.
- An address leads to the puzzle that it always has. That's checked for every night, 70 litters of strays and 34 days. No two of 400 days in a row have the same heap.

**What you see and hear**

- The pen, the piglets, their marks, the cards, the complaints and the tally show what the rules say.
- Screenshots show a lying piglet on just its own three cells, in all 24 poses and every mood. No piglet shows through a button or a card, or takes its presses.
- Every name can be read in a pile of piglets, and daydreams find room clear of the marks, the pins, the names and each other. On a phone, no pin or star is on a name in a full pen.
- In 28 sizes of window, from 320 × 240 up, no words overlap, nothing scrolls sideways, the whole pen can be seen, and each button and card can be seen and pressed. The same goes for fonts of 20 and 24 px, in over 30 sizes from 480 × 360 up.
- Every night's names are 10 px or more on phones of 375 × 620 and 844 × 390.
- A cross piglet wriggles toward its sore edge, a content one lies still, and a correct heap breathes and gives off snores.
- Each noise is played when it should be, and none is started while the sound is off.

No test judges whether the animations look good, or how the noises sound.

## Working on the code

    stet test --scripts  # runs every test, and needs `chromium` on the PATH
    stet prove           # proves the claims
    stet release         # writes the site to site/dist

| In site/src | What it has |
|-|-|
| rules/ | The grid, poses, heaps and wishes, the generator, the solver, Mum's plans, hints and checks, the level in play and what's saved. It has no vars or views. |
| game, hand, journey, moods | The state: the heap, the gesture in progress, the level's address, and who's cross |
| mum, viewport | Working out a hint or a check in the background, and following the window's size |
| commands, keys | What the buttons and keys do |
| second_click | Ignoring the second half of a double click that closed a dialog or changed the level |
| sound, speaker | When there's a noise, and the port that makes it |
| scene/ | The SVG drawing |
| panels/ | The cards, the buttons and the dialogs |

`Input`, in rules/play.stet, says what ends Swap's prompt and what brings "Dot is pinned." The file site/layouts.css names every layout, and says when it applies. The chosen piglet is `selected` in the code.

The page tests share their steps in site/src/player.tests. The scripts in test/ open the built site in Chromium, for what page tests can't see: animations, painted pixels, Web Audio, workers, lines of text, font sizes and real time.

A level is only a seed, so a change to rules/generate.stet changes every puzzle, including those that people have saved or shared. The fingerprints in rules/level.tests fail if that happens. The solver takes pens of up to 32 cells, and the largest level has 28.

The page uses Stet's look, icons, dialog, toasts, tooltips, shortcuts and undo. It leaves extra/sortable, which puts rows in order, and extra/gestures, which pans and zooms, since neither drags a piece onto a grid.

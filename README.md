# Piglets in a Heap

A bedtime puzzle. Turn and curl piglets in the straw until each one touches its friends, avoids its rivals and has as warm a back as it wants. Unhappy piglets wriggle where it hurts, and a correct heap snores.

There are twelve nights that teach the game, a daily heap, and endless litters of three to eight strays. Each puzzle has its own address to send to a friend, and your progress is kept in the browser.

    stet run --watch    # serves the page, and prints its address
    stet test           # needs Node 22.15 or later, and Chromium
    stet prove
    stet release        # writes the site to site/dist

It's written in Stet, whose pages are experimental. It has only been tried in Chromium.

## How to play

Drag a piglet into the pen, and use the buttons to turn it, curl it or roll it over. Or choose a piglet, and trace three empty cells from its tail to its snout. The cards tick off each wish. **Hint** has Mum move one piglet toward a correct heap, and she keeps your work if she can find a way to. Everything can be done by keys too, which **How to play** lists.

| A card says | It means | If it's broken, you see |
|-|-|-|
| Touch Pip | Share a cell edge with Pip | a daydream of Pip |
| Don't touch Pip | Share none | a zigzag on each shared edge |
| Head on Pip's belly | Have the head's cell against one of Pip's belly edges | a daydream of Pip |
| Avoid Pip's snout | Be against none of the three edges at the front of Pip's head | a zigzag where it pokes |
| Exactly 3 back edges warm | Have piglets against just three edges of the back | flames or snowflakes |

The brief left these open:

- A piglet covers three cells, and curls toward its belly. Its back has four edges when it's straight, and five when it's curled.
- Only piglets are warm. The fence covers nothing.
- A piglet that's put where it doesn't fit *clambers* there, touching nobody, and lies down when there's room.
- A wish about another piglet waits until both are lying down. A cold back waits until everyone is, unless the fence already leaves it too few edges.
- Any heap that grants every wish wins. Most puzzles have many.

## The rules, and how they're kept

These are proved, in site/src/rules:

- Piglets that are lying down are inside the pen, and never share a cell.
- Putting a piglet somewhere moves nobody else, and it lies down if there's room.
- Two piglets touch exactly when they share a whole cell edge, and touching is mutual.
- Warmth is the exact count of back edges that have a piglet against them, and no piglet covers its own back. Which edges are back, belly, snout and tail is only tested, in all 24 poses.
- A wish is granted exactly when it's true, and a heap is solved exactly when everyone is lying down and every wish is granted.
- The complaints are exactly the wishes that are broken now. Nobody complains about something that the remaining piglets could mend by lying down.
- Every puzzle holds a heap that fits and grants all of its wishes. That's because it's checked each time that a puzzle is made. That the generator always passes the check is only tested.
- Recording a move never forgets a finished level.

These are only tested:

- Hints alone reach a correct heap, from random muddles.
- Drops, taps, traces, keys and Undo do what they should, and an interrupted drag changes nothing.
- Heaps come back after a reload, and an address leads to the same puzzle for everyone.
- The pen, the piglets, their marks, the cards and the tally show what the rules say, and fit a phone.

No test judges how the animations move or how the noises sound.

## The code

| In site/src | |
|-|-|
| rules/ | The grid, poses, heaps and wishes, the generator, the solver and what's saved. It has no vars or views. |
| game, hand, journey, moods | The state: the heap, the gesture in progress, the level's address, and who's cross |
| commands, keys, sound | What the buttons and keys do, and the noises |
| scene/ | The SVG drawing |
| panels/ | The cards, the buttons and the dialogs |

A level is only a seed, so a change to rules/generate.stet changes every puzzle, including those that people have saved or shared.

The page uses Stet's look, icons, dialog, toasts, tooltips, shortcuts and undo. It leaves extra/sortable, which puts rows in order, and extra/gestures, which pans and zooms, since neither drags a piece onto a grid.

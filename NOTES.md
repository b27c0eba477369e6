# Notes

## Rules that must always hold
1. My spans and leftover tails add up exactly to the length of the string that I rented.
2. No span is shorter than the distance between its anchors.
3. The program takes no slack from a span while either of its string's tails has cord.
4. Anything that hangs below head height over a walkway is flagged.
5. A loose tail is flagged whenever its cord on the ground could reach a walkway, and never for that reason when it couldn't.
6. An extension is flagged for a walkway just when it touches one.
7. An outlet's load includes every string that it feeds, once, whether that's directly, along a chain or through an extension.
8. The rental list has every string that I hung and every extension that I laid, once each, and no others. An extension is listed at the shortest length in stock that covers its route.
9. The bulb that's named for a hook is on the string, and no other bulb is nearer to that hook.
10. A coil stays on its own end of its string until I let it down.
11. On the plan and in the side view, every anchor there has its whole, true name or is counted as hidden, and nothing that's too low over a walkway loses its mark to a name. The cursor or an open form may cover part of a name.
12. What I saved comes back as it was, and a change that's refused changes nothing.
13. The program never overwrites someone else's work. If it can't save my plan as it ends, it prints it. If the terminal has been closed, that copy is lost.

## Other rules that a user would notice

### Lengths and settings
- Lengths are kept in whole centimeters, and go up to 1,000 m. A string and a side of the courtyard are at least 1 m, an extension is at least 1 cm, and bulbs are at most 2 m apart.
- Each plan has its own settings. A new one has strings of 5, 10, 15 and 25 m, an 11 W bulb every 50 cm that drops 10 cm below the cord, a head height of 2.10 m, and extensions of 5, 10, 20 and 30 m with a limit of 1200 W. An outlet's limit is 1800 W unless it's changed. A plan from before there were extensions or coils opens with those settings for extensions, and with loose tails.
- Settings that would strand an anchor, a walkway, a string's length or a bend are refused, even if the bend's extension is still being laid.

### Anchors and walkways
- Two anchors can't share a spot. An anchor that holds a string can't be erased, nor can an outlet that has an extension. Anchors, strings and extensions are numbered in order, so erasing one renumbers the later ones.
- The cursor's step is 50 cm for each 24 m, or part of that, of the courtyard's longer side. With no anchor under it, `e` and `x` apply to the latest walkway there, or else the latest within half a step.
- A walkway is a rectangle that includes its edges. Its form stays open and says why unless Left is less than Right and Top less than Bottom, all within the courtyard. A changed walkway keeps its place among the others, and the cursor doesn't follow it.
- When nothing is being drawn, `n` picks the walkways in the order that they were marked, and goes round. The cursor stays, and the status line has the walkway's number and edges. Any key but `n`, `e` and `x` drops the pick.

### Strings
- A new span gets 1% slack, and a new string is the shortest in stock that has that much cord, or else the longest. A new hook swaps its string in the same way, but only if the spans as they hang, with the new one and its 1%, need more than its length. The status line then says "S1.1 is now 25.00 m. Undo swaps it back." Backspace keeps the longer string.
- If a new hook, a shorter length or a changed anchor leaves too little cord, the far tail gives first, then the plug tail, coiled or not, and then the spans from the far end. If a span that was already up loses slack that way, the status line says "S1.1 is pulled tighter.", after any other message, for the earliest such string on the sheet. Undo and redo don't say it.
- Such a change is refused if a string wouldn't reach even when taut. For an anchor, the refusal names the string that falls short by the most, or the earliest on the sheet if they tie, and counts them if there's more than one.
- The first bulb is half a space from the plug. A hook that's midway between two bulbs names the later one.
- Either tail can be coiled, even an empty one, as one change to undo, and a new string's tails are loose. A coil is named "plug coil at T1" or "far coil at W1", and its row on the sheet says "coil".
- The reserve goes back to the far tail when a string is selected, or the selected one no longer goes by the same anchors.

### Chains and power
- A chain draws from the outlet or extension that it starts at, and any other that it touches is just a hook, even where a string is chained there. An outlet or an extension takes any number of chains, and a string's end takes one string.
- A chain that has come back to an outlet, or to the end of a lit chain, is plugged in when Esc is pressed, the page is turned or the program ends.
- Connecting a chain by its far end turns it around. It hangs as it did, and each coil stays at its hook, but its strings and bulbs are numbered afresh. Taking down a string leaves the ones after it hanging, as a new chain.

### Extensions
- An outlet takes any number of extensions, and a tree, wall or pole takes one. An extension draws nothing itself, and erasing it leaves its chains hanging, and dark.
- It needs both heights plus its legs, each rounded up to a centimeter. When an anchor changes, its end follows and its bends stay.
- A change that would leave extensions needing more than the shop's longest is refused for the one that lacks most, or the earliest if they tie. Refusals that aren't about extensions come first.
- While one is being laid, the length so far runs to the cursor, and up the tree, wall or pole that's there. A refusal doesn't end the laying, nor does Backspace with no bend to drop.
- The sheet has an Extensions section only if there are any. With no strings, its rental list has the extensions and no "In all".

### Flags
- Height is measured to the bottom of a bulb, and rounded down to a centimeter. Exactly head height is high enough. A coil reaches 30 cm below its hook, or its length if that's less.
- A span whose cord reaches the ground is flagged, and counts as height 0 over every walkway that it crosses. One that only climbs from a hook on the ground isn't, nor is one that touches it with just its bulbs.
- The part of a loose tail that's on the ground is its length less its hook's height, and a coil has none. It could reach a walkway if there's any, and it's at least as long as the straight distance from the spot under the hook. That flag has no "!" on the plan.
- A span or tail has one flag at most, which is for being too low over a walkway if it is. A string's flags go from its plug to its far end, and the line under the drawing shows the selected string's first.
- Every string of a dark chain is flagged. The first "isn't plugged in", and each later one "has no power", with the name of that first string.
- An extension has one flag for all the walkways that it touches. For each leg, the share that's on any walkway, with overlaps counted once, is multiplied by the leg's rounded length, and rounded up to a centimeter again. The flag has the sum, which is 0.00 m for a mere touch.
- Extensions' flags come after all others, one extension at a time, with the one for walkways before the one for its load.

### Names and marks
- On the plan, a name starts at its anchor if there's room, and otherwise at the nearest free place, at most two rows and six columns away. Where names compete for a place, the anchor that was marked first keeps it. Names don't move as the cursor does, except to make room for the one under it, if that would be hidden.
- The side view is scaled to the spans that it shows, and names and counts just their hooks, each time the string passes one. Names move sideways as far as they need to, and keep their order. If they don't all fit, those that are kept are spread along the row.
- Names have at least one cell between them. A title that's too long for its count of hidden names is shortened, and the count stays whole.
- A "!" is in the middle of a span's or a leg's way across each walkway. If a span is high enough there, the "!" is at its lowest point over the walkway. Flags at one place share one, and if a name is there, it's next to the name.

### Undo and saving
- Undo lasts until the program ends, and a new change discards what could have been redone.
- Esc, turning the page, quitting, and undoing or redoing a change each cancel a walkway or an extension that's being drawn.
- While a chain is being hung, an undo or redo goes on with adding hooks to its last string, which is selected and has the cursor at its end. The hanging ends if that changes the number of chains, or if a new chain has no span yet.
- A change is saved within a quarter of a second, and before Ctrl-Z suspends the program. A save that fails is tried again. A new plan that was never changed creates no file.
- However the program ends, it looks at the file. One that's gone is written again. If someone else has changed it, or it can't be read, the plan counts as unsaved, and the program prints it and exits with 1, or by the signal that stopped it. But it ends quietly if the file still opens as a plan and nothing was changed in this run, not even something that was undone.

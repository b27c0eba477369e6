# Notes

## Rules that must always hold
1. My spans and leftover tails add up exactly to the length of the string that I rented.
2. No span is shorter than the distance between its anchors.
3. The program takes no slack from a span while either of its string's tails has cord.
4. Anything that hangs below head height over a walkway is flagged.
5. A loose tail is flagged whenever its cord on the ground could reach a walkway, and never for that reason when it couldn't.
6. An extension is flagged for a walkway just when it touches one.
7. An outlet's load includes every string that it feeds, once, whether that's directly, along a chain or through an extension.
8. The rental list has every string that I hung and every extension that I laid, once each, and no others. An extension is listed at the shortest length in stock that covers its route.
9. The bulb that's named for a hook is on the string, and no other bulb is nearer to that hook.
10. A coil stays on its own end of its string until I let it down.
11. On the plan and in the side view, every anchor there has its whole, true name or is counted as hidden, and nothing that's too low over a walkway loses its mark to a name. The cursor or an open form may cover part of a name.
12. What I saved comes back as it was, and a change that's refused changes nothing.
13. The program never overwrites someone else's work. If it can't save my plan as it ends, it prints it. If the terminal has been closed, that copy is lost.

## Other rules that a user would notice
- Lengths are typed in meters, and kept in whole centimeters so that they add up exactly. There are no feet.
- The shop's stock and the head height are settings of each plan. A new plan has strings of 5, 10, 15 and 25 m, an 11 W bulb every 50 cm, and a head height of 2.10 m. Its extensions are 5, 10, 20 and 30 m, with a limit of 1200 W, and so are those of a plan that was saved before there were any.
- A loose tail hangs straight down from its hook. A coiled one reaches 30 cm below its hook, or its length if that's less. Either is flagged if that puts its bulbs below head height over a walkway.
- Either tail can be coiled, even an empty one, as one change to undo. None of a coil counts as cord on the ground, however low its hook is. It gives and takes slack as a loose tail does.
- A coil stays through shifted slack, another length, a changed anchor, and a hook that's added or dropped. When a chain is turned around, a far coil becomes a plug coil at the same hook, and the other way round. A new string's tails are loose, and so are those of a plan that was saved before there were coils.
- A coiled tail is named "plug coil at T1" or "far coil at W1", and its row on the sheet says "coil".
- The part of a loose tail that's on the ground is its length less its hook's height. It could reach a walkway if there's any, and it's at least as long as the straight distance from the spot under the hook. That goes for plug tails and dark strings too. The flag has no "!" on the plan, and a tail that's too low over a walkway is flagged just for that.
- A hook can be anywhere on the cord. The program names the nearest bulb, and the distance from it.
- Height is measured to the bottom of a bulb, which is 10 cm below the cord unless the settings say otherwise. It's rounded down to a centimeter, and exactly head height is high enough.
- The ground is level. A walkway is a rectangle that includes its edges.
- A span that reaches the ground is flagged, and counts as height 0 over every walkway that it crosses. One that only climbs from a hook on the ground isn't. It's on the ground only if its cord is, and not if just its bulbs touch. An outlet that's over its limit (1800 W unless it's changed) is flagged.
- Every string of a dark chain is flagged. The first "isn't plugged in", and each later one "has no power", with the name of that first string.
- A new span gets 1% slack, and a new string is the shortest in stock that has that much cord. A new hook swaps its string only if the spans as they hang, with the new one and its 1%, need more than its length. It takes the shortest in stock that holds those, or else the longest, and the status line says "S1.1 is now 25.00 m. Undo swaps it back." Backspace keeps the longer string.
- If a new hook, a shorter length or a changed anchor leaves too little cord, the far tail gives first, then the plug tail, coiled or not, and then the spans from the far end. The change is refused if the string wouldn't reach even when taut.
- If a span that was already up loses slack that way, the status line says "S1.1 is pulled tighter.", after any other message, for the earliest such string on the sheet. Undo and redo don't say it.
- If too little cord is why a change to an anchor is refused, the refusal names the string that falls short by the most, or the earliest on the sheet if they tie. If more than one falls short, it counts them.
- The first bulb is half a space from the plug. A hook that's midway between two bulbs names the later one.
- A chain draws from the outlet that it starts at, and any other outlet that it touches is just a hook. An outlet takes any number of chains, and a string's end takes one string.
- For strings, the anchor at an extension's end works just as an outlet does. The extension carries every chain that starts there, and draws nothing itself. Erasing it leaves those chains hanging, and dark.
- An extension goes from an outlet, which takes any number, to a tree, wall or pole, which takes one. It needs both heights plus its legs, each rounded up to a centimeter, and its spare is ignored. When an anchor changes, its end follows and its bends stay.
- A change that would leave extensions too short is refused for the one that lacks most, or the earliest if they tie. Refusals that aren't about extensions come first.
- An extension has one flag for all the walkways that its route touches, edges included. For each leg, the share that's on any walkway, with overlaps counted once, is multiplied by the leg's rounded length, the same that the extension needs, and rounded up to a centimeter again. The flag has the sum, which is 0.00 m for a mere touch.
- An extension that's over its limit is flagged. Extensions' flags come after all others, one extension at a time, with the walkway's first.
- While an extension is being laid, the length so far runs to the cursor, and up the tree, wall or pole that's there. A refusal doesn't end the laying, nor does Backspace with no bend to drop. Esc, turning the page and quitting cancel it, and so does undoing or redoing a change.
- The sheet has an Extensions section only if there are any. With no strings, its rental list has the extensions and no "In all".
- A string that's chained at an outlet, in the middle of hanging a chain, takes nothing from that outlet. Its load is on the chain's own, and it doesn't light a dark chain.
- A chain that has come back to an outlet, or to the end of a lit chain, is plugged in when Esc is pressed, the page is turned or the program ends.
- While hooks are being added to a chain, or a string is being chained to it, an undo or redo goes on with adding hooks to that chain's last string, which is selected and has the cursor at its end. The hanging ends if that changes the number of chains, or if a new chain has no span yet.
- Connecting a chain by its far end turns it around, so its strings and bulbs are numbered afresh. Taking down a string leaves the ones after it hanging, as a new chain.
- Anchors, strings and extensions are numbered in order, so erasing one renumbers the later ones.
- The reserve goes back to the far tail when a string is selected, or the selected one no longer goes by the same anchors.
- Two anchors can't share a spot, so an outlet under a hook goes a centimeter or more to the side. An anchor that holds a string can't be erased, nor can an outlet that has an extension. Settings that would strand an anchor, a walkway, a string's length or a bend are refused, even if the bend's extension is still being laid.
- The cursor's step is 50 cm for each 24 m, or part of that, of the courtyard's longer side. `x` erases the extension that ends under it, or else the anchor there, or else the latest walkway there, or else the latest within half a step.
- With no anchor under the cursor, `e` changes the walkway that `x` would erase. Left has to be less than Right, and Top less than Bottom, all within the courtyard, or the form stays open and says why. The walkway keeps its place among the others, and the cursor stays where it is.
- On the plan, when nothing is being drawn, `n` picks the first walkway that was marked, and each further `n` picks the next and goes round. The cursor stays, and the status line has the walkway's number and edges. `e` or `x` as the very next key applies to it, whatever is under the cursor. Any other key drops the pick, and works as usual.
- Where names compete for a place on the plan, the anchor that was marked first keeps it. Names don't move as the cursor does, except to make room for the one under it, if that would be hidden.
- The side view names a hook each time the string passes it, and counts just the names of the spans that it shows. If they don't all fit, those that are kept are spread along the row.
- A span's "!" is in the middle of its way across the walkway. If the span is high enough there, the "!" is at its lowest point over the walkway. Each leg of an extension has a "!" in the middle of its way across each walkway that it touches.
- A title that's too long for its count of hidden names is shortened, and the count stays whole.
- Lengths go up to 1,000 m. A string and a side of the courtyard are at least 1 m, an extension is at least 1 cm, and bulbs are at most 2 m apart.
- A change is saved within a quarter of a second, and before Ctrl-Z suspends the program. If that fails, the screen says NOT SAVED and it's tried again. A file that someone else has changed is never overwritten. A plan that's still unsaved at the end is printed as JSON, and the program exits with 1, or by the signal that stopped it.
- However the program ends, it looks at the file. One that's gone is written again. If someone else has changed it, or it can't be read, it's left alone and the plan counts as unsaved. But if nothing was changed in this run, and the file still opens as a plan, the program ends quietly. A change counts even if it was undone. A new plan that was never changed creates no file.
- Undo lasts until the program ends.

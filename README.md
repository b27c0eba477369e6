# Courtyard String Lights
Plan strings of lights for an outdoor wedding, in a terminal. Mark trees, walls, poles, outlets and walkways, run extension cords from the outlets, zigzag rented strings between the anchors, and see from the side how low each span hangs. You get a rental list, each outlet's load and the bulb that belongs at each hook.

    stet build                      # writes tmp/main
    tmp/main wedding.json           # opens the plan, or starts it, and saves every change
    tmp/main wedding.json --sheet   # prints the rental list and the hooks

It needs a terminal of at least 80 by 24 whose font has Braille characters. Lengths are in meters.

If the file is deleted while the plan is open, it's written again by the time the program ends. If someone else changes it, it's left alone, and your plan is printed as JSON at the end, unless you changed nothing and the file is still a plan. If the plan can't be saved and the terminal is closed, the printed copy is lost.

## A first plan
| Type | To |
|-|-|
| `o` Enter | mark an outlet in the corner |
| `w` Tab `1` Enter | mark a wall hook, 1 m across |
| `t` Tab `5` Tab `8` Enter | mark a tree, 5 m across and 8 m down |
| `w` Tab `8` Tab `0` Enter | mark a second wall hook |
| Tab `s` | go to the outlet, and start a string there |
| Tab Enter, three times, then Esc | hook it to the other three anchors |
| `g` Shift-Down Enter | mark a walkway from here to the tree. The leftover tail dangles over it, and is flagged |
| `2` Left, then Page Down five times | look from the side, and pull the leftover back to the outlet, where it can't reach the walkway. The flag goes |
| Space, Right three times, `+` `+` | let slack from there into the last span, until it's flagged as too low |
| `-` `-` `3` | take it up again, and read the rental sheet |
| `q` | quit |

To tie the leftover up instead, stop after the walkway, and type `2`, Right three times and `c`. The far tail is coiled at its hook, and the flag goes.

## A plan with an extension cord
Start with a new file.

| Type | To |
|-|-|
| `o` Enter | mark an outlet in the corner |
| `t` Tab `6` Tab `8` Enter | mark a tree, far from it |
| `w` Tab `12` Tab `8` Enter | mark a wall hook |
| Tab `l` Tab Enter | lay E1 straight from the outlet to the tree |
| `s` Tab Enter Esc | hang a string from the tree to the wall. It's plugged into E1 |
| Tab, Right four times, `g`, Right four times, Down twelve times, Enter | mark a walkway. E1 has 3.34 m on it, and is flagged |
| Tab Tab `x` | erase E1, at the tree. The string stays up, and is dark |
| Shift-Tab `l`, Down sixteen times, Enter | start again, and add a bend in the bottom left corner |
| Tab Tab Enter | end at the tree. E1 now goes around the walkway, and nothing is flagged |
| `3` | read the sheet, which orders a 20 m cord for the 17.40 m that it needs |

## Keys
The bottom of the screen lists the keys that work at the moment.
- **Everywhere:** `1` `2` `3` turn to the plan, the side view and the sheet. `u` and `r` undo and redo. `,` sets the courtyard's size, the head height, the lengths that the shop rents and their bulbs, and the extensions' lengths and limit.
- **On the plan:** the arrows move the cursor, Shift-arrows jump to an anchor, and Tab goes through the anchors. `t` `w` `p` `o` mark one, `g` marks a walkway, `e` changes either, and `x` erases either. `n` goes through the walkways, and `e` or `x` straight after it applies to that one, whatever is under the cursor. A walkway's form takes its Left, Right, Top and Bottom edges to the centimeter, measured from the courtyard's top left corner.
- **Strings:** `s` starts one. At an outlet it's plugged in, and at the end of another string it's chained to that. It can also start anywhere and come back to one of those. In the middle of hanging a chain, `s` always chains, even at an outlet, so press Esc first to plug into that outlet. Undo and redo don't end the hanging, unless they add or remove a chain, or the new chain has no span yet. `[` and `]` select a string, `<` and `>` swap it for another length, `d` takes it down, `a` adds hooks to its chain, and `c` connects a chain that's dark. S2.1 is the first string of the second chain.
- **Extensions:** `l` at an outlet starts one. Enter on a bare spot adds a bend, Backspace drops the last bend, and Enter on a tree, wall or pole ends it there. Esc cancels it. Its route is drawn as `====`, with a `*` at each bend, and the length that it needs so far is beside the plan. For strings, its end works just as an outlet does. `x` there erases the extension, and leaves the anchor.
- **In the side view:** Left and Right choose a span or a tail. Down and Up loosen and tighten it by 1 cm, `+` and `-` by 10 cm, and Page Down and Page Up by 1 m. The slack is traded with the *reserve*, which is the far tail until you press Space on another piece. `z` zooms to one span.
- **Coils:** in the side view, `c` coils the chosen tail and ties it at its hook, or lets it down again. A coil reaches 30 cm below its hook at most, is drawn as `@`, and gives and takes slack as any tail does.

## Where anchors are close together
Names are always drawn whole, with at least one cell between them.
- **On the plan,** a name starts at its anchor if there's room. Otherwise it moves to the nearest free place, at most two rows and six columns away.
- **In the side view,** names move sideways as far as they need to, and keep the order of the hooks.
- **A name that has no room is left out,** and the panel's title ends with a count, as in "3 names hidden". The anchor under the cursor is always named, so Tab shows each one in turn, and so are the hooks of the piece that's chosen in the side view. A larger terminal has room for more.
- **A "!" marks each place that's too low** over a walkway, and each stretch of an extension that touches one. Flags at one place share one. If a name is there, the "!" is next to it. Only the cursor covers a "!" or a part of a name, apart from a form that's open over the page.

## What's proved
The proofs are about what the program works out, in calls that return. They don't rule out a panic. These are only tested, for all of the rules below:
- **What you type:** reading a form, and working out what a key applies to, such as which chain `s` adds a string to.
- **What you read:** the screen, the sheet's wording and its "In all" totals, and the lowest height that the side view and the sheet give for each span, tail or coil.

**Strings**
- A string's spans and tails add up exactly to its length, and no span is shorter than the distance between its anchors.
- Shifting slack moves the amount that you asked for, or all that there is, between the two pieces that you chose. Nothing else in the plan changes.
- A new string is the shortest in stock that allows 1% of slack, or else the longest. A new hook swaps it only if its spans as they hang, with the new one and its 1%, need more than its length, and then for the shortest that holds them, or else the longest.
- After a new hook, another length or a moved anchor, each span keeps its slack while either tail has cord. The far tail gives first, then the plug tail, and then the spans from the far end. A string that doesn't hang from a moved anchor stays as it was.
- Connecting or turning a chain keeps every string as it hung, and a chain that's been connected starts at an outlet or an extension's end. Taking a string down removes just that one, and splits its chain there.

**Coils**
- Just a tail can be coiled or let down, and that's one change to undo. It changes nothing else in the plan: no length, no bulb at a hook, no load and nothing on the rental list.
- A coil stays on its own end of its string when slack is shifted, the length is swapped, an anchor changes, or a hook is added or dropped. When its chain is turned around, it stays at its hook. A new string's tails are loose. That an older file's tails are loose is only tested.
- Over a walkway, a coil's height is its hook's, less 30 cm or its length if that's less, and less the bulbs' drop. It's flagged if that's too low, and never for cord on the ground.

**Extensions**
- An extension runs from an outlet to a tree, wall or pole that has no other, and its bends are in the courtyard. It needs both heights plus its legs, each rounded up to a centimeter. A plan never has one that needs more than the shop's longest.
- When an anchor changes, an extension's end follows it and its bends stay.
- An extension carries the load of just the chains that start at its end.

**Changes**
- Each change to the settings, an anchor, a walkway, a string or an extension is accepted just when the rules allow it. It's then made as asked, and the rest of the plan is left alone. One that's refused leaves the plan as it was. The reason that's given is only tested, and so is refusing settings for the bends of an extension that's still being laid.
- A change that alters the plan keeps the earlier one for undo, and undo and redo lose no plan. A new change discards what could have been redone.
- A plan reads back exactly from the text that's saved, and doesn't count as saved until a write has succeeded. What reaches the disk is only tested, and so are leaving alone a file that someone else has changed, and looking at the file when the program ends.

**Flags**
- A span or tail has a height over a walkway just when some part of it is over that walkway, edges included. It's flagged as too low just when its least height over any walkway comes out below head height.
- That height is proved for a tail, and for a span that's dead straight. Nearly every span sags, and then all that's proved is that it's never taken to be higher than the straight line between its hooks. **How far a span sags is only tested, and so is whether that takes it below head height or to the ground.**
- A span that's found to be on the ground is flagged, and has height 0 over any walkway that it crosses.
- A tail that isn't too low is flagged just when it has cord on the ground that could reach some spot of a walkway, and the flag has the right length. A span or tail has one flag at most, and the flags of a string are in the order of its pieces.
- A string is flagged as dark just when its chain starts at no outlet or extension, and an outlet or an extension just when its load is over its limit.
- An extension is flagged for a walkway just when some part of its route touches one, edges included. **The length that's on walkways is only tested,** and so are the order of the extensions' flags, and that none comes twice.

**The sheet**
- An outlet's load is that of every string in every chain that starts at it, or at the end of one of its extensions. The strings that are listed for it are just those, once each, and they add up to that load. Every string is on one outlet, or else is flagged as dark.
- The rental list has each length that's hung, once, with the right count, and no other strings. It counts each extension once, at the shortest length in stock that covers its route, and has no others.
- The bulb that's named for a hook is on the string, at the distance that's given. No other bulb is nearer, and of two that are as near, it's the later.

**Names, as they're laid out**
- No two anchors have the same name. No name is cut by the edge, touches another or covers a "!".
- On the plan, each name is an anchor's and is shown once, and the hidden count is the number of other anchors.
- A name on the plan is at most two rows and six columns from its anchor, and is hidden only if there's no room that close. The one under the cursor is shown, if it would fit with no others there. Each place that needs a "!" has one, on it or beside the name that's there, and there are no others. **Finding where each anchor and each such place is on the screen is only tested,** and so is finding the anchor under the cursor.
- In the side view, the names are those of the hooks, from left to right in their order, and the rest are counted. One is hidden only if the row is too full for it, and the chosen piece's hooks get their room first. How near a name is to its hook is only tested.

## What's only tested, or checked as it runs
- The curves are tested against a model of a chain of links. Each span's flag and lowest height are tested against a separate model of the cord, on generated plans with many chains and walkways, and spans in every direction. The cord is taken to be even in weight and not to stretch, with no wind.
- The words of each tail's flag, loose or coiled, are tested against a model, on those plans.
- The status line's notices that a string was swapped or pulled tighter, hanging on after an undo or redo, and picking each walkway are tested by the keys, on those plans.
- The sheet's rental list, outlets, hooks and flags for dark strings, and the side view's rows for pieces that are too low, are read back as text on those plans.
- An extension's length on walkways is tested against a model that walks along each leg. Its lines on the sheet, and the refusal that names the one that lacks most, are tested on generated plans that have extensions.
- The names and marks are read back from the screen, on those plans and on crowded ones. Only those tests check that a name on the plan stays at its anchor if it has room there.
- The keys, the forms, the drawings and writing the file are tested. That includes generated keys, failing disks, the time that a save takes to come, each way of leaving the program with its file deleted, emptied or replaced, and two copies of it that take turns on one file.
- A file is checked each time it's opened, and is refused if its lengths, hooks or extensions break the rules above.

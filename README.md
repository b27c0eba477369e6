# Courtyard String Lights
Plan strings of lights for an outdoor wedding, in a terminal. Mark trees, walls, poles, outlets and walkways, zigzag rented strings between them, and see from the side how low each span hangs. You get a rental list, each outlet's load and the bulb that belongs at each hook.

    stet build                      # writes tmp/main
    tmp/main wedding.json           # opens the plan, or starts it, and saves every change
    tmp/main wedding.json --sheet   # prints the rental list and the hooks

It needs a terminal of at least 80 by 24 whose font has Braille characters. Lengths are in meters.

## A first plan
| Type | To |
|-|-|
| `o` Enter | mark an outlet in the corner |
| `w` Tab `1` Enter | mark a wall hook, 1 m across |
| `t` Tab `3` Tab `8` Enter | mark a tree, 3 m across and 8 m down |
| `w` Tab `6` Tab `0` Enter | mark a second wall hook |
| Tab `s` | go to the outlet, and start a string there |
| Tab Enter, three times, then Esc | hook it to the other three anchors |
| `g` Shift-Down Enter | mark a walkway from here to the tree. The leftover tail dangles over it, and is flagged |
| `2` Left, then Page Down six times | look from the side, and pull the leftover back to the outlet. The flag goes |
| Space, Right three times, `+` `+` | let slack from there into the last span, until it's flagged as too low |
| `-` `-` `3` | take it up again, and read the rental sheet |
| `q` | quit |

## Keys
The bottom of the screen lists the keys that work at the moment.
- **Everywhere:** `1` `2` `3` turn to the plan, the side view and the sheet. `u` and `r` undo and redo. `,` sets the courtyard's size, the head height, the lengths that the shop rents and their bulbs.
- **On the plan:** the arrows move the cursor, Shift-arrows jump to an anchor, and Tab goes through the anchors. `t` `w` `p` `o` mark one, `e` changes it, `g` marks a walkway, and `x` erases either.
- **Strings:** `s` starts one. At an outlet it's plugged in, and at the end of another string it's chained to that. It can also start anywhere and come back to one of those. `[` and `]` select a string, `<` and `>` swap it for another length, `d` takes it down, `a` adds hooks to its chain, and `c` connects a chain that's dark. S2.1 is the first string of the second chain.
- **In the side view:** Left and Right choose a span or a tail. Down and Up loosen and tighten it by 1 cm, `+` and `-` by 10 cm, and Page Down and Page Up by 1 m. The slack is traded with the *reserve*, which is the far tail until you press Space on another piece. `z` zooms to one span.

## Where anchors are close together
Names are always drawn whole, with at least one cell between them.
- **On the plan,** a name starts at its anchor if there's room. Otherwise it moves to the nearest free place, at most two rows and six columns away.
- **In the side view,** names move sideways as far as they need to, and keep the order of the hooks.
- **A name that has no room is left out,** and the panel's title ends with a count, as in "3 names hidden". The anchor under the cursor is always named, so Tab shows each one in turn, and so are the hooks of the piece that's chosen in the side view. A larger terminal has room for more.
- **A "!" marks each place that's too low** over a walkway, and flags at one place share one. If a name is there, the "!" is next to it. Only the cursor covers a "!" or a part of a name, apart from a form that's open over the page.

## What's proved
- A string's spans and tails add up exactly to its length, and no span is shorter than the distance between its anchors. Shifting slack changes just the two pieces that you chose.
- An outlet's load is that of every string in every chain that starts at it, and a load over its limit is flagged.
- A span or tail whose height over a walkway comes out below head height is flagged. That height is proved for a tail. For a span, the curve and the part of it that crosses the walkway are only tested.
- The rental list has each length that's hung, once, with the right count, and nothing else.
- The bulb that's named for a hook is on the string, at the distance that's given, and no other bulb is nearer.
- A change to the plan that's refused leaves it as it was, and a plan reads back exactly from the text that's saved.
- When names are laid out, none is cut by the edge, touches another or covers a "!", and the number that are shown and the hidden count add up to the number of names. On the plan, each name that's shown is at most two rows and six columns from its anchor's cell, and each low place has a "!" in its cell or beside the name that's there. Finding those cells is only tested.

## What's only tested, or checked as it runs
- The curves are tested against a model of a chain of links, and the flags on spans against a walk along the cord. The cord is taken to be even in weight and not to stretch, with no wind.
- The keys, the drawings, the wording of the sheet, undo, connecting and splitting chains, and writing the file are tested. That includes generated keys, failing disks, and two copies of the program on one file.
- The names and marks are read back from the screen, on generated, crowded plans. Only those tests check that no anchor is named twice on the plan, that a name stays put if it has room and is hidden only if it has none, that the side view's are its hooks' names in order, and that the cursor's anchor and the chosen piece's hooks are named.
- A file is checked each time it's opened, and is refused if its lengths or hooks break the rules above.

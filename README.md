# Courtyard String Lights
This program plans the strings of lights for an outdoor wedding, in a terminal. You mark the courtyard's trees, walls, poles, outlets and walkways, and zigzag rented strings between them. It shows from the side how low each string hangs, and flags anything that guests could walk into. It then gives you a sheet with the rental list, each outlet's load and the bulb that belongs at each hook.

## The words it uses
- An **anchor** is a tree, wall, pole or outlet that a string can be hooked to. Anchors have names such as T1, W2 and O1.
- A **span** is the part of a string between two hooks. Its **slack** is how much longer it is than the straight line between them, and more slack makes it sag lower.
- A **tail** is the cord that's left over at either end of a string. The plug tail is at the plug, and the far tail is at the other end. A tail hangs loose from its hook, unless you tie it up as a **coil**.
- A **chain** is one or more strings that are plugged end to end. S2.1 is the first string of the second chain. A chain that has no power is **dark**.
- The **reserve** is the span or tail that gives the cord when you loosen another, and takes it back when you tighten one. At first it's the far tail.
- A **flag** is a warning, which is shown under the drawing and on the sheet.

## Running it
You need a terminal of at least 80 by 24 whose font has Braille characters. Lengths are in meters. These commands build the program, and start a new plan:

    stet build
    tmp/main wedding.json

Every change is saved in that file, and the second command opens it again.

## A first plan
| Type | To |
|-|-|
| `o` Enter | mark an outlet in the corner |
| `w` Tab `1` Enter | mark a wall hook, 1 m across |
| `t` Tab `5` Tab `8` Enter | mark a tree, 5 m across and 8 m down |
| `w` Tab `8` Tab `0` Enter | mark a second wall hook |
| Tab `s` | go to the outlet, and start a string there |
| Tab Enter, three times, then Esc | hook it to the other three anchors |
| `g` Shift-Down Enter | mark a walkway from here to the tree. The far tail dangles over it, and is flagged |
| `2` Left, then Page Down five times | look from the side, and pull that cord back to the plug tail, where it can't reach the walkway. The flag goes |
| Space, Right three times, `+` `+` | make the plug tail the reserve, and loosen the last span until it's flagged as too low |
| `-` `-` `3` | tighten it again, and read the sheet |
| `q` | quit |

Then print the sheet:

    tmp/main wedding.json --sheet

It reads:

    Rental list
      1 x  25.00 m string,  50 bulbs,  550 W each
      In all: 1 string, 25.00 m, 50 bulbs

    Flags
      None

    Outlets
      O1: 550 W of 1800 W, for S1.1

    S1.1: 25.00 m, plugged into O1. Count bulbs from the plug; + is away from it.
                                tail  4.53 m  hangs to 0.00 m
      Hook O1  bulb 10 - 22 cm
                                span  2.81 m  hangs to 0.30 m
      Hook W1  bulb 15 + 9 cm
                                span  9.03 m  hangs to 2.36 m
      Hook T1  bulb 33 + 12 cm
                                span  8.63 m  hangs to 2.37 m
      Hook W2  bulb 50 + 25 cm
                                tail  0.00 m

    Anchors
      O1  0.00 m across  0.00 m down  0.40 m high
      W1  1.00 m across  0.00 m down  3.00 m high
      T1  5.00 m across  8.00 m down  3.00 m high
      W2  8.00 m across  0.00 m down  3.00 m high

So the hook at W1 goes 9 cm past the 15th bulb, and the span from there to the tree has 9.03 m of cord, with its lowest bulbs 2.36 m above the ground.

To tie the far tail up instead of pulling it back, stop after the walkway, and type `2`, Right three times and `c`. The tail is coiled at its hook, and the flag goes.

## A plan with an extension cord
An extension cord brings power to an anchor that is far from any outlet. Start this plan with a new file.

| Type | To |
|-|-|
| `o` Enter | mark an outlet in the corner |
| `t` Tab `6` Tab `8` Enter | mark a tree, far from it |
| `w` Tab `12` Tab `8` Enter | mark a wall hook |
| Tab `l` Tab Enter | lay E1 straight from the outlet to the tree |
| `s` Tab Enter Esc | hang a string from the tree to the wall. It's plugged into E1 |
| Tab, Right four times, `g`, Right four times, Down twelve times, Enter | mark a walkway. E1 has 3.34 m on it, and is flagged |
| Tab Tab `x` | erase E1, at the tree. The string stays up, and is dark |
| Shift-Tab `l`, Down sixteen times, Enter | start again, and add a bend in the bottom left corner |
| Tab Tab Enter | end at the tree. E1 now goes around the walkway, and nothing is flagged |
| `3` | read the sheet, which orders a 20 m cord for the 17.40 m that it needs |

## Keys
The bottom of the screen lists the keys that work at the moment.
- **Everywhere,** `1`, `2` and `3` turn to the plan, the side view and the sheet, and `u` and `r` undo and redo. `,` opens the settings, which are the courtyard's size, the head height, the lengths that the shop rents and their bulbs, and the extensions' lengths and limit.
- **On the plan,** the arrows move the cursor, Shift-arrows jump to an anchor, and Tab goes through the anchors. `t`, `w`, `p` and `o` mark a tree, a wall, a pole and an outlet. `e` changes the anchor or walkway under the cursor, and `x` erases it.
- **To mark a walkway,** press `g` at one corner, and Enter or `g` at the opposite one. `n` goes through the walkways, and `e` or `x` straight after it applies to that one, whatever is under the cursor. A walkway's form takes its Left, Right, Top and Bottom edges to the centimeter, measured from the courtyard's top left corner.
- **To hang a string,** press `s` at an anchor, Enter or Space at each further one, and Esc when you're done. A string that starts at an outlet is plugged in, and one that starts at the end of another is chained to that. It can also start anywhere and come back to one of those. In the middle of hanging a chain, `s` always chains, even at an outlet, so press Esc first to plug into that outlet.
- **To change a string,** select it with `[` and `]`. Then `<` and `>` swap it for another length, `d` takes it down, `a` adds hooks to its chain, and `c` connects its chain if that's dark.
- **To lay an extension,** press `l` at an outlet. Enter on a bare spot adds a bend, Backspace drops the last bend, and Enter on a tree, wall or pole ends it there. Esc cancels it. For strings, its end works just as an outlet does. `x` there erases the extension, and leaves the anchor.
- **In the side view,** Left and Right choose a span or a tail. Down and Up loosen and tighten it by 1 cm, `+` and `-` by 10 cm, and Page Down and Page Up by 1 m. Space makes it the reserve, `c` coils a tail or lets it down again, and `z` zooms to one span.

## Reading the drawings
- On the plan, a "!" marks each place where a string is too low over a walkway, and each stretch of an extension that touches one. An extension is drawn as `====`, with a `*` at each bend, and the length that it needs so far is beside the plan while you lay it.
- In the side view, what's too low over a walkway is red, and a coil is drawn as `@`.
- Where anchors are close together, their names move apart. A name that has no room is left out, and the panel's title counts it, as in "3 names hidden". The anchor under the cursor is always named, so Tab shows each one in turn, and so are the hooks of the span or tail that's chosen in the side view. A larger terminal has room for more.

## Limits
- **If the plan can't be saved and the terminal is closed, the printed copy is lost.** The screen says NOT SAVED when a save fails, as it does if someone else has changed the file, which is never overwritten. The plan is then printed as JSON when the program ends, and goes to no second file. So quit with `q`, and keep what's printed.
- **An extension's spare cord is never flagged,** even if it could reach a walkway.
- **Tails that are plugged together are taken to hang free,** each straight down from the hook. In fact they hang in a loop, so they may be flagged when they would be high enough.
- The ground is taken to be level, and the cord to be even in weight and not to stretch, with no wind.

## What's proved and what's only tested
**How far a span sags is only tested, and so is whether that takes it below head height or to the ground.** Nearly every span sags, and all that's proved of its height over a walkway is that it's never taken to be above the straight line between its hooks. The curves and their flags are tested against separate models of a hanging cord.

### Proved
The proofs are about what the program works out, and don't rule out a crash.
- A string's spans and tails add up exactly to its length, and no span is shorter than the distance between its anchors.
- Shifting slack moves the amount that you asked for, or all that there is. A new hook, another length or a moved anchor takes no slack from a span while either tail has cord.
- Every span or tail that's over a walkway is given a height there, and is flagged as too low just when that comes out below head height. That height is proved for a tail, a coil and a span that's dead straight.
- A loose tail is flagged if its cord on the ground could reach a walkway, and never for that reason otherwise. An extension is flagged for a walkway just when it touches one.
- An outlet's or an extension's load is that of just the strings that it feeds, and it's flagged just when that's over its limit. Every string is on one outlet, or else is flagged as dark.
- The rental list counts each string and each extension once, and nothing else. An extension is the shortest in stock that covers its route.
- The bulb that's named for a hook is on the string, at the distance that's given, and no other is nearer.
- A coil stays on its own end of its string. Coiling a tail changes no length, no bulb at a hook, no load and nothing on the rental list.
- A change is made as asked and leaves the rest of the plan alone, or else it's refused and changes nothing. Undo and redo lose no plan, and a plan reads back exactly from the text that's saved.
- As the names are laid out, each is shown or counted as hidden, and none is cut by the edge, touches another or covers a "!".

### Only tested
- **Sag** is only tested, as above, and so is the length of an extension that's on walkways.
- **What you type** is only tested. That covers reading the forms, and working out what a key applies to, such as which chain `s` adds a string to.
- **What you read** is only tested. That covers the drawings and where each name and "!" belongs on them, the wording and order of the flags, the reasons for refusals and other messages, the sheet's text and totals, and the lowest height that the sheet and the side view give for each span or tail.
- **What happens to the file** is only tested. That covers writing it, leaving someone else's changes alone, looking at it when the program ends, and opening a plan from an older version.

A file is also checked each time it's opened, and is refused if its lengths, hooks or extensions break the rules.

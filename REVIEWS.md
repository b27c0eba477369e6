# Reviews

## 2027-01-09, at 06d5e2f
**No bug found.**

### What I tried
Everything went through the built program, on a terminal.
- 300 sessions of random keys: anchors, walkways, chains, coils, slack, extensions, settings, undo and redo, and terminals from 1 by 1 to 200 by 60. I compared each saved plan's sheet with a separate model of the flags, heights, bulbs, loads and rental list. They agreed to the centimeter, nothing panicked, and undo always led back to a plan with no anchors.
- Odd text in the forms: Unicode spaces and digits, commas, signs, exponents and huge numbers.
- Files that are empty, cut short, doubled, another program's or edited to break a rule. Each is refused and left alone. Also links, a missing folder, a file that's changed or deleted while it's open, two copies at once, SIGTERM, and a terminal that's closed just after a change.
- The limits: a courtyard, a height and a string of 1,000 m, 100,001 bulbs on a span between hooks 1 cm apart, and the plan in test/large.py. A key takes about 15 ms on each of the last two.

### For the owner to decide
These are gaps in the rules, and not bugs. The ones that could hurt most come first. "The small plan" is `o` Enter, `t` Tab `6` Tab `8` Enter, `w` Tab `12` Tab `8` Enter, Tab `l` Tab Enter, and `s` Tab Enter Esc.

1. **An extension's spare cord is never flagged.** After the small plan, type Tab Tab Right `g`, Right twice, Up twice and Enter, for a walkway 50 cm from T1. E1 is a 20 m cord that needs 13.40 m, so 6.60 m is left over, and nothing is flagged. A string's tail with 50 cm on the ground there would be. NOTES.md says that the spare is ignored. Should it be flagged, or the sheet say to tie it up?
2. **Work that can't be saved has no second home.** Open a plan, let another program change its file, and mark a pole. The screen says NOT SAVED, and no key saves it anywhere else. `q` prints it as JSON, as NOTES.md says, but closing the terminal loses everything since the other program's change. Should it go to a file beside the plan?
3. **A longer string can be ordered with no notice.** After the small plan, type `p` Tab `0` Tab `4` Enter, and `a` Tab Enter Backspace Esc. The hooks are as before, but the 10 m string is now 25 m, and 550 W in place of 220 W. A new hook also passes over cord in the plug tail: after the small plan, type `2` Left, Page Down three times, `1`, Up six times, `p` Enter, and `a` Tab Enter Esc. It orders 15 m for 9.09 m of spans. NOTES.md has both rules. Should the screen say when it swaps a string?
4. **Tails that are plugged together are treated as if each hung free.** After the small plan, type `p` Tab `12` Tab `4` Enter, Shift-Tab, and `s` Tab Enter Esc. S1.1's far tail of 3.94 m "hangs to 0.00 m", and is flagged if there's a walkway 50 cm away. But its end is plugged into S1.2 at the hook, so it would hang in a loop, about 1 m off the ground. This errs on the safe side.
5. **The cursor can make one name look like another.** With twelve wall hooks, step Right from W12, and it reads "W1+". README.md allows that, though rule 8 in NOTES.md says that any name is whole.

## 2027-01-09, at e74e094
**No bug found.** The code is the same as in the review above, so I looked where that one didn't.

### What I tried
Everything went through the built program, on a terminal.
- 60 sessions of random keys, each typed once key by key and once in bursts, as over a slow link. The screens and the files were the same. Ctrl-L showed no stale cell, and scrolling through the third page gave all that `--sheet` prints.
- Pasting into a page and into a form. With a form half typed, Ctrl-Z and `fg`, and resizing from 0 by 0 to 1,000 by 300. Killing a suspended program while a string is being hung.
- The command line: the option first or twice, `-`, a pipe, a folder, and names that are very long or aren't UTF-8. Also a folder that's renamed while its plan is open, and renamed back.
- Plans saved by builds of 7bb33b1 and 74721d2. Each gives the sheet that it gave then, and those builds refuse a newer file.
- 20,000 changes in one session, which took 22 MB and under 3 ms a key, and one string with about 600 hooks.

I didn't try a full disk, or a file that the user may not write, since I ran as root.

### For the owner to decide
These are gaps in the rules, and not bugs. They're numbered on from the five above, which are still open, and the ones that could hurt most come first.

6. **Quitting doesn't notice that the file is gone.** After the small plan, wait a second, delete or empty its file from another terminal, and type `q`. The screen never says NOT SAVED, nothing is printed, and the program exits with 0, though it held the only copy. Unlike in gap 2, there's no warning, since nothing was changed afterwards. Should it look at the file before it ends?
7. **Moving an anchor can pull a span dead straight, with no notice.** After the small plan, type `2` Left, Page Down four times, `1` Shift-Tab, and `e` Tab `5.9` Enter, which moves T1 by 10 cm. The span loses all of its slack, while 3.90 m hangs idle in the plug tail. Its lowest goes from 2.53 m to 2.90 m, as if it didn't sag at all. No real cord hangs so, and a span that's been pulled straight can lose a flag that it would earn on the day. NOTES.md has the order in which pieces give. A chain that's been turned around has its leftover at the plug, so it's open to this from the start. Should the plug tail give before the spans, or a span with no slack be flagged?
8. **Undoing a hook leaves a string dark that Backspace would let Esc plug in.** In a new plan, type `o` Enter, `t` Tab `6` Tab `8` Enter, and `s` Shift-Tab Enter, which comes back to the outlet. Add a hook by mistake with Tab Enter, and type `u` Esc. S1.1 "isn't plugged in", and stays so after turning the page or quitting. With Backspace in place of `u`, it's plugged in. NOTES.md says that Esc plugs in a chain that has come back to an outlet, and doesn't say that undo ends the hanging first. The flag is true, and `c` mends it. Should the hanging go on after `u`, or the notes say that it ends?
9. **A small walkway around an anchor can't be changed or erased.** In a new plan, type `p` Tab `6` Tab `4` Enter, `g` Right Down Enter, and `e` `5.8` Tab `6.2` Tab `3.8` Tab `4.2` Enter. On the pole, `e` picks the pole, and one step away in any direction there's "no anchor or walkway here". `x` picks in the same way. The pole has to be moved first, unless the walkway can still be undone. Likewise, a walkway that's inside a later one is out of reach until that one is moved or erased. Should a key go through the walkways, as Tab does the anchors?

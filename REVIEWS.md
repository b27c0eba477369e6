# Reviews

## 2027-01-09, at 06d5e2f
**No bug found.**

### What I tried
Everything went through the built program, on a terminal.
- 300 sessions of random keys: anchors, walkways, chains, coils, slack, extensions, settings, undo and redo, and terminals from 1 by 1 to 200 by 60. I compared each saved plan's sheet with a separate model of the flags, heights, bulbs, loads and rental list. They agreed to the centimeter, nothing panicked, and undo always led back to a plan with no anchors.
- Odd text in the forms: Unicode spaces and digits, commas, signs, exponents and huge numbers.
- Files that are empty, cut short, doubled, another program's or edited to break a rule. Each is refused and left alone. Also links, a missing folder, a file that's changed or deleted while it's open, two copies at once, SIGTERM, and a terminal that's closed just after a change.
- The limits: a courtyard, a height and a string of 1,000 m, 100,001 bulbs on a span between hooks 1 cm apart, and the plan in test/large.py. A key takes about 15 ms on each of the last two.

### For the owner to decide
These are gaps in the rules, and not bugs. The ones that could hurt most come first. "The small plan" is `o` Enter, `t` Tab `6` Tab `8` Enter, `w` Tab `12` Tab `8` Enter, Tab `l` Tab Enter, and `s` Tab Enter Esc.

1. **An extension's spare cord is never flagged.** After the small plan, type Tab Tab Right `g`, Right twice, Up twice and Enter, for a walkway 50 cm from T1. E1 is a 20 m cord that needs 13.40 m, so 6.60 m is left over, and nothing is flagged. A string's tail with 50 cm on the ground there would be. NOTES.md says that the spare is ignored. Should it be flagged, or the sheet say to tie it up?
2. **Work that can't be saved has no second home.** Open a plan, let another program change its file, and mark a pole. The screen says NOT SAVED, and no key saves it anywhere else. `q` prints it as JSON, as NOTES.md says, but closing the terminal loses everything since the other program's change. Should it go to a file beside the plan?
3. **A longer string can be ordered with no notice.** After the small plan, type `p` Tab `0` Tab `4` Enter, and `a` Tab Enter Backspace Esc. The hooks are as before, but the 10 m string is now 25 m, and 550 W in place of 220 W. A new hook also passes over cord in the plug tail: after the small plan, type `2` Left, Page Down three times, `1`, Up six times, `p` Enter, and `a` Tab Enter Esc. It orders 15 m for 9.09 m of spans. NOTES.md has both rules. Should the screen say when it swaps a string?
4. **Tails that are plugged together are treated as if each hung free.** After the small plan, type `p` Tab `12` Tab `4` Enter, Shift-Tab, and `s` Tab Enter Esc. S1.1's far tail of 3.94 m "hangs to 0.00 m", and is flagged if there's a walkway 50 cm away. But its end is plugged into S1.2 at the hook, so it would hang in a loop, about 1 m off the ground. This errs on the safe side.
5. **The cursor can make one name look like another.** With twelve wall hooks, step Right from W12, and it reads "W1+". README.md allows that, though rule 8 in NOTES.md says that any name is whole.

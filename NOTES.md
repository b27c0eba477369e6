# Notes

## Open questions about the spec
- **Which units?** The spec names none. Lengths are typed in meters, and kept in whole centimeters so that they add up exactly. There are no feet.
- **Which strings does the shop rent, and how high is a head?** The spec doesn't say, so they're settings of each plan. A new plan has strings of 5, 10, 15 and 25 m, an 11 W bulb every 50 cm, and a head height of 2.10 m.
- **What happens to a leftover tail?** It might be coiled up, or left to dangle. The program assumes the worse: it hangs straight down from its hook, and is flagged if that puts it below head height over a walkway.
- **Must a hook fall exactly on a bulb?** That would allow slack to move only a whole bulb at a time, which is too coarse. So a hook can be anywhere on the cord, and the program names the nearest bulb and the distance from it.

## Rules that must always hold
1. My spans and leftover tails add up exactly to the length of the string that I rented.
2. No span is shorter than the distance between its anchors.
3. Anything that hangs below head height over a walkway is flagged.
4. An outlet's load includes every string that's chained from it.
5. The rental list has every string that I hung, and no others.
6. The bulb that's named for a hook is on the string, and no other bulb is nearer to that hook.
7. I don't lose my plan: what I saved comes back as it was, and a change that's refused changes nothing.

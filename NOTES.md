# Notes

## Open questions about the spec
- **Who lists the mishaps?** The spec names three kinds, and takes only "likely confusions" as input. So the user lists the colors that get confused, while a lost band and swapped legs always count. That gives fewer codes than a switch for each would, but never an unsafe one.
- **Does an observer know which band is gone?** Here they don't. The bands that are left slide together, so `R,O` and `O,R` can both turn into `R`.
- **Who records a new code?** The command does, in the register, before it prints the code. If it only printed, running it twice would issue the same codes twice.

## Rules that must always hold
1. A new code can't be mistaken for any other bird's, old or new, even after one mishap to each of the two birds.
2. A code that's in the register is never changed, dropped or issued again, even if a run crashes or two people issue codes at once.
3. A sighting is reported with every bird that it could be, after at most one mishap, and with no other bird.
4. A new code uses only stocked colors, and has the number of bands that I asked for on each leg.
5. I get all the codes that I asked for, or none. I'm only refused when no further code fits beside those that were picked.
6. The detail that I'm told to check never rules out the bird that I really saw.

## Other rules

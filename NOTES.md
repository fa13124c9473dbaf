# Notes

## Open questions about the spec
- **Can a closer look see through a faded band?** Here it can. With `fade B W`, a bird whose blue band looks white is listed only under B in the band to check. If the band still looks white up close, the check points to other birds, which breaks rule 6. The alternative is to list the bird under W too, so that some checks would rule out fewer birds, or none.
- **Is it one mishap if two bands of a color both fade?** Here it's two, so `G,G/B,B` seen as `G,G/W,W` isn't found. Counting it as one would leave fewer codes, and some that are already issued would overlap.
- **Does rule 2 have to survive other programs?** Only runs of `issue` take turns. An editor that saves an older copy drops the codes issued since, and a line that's added just as `issue` replaces the file can be lost. A hard link keeps the old file. Those codes can then be issued again. The alternative is a second record of issued codes that nobody edits, to check the register against.
- **Should a hopeless count be refused at once?** Here `issue` first finds how many codes fit, while other runs wait. With 16 colors and `bands 4 3`, refusing ten million takes over three minutes, and larger plans take longer. The alternative is a limit on the count.
- **Who lists the mishaps?** The spec names three kinds, and takes only "likely confusions" as input. So the user lists the colors that get confused, while a lost band and swapped legs always count. That gives fewer codes than a switch for each would, but never an unsafe one.
- **Does an observer know which band is gone?** Here they don't. The bands that are left slide together, so `R,O` and `O,R` can both turn into `R`.
- **Who records a new code?** The command does, in the register, before it prints the code. If it only printed, running it twice would issue the same codes twice.

## Rules that must always hold
1. A new code can't be mistaken for any other bird's, old or new, even after one mishap to each of the two birds.
2. A code that's in the register is never changed, dropped or issued again, even if a run crashes or two people issue codes at once.
3. A sighting is reported with every bird that it could be, after at most one mishap, and with no other bird.
4. A new code uses only stocked colors, and has the number of bands that I asked for on each leg.
5. I get all the codes that I asked for, or none. I'm only refused when no further code fits beside those that were picked.
6. The detail that I'm told to check never rules out the bird that I really saw.

## Other rules
- Swapped legs count as the bird's one mishap, so a sighting that's swapped and also misread may not list the bird. `?` and `*` don't count as mishaps.
- Confusions don't chain: listing R with O, and O with Y, doesn't confuse R with Y.
- Color names are case-sensitive, so `b` and `B` can be two blues. A color can't be named `none`, or have `,`, `/`, `?` or `*` in its name. A stocked one can't have `#` either, since that's likely to be a comment without its space.
- Old codes may have any number of bands up to the limit, and may be equal. Birds' names have to be unique.
- One line that can't be understood in the plan or the register stops the command. A bad sighting is reported, and the rest are still resolved.
- `#12` is a word and not a comment. Control characters other than tabs are refused, even in a comment. CR LF and a byte-order mark are accepted.
- `issue` never creates the register, since a mistyped name would hand out every code again.
- A new bird is named with the prefix and the lowest number that's free. The same files always give the same codes.
- Codes that were saved but couldn't be printed stay in the register.
- Birds are reported in the register's order. One that fits as banded is shown without the mishaps that would also fit.

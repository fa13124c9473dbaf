# Notes

## Open questions about the spec
There are none.

## Rules that must always hold
1. A new code can't be mistaken for another new one, or for any code in the register or its comments, even after one mishap to each of the two birds.
2. A code that's in the register is never changed, dropped or issued again, even if a run crashes or two people issue codes or rename birds at once.
3. Every new code keeps to the plan's `bands`, `metal`, `pattern` and `once` lines. Each of its bands is a stocked color, the metal, or the color that its pattern names there.
4. `issue` gives all the codes that were asked for, or none. It's short of room only when no further code that the scheme allows would fit beside those that were picked.
5. Whatever `issue` or `rename` saves, the next run accepts, so neither leaves two birds with one name.
6. A rename that's refused changes nothing.
7. A sighting is reported with every bird that it could be, after at most one mishap, and with no other. That includes the birds and names from any `issue` or `rename` that finished before it was entered.
8. A check lists each bird under just the colors that it could show on that band, given the sighting. So after at most one mishap, the bird that was really seen is under the color that's found there, even if that band has faded.

## Other rules

### Mishaps
- When a band is lost, those that are left slide together, so `R,O` and `O,R` can both turn into `R`.
- Confusions and fading don't chain: listing R with O, and O with Y, doesn't confuse R with Y, or let it fade to Y.
- If a pair of colors is on both a `confuse` line and a `fade` line, the fading counts.

### The plan and the register
- One line that can't be understood in either file stops the command.
- Control characters other than tabs are refused, even in a comment. CR LF is accepted.
- Color names are case-sensitive, so `b` and `B` can be two blues. A color can't be named `none`, or have `,`, `/`, `?` or `*` in its name. A stocked one or the metal can't have `#` either, since that's likely to be a comment without its space.
- Whether a pattern allows a code depends on the whole plan, but not on the register. Any other mistake in the plan is reported first.
- A plan with no pattern is never bad input for allowing no code. `issue` finds room for 0, as it does with no stock.
- A code in the register needn't keep to the `bands` line. Two birds may have the same code, but not the same name.
- A message gives only the first invisible character. In a sighting or in OLD, one is just part of an unknown color or name.

### Issuing and renaming
- `issue` never creates the register, since a mistyped name would hand out every code again.
- The same files always give the same codes. Reordering or repeating `pattern` and `once` lines doesn't change them, and nor does asking for them in smaller batches.
- Codes or a new name that were saved but couldn't be printed stay in the register. That isn't a refusal.
- Warnings come after the codes, and are given even if those couldn't be printed.
- The warning about the register's last line comes first, even if that line is a comment or only spaces. An empty register or a lone byte-order mark gets none.
- Warnings about fading are in the order that the plan lists the colors, and count bands that a pattern names.
- `rename` reports a mistake in the plan first, then one in the register, then OLD, and then NEW. So it can't mend a register that already has two birds with one name, or a name with an invisible character.
- OLD and NEW may start with a dash. One that would ask for help, such as `-h`, needs a `--` before it, as does `--` itself.

### Resolving
- A bad sighting is reported, and the rest are still resolved.
- A `resolve` that's left running only looks at the files when a line arrives, even a blank one. So a mistake that's mended before then, or that's followed only by the end of the input, doesn't stop it.
- A bird that fits as banded is shown without the mishaps that would also fit.
- A check has its colors in the plan's order, after `none`. Of two bands with the same worst case, it takes the one whose lists' sizes have the smaller sum of squares, and then the first, from the top of the left leg.

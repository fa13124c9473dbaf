# Notes

## Open questions about the spec
There are none.

## Rules that must always hold
1. A new code can't be mistaken for another new one, or for any code in the register or its comments, even after one mishap to each of the two birds.
2. A code that's in the register is never changed, dropped or issued again, even if a run crashes or two people issue codes or rename birds at once.
3. Every new code keeps to the plan's `bands`, `metal`, `pattern` and `once` lines. Each of its bands is a stocked color, the metal, or the color that its pattern names there.
4. `issue` gives all the codes that were asked for, or none. It's short of room only when no further code that the scheme allows would fit beside those that were picked.
5. Whatever `issue` or `rename` saves, the next run accepts, so neither leaves two birds with one name.
6. A rename that's refused changes nothing.
7. A sighting is reported with every bird that it could be, after at most one mishap, and with no other. That includes the birds and names from any `issue` or `rename` that finished before it was entered.
8. A check lists each bird under just the colors that it could show on that band, given the sighting. So after at most one mishap, the bird that was really seen is under the color that's found there, even if that band has faded.

## Other rules
- Two bands that fade are two mishaps, even if they're of one color.
- Only runs of `issue` and `rename` take turns, so rule 2 doesn't cover other programs. There's no second record to guard against editors or hard links.
- There's no limit on the count, though refusing a huge one can take minutes. The README's times for running out of a scheme's codes are fine.
- A lost band and swapped legs always count as mishaps. The plan only lists those of color.
- When a band is lost, those that are left slide together, so `R,O` and `O,R` can both turn into `R`.
- `issue` records the codes itself, before it prints them.
- If a pair of colors is on both a `confuse` line and a `fade` line, the fading counts.
- The scheme only limits new codes. The register may hold any, and `resolve` treats the metal as an `other` color.
- A pattern that allows no code, given the whole plan but not the register, is bad input to every command.
- Swapped legs count as the bird's one mishap, so a sighting that's swapped and also misread may not list the bird. `?` and `*` don't count as mishaps.
- Confusions and fading don't chain: listing R with O, and O with Y, doesn't confuse R with Y, or let it fade to Y.
- Color names are case-sensitive, so `b` and `B` can be two blues. A color can't be named `none`, or have `,`, `/`, `?` or `*` in its name. A stocked one or the metal can't have `#` either, since that's likely to be a comment without its space.
- `once B G` limits each color by itself, so a code may have one B and one G.
- Patterns are judged once the whole plan has been read, so any other mistake in it is reported before a pattern that allows no code.
- A plan with no pattern is never bad input for allowing no code. `issue` finds room for 0, as it does with no stock.
- Reordering or repeating `pattern` and `once` lines doesn't change the codes, and nor does asking for them in smaller batches.
- Old codes may have any number of bands up to the limit, and may be equal. Birds' names have to be unique.
- One line that can't be understood in the plan or the register stops the command. A bad sighting is reported, and the rest are still resolved.
- A `resolve` that's left running only looks at the files when a line arrives, even a blank one. So a mistake that's mended before then, or that's followed only by the end of the input, doesn't stop it.
- `#12` is a word and not a comment. Control characters other than tabs are refused, even in a comment. CR LF and a byte-order mark are accepted.
- `issue` never creates the register, since a mistyped name would hand out every code again.
- A new bird is named with the prefix and the lowest number that's free. The same files always give the same codes.
- Codes or a new name that were saved but couldn't be printed stay in the register. That's exit code 3, and isn't a refusal.
- Warnings come after the codes, and are given even if those couldn't be printed. One about the register's last line comes first, even if that line is a comment or only spaces. An empty register or a lone byte-order mark gets none. Those about fading are in the order that the plan lists the colors, and count bands that a pattern names.
- A new name that wouldn't read back as it was typed is bad input, since it could drop a bird or repeat a name (rules 2 and 5). That's one that's empty, is a lone `#`, isn't UTF-8, or has a space or a control character.
- `rename` reports a mistake in the plan first, then one in the register, then OLD, and then NEW. So it can't mend a register that already has two birds with one name, or a name with an invisible character.
- A message gives only the first invisible character. In a sighting or in OLD, one is just part of an unknown color or name.
- OLD and NEW may start with a dash. One that would ask for help, such as `-h`, needs a `--` before it, as does `--` itself.
- Birds are reported in the register's order. One that fits as banded is shown without the mishaps that would also fit.
- A check has its colors in the plan's order, after `none`, and names a bird once under each. Of two bands with the same worst case, it takes the one whose lists' sizes have the smaller sum of squares, and then the first, from the top of the left leg.

# Reviews

## 2027-01-07, of 7bec069
**I found no bug.**

### What I tried
- 2,830 generated studies against a model of my own, with 1 to 255 colors, every `bands` line, schemes, fading, long and non-ASCII names, comments and mixed line endings. It agreed on 67,000 whole reports, by operand and by standard input, on 2,400 renames, and on which plans have an unusable pattern. All 219,000 issued codes were safe, allowed and rightly named, left no room for another, and were the same in two batches or with the plan's rules shuffled.
- A million birds, 500,000 with one code, a 20 MB sighting and a million bad lines. Each took under 2 s.
- 90 issues and renames at once, half through a symbolic link and 30 wanting one name. Then 300 runs with a kill timed at random, a file-size limit, and full or closed output. No code was lost, and no code or name was repeated.
- Odd names, prefixes and counts, the two files swapped, broken links, a pipe or a folder as the register, and `issue` piped into `resolve`.

### For the owner to decide
These could hurt a user, though an owner could fairly want them. The plan and register are those of README.md's first example, unless I say otherwise.

1. **A `resolve` that's left running answers from the register as it was at its start, with no warning.** Start it on standard input, issue 2 codes elsewhere, and then type `?,R/*,B,*`. It "fits 1 bird", A17, where a new run also lists `new-2` as banded. After `rename new-1 TX1` and another `issue`, a run that began before them still calls TX1 `new-1`, which is now another bird's name. `issue … 2 | cut -d' ' -f2 | bandcodes resolve …` gave "fits 0 birds" for both new codes. Should it notice a change?
2. **A register that's cut short can still be read, and the cut code is then issued again.** With `bands 3 3` and an empty register, issue 2 and cut off the last 5 bytes, so that `new-2 O,O,G/R,B,B` becomes `new-2 O,O,G/R`. The next `issue` gives `new-3 O,O,G/R,B,B`. It takes a bad copy, since the command's own saves were always whole. Should a last line with no ending get a warning?
3. **A band that's overlooked fits as a lost one, but the check takes it to be gone.** Take a register of `A G,O,W/G,B` and `C O,O/G,B`. Someone sees A, misses its top band and writes `O,?/G,B`. Both birds are listed, with `check left band 2`, `O: C` and `W: A`. Up close A's second band is O, which points to C. Should the check allow for that?
4. **A no-break or zero-width space isn't a space.** Renaming A17 to `A52` with U+00A0 or U+200B after it, as may be pasted from a web page, succeeds, and leaves two names that look the same. In a plan, `stock R O G B W` with U+00A0 between G and B stocks one color, `G B`, which is then issued. Should those be refused?
5. **A mistyped option becomes the name.** `rename plan.txt birds.txt A17 --dry-run` names the bird `--dry-run`. Another rename undoes it.

### Gaps that the owner has already decided
Each is as README.md or NOTES.md says.
- Two mishaps can give one wrong bird. Issue 40 codes into an empty register. `new-3 W,R/O,R`, swapped and misread as `O,O/W,R`, "fits 1 bird", `new-32`. Two faded bands gave no bird in the 500 or so cases that I tried.
- Saving an older copy of the register, or issuing through each of two hard links, issues `R,R/R,R` twice.
- A hopeless count now holds up `rename` too. With 16 colors and `bands 4 3`, one waited behind `issue … 100000000` until I stopped that after 40 s.

### What's called proved
README.md said that a later run finds the codes in a new register. The claims say that the codes are on its lines, but not that it will be accepted: a name repeated by `issue`, or a control character let in by `rename`, would leave them all true. It also didn't say that exit codes are only tested, that `resolve` reads the register once, or that the check takes a lost band to be gone. The next commit corrects those.

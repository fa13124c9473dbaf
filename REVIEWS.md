# Reviews

## 2027-01-07, of 7bec069
**I found no bug.**

### What I tried
- 2,830 generated studies against a model of my own, with 1 to 255 colors, every `bands` line, schemes, fading, long and non-ASCII names, comments and mixed line endings. It agreed on 67,000 whole reports, by operand and by standard input, on 2,400 renames, and on which plans have an unusable pattern. All 219,000 issued codes were safe, allowed and rightly named, left no room for another, and were the same in two batches or with the plan's rules shuffled.
- A million birds, 500,000 with one code, a 20 MB sighting and a million bad lines. Each took under 2 s.
- 90 issues and renames at once, half through a symbolic link and 30 wanting one name. Then 300 runs with a kill timed at random, a file-size limit, and full or closed output. No code was lost, and no code or name was repeated.
- Odd names, prefixes and counts, the two files swapped, broken links, a pipe or a folder as the register, and `issue` piped into `resolve`.

### For the owner to decide
These could hurt a user, though an owner could fairly want them. The plan and register are those of README.md's first example, unless I say otherwise.

1. **A `resolve` that's left running answers from the register as it was at its start, with no warning.** Start it on standard input, issue 2 codes elsewhere, and then type `?,R/*,B,*`. It "fits 1 bird", A17, where a new run also lists `new-2` as banded. After `rename new-1 TX1` and another `issue`, a run that began before them still calls TX1 `new-1`, which is now another bird's name. `issue … 2 | cut -d' ' -f2 | bandcodes resolve …` gave "fits 0 birds" for both new codes. Should it notice a change?
2. **A register that's cut short can still be read, and the cut code is then issued again.** With `bands 3 3` and an empty register, issue 2 and cut off the last 5 bytes, so that `new-2 O,O,G/R,B,B` becomes `new-2 O,O,G/R`. The next `issue` gives `new-3 O,O,G/R,B,B`. It takes a bad copy, since the command's own saves were always whole. Should a last line with no ending get a warning?
3. **A band that's overlooked fits as a lost one, but the check takes it to be gone.** Take a register of `A G,O,W/G,B` and `C O,O/G,B`. Someone sees A, misses its top band and writes `O,?/G,B`. Both birds are listed, with `check left band 2`, `O: C` and `W: A`. Up close A's second band is O, which points to C. Should the check allow for that?
4. **A no-break or zero-width space isn't a space.** Renaming A17 to `A52` with U+00A0 or U+200B after it, as may be pasted from a web page, succeeds, and leaves two names that look the same. In a plan, `stock R O G B W` with U+00A0 between G and B stocks one color, `G B`, which is then issued. Should those be refused?
5. **A mistyped option becomes the name.** `rename plan.txt birds.txt A17 --dry-run` names the bird `--dry-run`. Another rename undoes it.

### Gaps that the owner has already decided
Each is as README.md or NOTES.md says.
- Two mishaps can give one wrong bird. Issue 40 codes into an empty register. `new-3 W,R/O,R`, swapped and misread as `O,O/W,R`, "fits 1 bird", `new-32`. Two faded bands gave no bird in the 500 or so cases that I tried.
- Saving an older copy of the register, or issuing through each of two hard links, issues `R,R/R,R` twice.
- A hopeless count now holds up `rename` too. With 16 colors and `bands 4 3`, one waited behind `issue … 100000000` until I stopped that after 40 s.

### What's called proved
README.md said that a later run finds the codes in a new register. The claims say that the codes are on its lines, but not that it will be accepted: a name repeated by `issue`, or a control character let in by `rename`, would leave them all true. It also didn't say that exit codes are only tested, that `resolve` reads the register once, or that the check takes a lost band to be gone. The next commit corrects those.

## 2027-01-07, of ac76ddb
**I found no bug.** This is the same code, so I looked where the review above didn't.

### What I tried
- 1,368 issues and renames with an error, a kill or an interrupt put into one system call by `strace`. The register was always the old one or the new one, nothing unsaved was printed, and the next run worked and cleared away the hidden file.
- Appending to the register, moving it, repointing its link and removing the lock file, each while an `issue` was paused. No code was lost or repeated. A save keeps the owner, group, read and write permissions, ACL and attributes, and works with a 255-byte or non-UTF-8 file name.
- 400 studies of up to 9,000 birds against a model of my own, with names of 1 to 300 bytes, 300 KB comments, thousands of birds in one report and bad lines among the sightings, on 1 to 4 cores. The reports and errors agreed byte for byte and in order. New names filled the right gaps, beside ones such as `new-07`, `new-+7` and numbers past 2^64.
- 610 plans of 7 to 58 colors with no scheme, run out in several batches. All 33 million codes were those of a plain picker of my own, and one more was refused.
- 9,000 plans, with every stock size and `bands` line, and four schemes with up to 30 colors. None crashed, and with 6 to 30 colors a batch of 100 was well spread.
- `resolve` on a terminal, on non-blocking pipes and for a caller that waits for each answer. Closed standard streams, output sent to the register itself, a count of 2^56 and 255 colors that are all confused.

### For the owner to decide
These could hurt a user, though an owner could fairly want them. The plan and register are those of README.md's first example, unless I say otherwise. The numbers go on from the list above.

6. **A bird whose blue bands have all faded can be reported as another bird, even "as banded".** Two fades are two mishaps, as the owner decided, but README.md only says that the bird isn't found, and the review above saw no wrong bird. With `bands 3 2`, issue 176 codes into an empty register. `new-32 O,B,B/R,B` fades to `O,W,W/R,W`, which "fits 1 bird", `new-176`, as banded. With `bands 2 2` and 53 codes, `new-30 B,W/R,B` fades to a sighting that fits only `new-47`. With `bands 3 3` run out, 32 of the 240 birds with several blue bands gave one wrong bird. Should README.md say so, and advise `once` for every color that fades?
7. **A save that's reported as failed may have happened.** Make the sync of the folder fail, with `strace -e inject=fsync:error=EIO:when=2 bandcodes rename plan.txt birds.txt A17 X`. It exits with 3 and "the system reported an error", and the bird is now X. With `when=1` the exit code and the message are the same, and the bird is still A17. `issue` likewise keeps codes that it never printed, so trying again uses up a second batch. Should the message say to look at the register?
8. **An `issue` that's waiting its turn keeps the plan that it started with.** Suspend a long `issue`, start a second whose plan has `other Y P` and `pattern Y,?/*`, change that to `pattern P,?/*`, and end the first. The second then issues Y codes with no warning. README.md speaks of the plan as it is when a code is issued, and only warns against editing the register. Should the plan be read after the wait?
9. **Joining two registers with `cat` can hide a bird.** If the first ends with `A17 R,O/G,B # nest 4` and no line ending, the second's `C1 R,R/R,R` becomes part of that comment. `R,R/R,R` then fits 0 birds, and is the next code issued. A ring number typed as `# 12 R,R/R,R` frees its code too. If instead the second file starts with a byte-order mark, that joins its first name unseen, so reports show C1, `rename` says that there's no bird named C1, and A17 can be renamed C1. Should a comment that holds a whole code, or a mark in mid-file, get a warning?
10. **Nothing says when a new confusion spoils codes that are already issued.** README.md names this gap. Issue 40 codes into an empty register, and add `confuse G B`. Twenty full sightings now fit several birds, where none did, and the next `issue` says nothing. `resolve` does list them all. Should there be a way to find those codes before they're put on birds?

# bandcodes

Researchers tell birds apart by the colored bands on their legs. But bands fall off, colors fade, and observers mix up left and right. `bandcodes` is a command that chooses color codes for new birds, so that one such slip can't make a bird pass for another. Given a sighting, even a partial one, it lists the birds that it could be, and the band that's worth a closer look.

Build it with `stet build -o tmp/bandcodes`, and put that file on your PATH. You can run the examples on this page in order, starting in an empty folder.

## Setting up a study
A *code* lists a bird's bands from the top down. `R,O/G,B` is red over orange on the left leg, and green over blue on the right. A bare leg is written `none`.

A study has two text files. The *plan* gives your colors and the ways in which they get mixed up. List a color before you use it on another line.

```sh
cat > plan.txt <<'END'
stock R O G B W  # the colors for new codes
other M          # colors on older birds, or that one may be mistaken for
bands 2 2        # a new code's bands on the left and right legs
confuse R O      # any of these may be read as any other
fade B W         # a band of the first color may turn into any of the rest
END
```

The *register* has each bird's name and code. If you have no birds yet, make an empty file.

```sh
cat > birds.txt <<'END'
A17 R,O/G,B
A52 R,W/G,B
B03 G,B/R,M
END
```

The program allows for one *mishap* to each bird. A mishap is a lost band, a swap of left and right, or a band that's misread or faded in a way that the plan lists.

**Two mishaps can make a sighting fit just one bird, and the wrong one,** even "as banded". Two faded bands are two mishaps, so `G,G/B,B` isn't found from the sighting `G,G/W,W`. Bands of one color tend to fade together, so give a real plan a line such as `once B` for each color that fades (see [Banding schemes](#banding-schemes)).

## Issuing codes
`bandcodes issue PLAN REGISTER COUNT [--prefix TEXT]` adds COUNT birds to the register, and then prints their lines. Each is named with the prefix, which is `new-` by default, and the lowest number that's free.

```console
$ bandcodes issue plan.txt birds.txt 2
new-1 R,R/R,R
new-2 G,R/B,R
```

If there isn't room for them all, it issues none, and says how many it found. Ten colors give about 450 codes with two bands on each leg, and about 26,000 with three.

The register is the only record of which codes are taken. Deleting a code frees it, so keep the lines of dead birds.

Only the new codes are checked. Older ones may be confusable with each other, or become so when you add a confusion to the plan, and no command looks for those. `resolve` still lists every bird that a sighting fits.

## Renaming a bird
`bandcodes rename PLAN REGISTER OLD NEW` gives the bird named OLD the name NEW, and then prints that with its code. Use it to record a ring number as you band each new bird.

```console
$ bandcodes rename plan.txt birds.txt new-2 2731-04417
2731-04417 G,R/B,R
```

Only the name changes, so your spacing, comments and line endings stay as they were. The old name is then free for a later `issue`.

Names match whole, and case matters. A rename is refused if no bird is named OLD, if another is named NEW, or if NEW isn't a valid name (see [What the files may hold](#what-the-files-may-hold)).

NEW is written just as you type it, so a mistyped option in its place, such as `--dry-run`, becomes the bird's name. Another rename undoes that. In a shell, quote a name such as `'#12'`.

## Resolving sightings
`bandcodes resolve PLAN REGISTER [SIGHTING...]` lists the birds that each sighting could be. A sighting is written like a code, but it may have gaps, which don't count as mishaps. Quote `?` and `*` in a shell.

| Sighting | Meaning |
|-|-|
| `R,O/G` | There was red over orange on the left, and only green on the right. |
| `R,?/G,B` | There was a band below the red one, but its color wasn't made out. |
| `R,O/*` | The right leg wasn't seen. |
| `*,R,*/*` | There was red somewhere on the left leg. |

```console
$ bandcodes resolve plan.txt birds.txt 'R,?/G,B'
R,?/G,B fits 3 birds
  A17  R,O/G,B  as banded
  A52  R,W/G,B  as banded
  B03  G,B/R,M  if left and right were swapped
  check left band 2:
    O: A17
    B: B03
    W: A52
```

When several birds fit, the report ends with a *check*. That names the band that leaves the fewest birds in the worst case, and lists them under each color that you might find there. If no finding would rule out a bird, the report says that no single band would tell them apart.

Bands are counted from the top, among those that the bird still wears. **The check takes a band that you overlooked to be gone, and may then point to the wrong bird.** If a closer look shows a band that you missed, resolve the corrected sighting.

A closer look corrects a confused color, but a faded band may show either of its colors. So a bird is under several colors if it may have lost a band, or if the band to check may have faded, even where `?` or `*` hid it. A bird that needs another mishap to fit gains no faded color.

If you give it no sightings, `resolve` reads one from each line of standard input, and you can leave it running. Each line is answered from the plan and the register as they are when it arrives, or later. If either has become bad or missing, it stops as a new run would, after the earlier answers. One that isn't an ordinary file, such as a pipe, is read once.

## Banding schemes
Three optional kinds of line in the plan limit which codes are issued. You can use any mix of them.

| Line | Meaning |
|-|-|
| `metal M` | Every new code has exactly one of this ring among its `bands`. The line lists the color, so don't also put it in `stock` or `other`. |
| `pattern Y,?/*,M` | Every new code fits this as banded, or fits another `pattern` line. It's written like a sighting, but `?` and `*` stand only for stocked colors and the metal. |
| `once B G` | Every new code has at most one B and at most one G, over both legs, counting those that a pattern names. |

To give each year a color, list those as `other` colors, so that they're issued only where the pattern names them.

```sh
cat > years.txt <<'END'
stock R O G B W
other Y P        # yellow for 2027, and pink for 2028
metal M
bands 3 2
confuse R O
fade B W
once B           # two blue bands would fade together
pattern Y,*/?,M  # the year at the top left, and the ring at the bottom right
END
touch chicks.txt
```

Then change the pattern each year, and keep the register.

```console
$ bandcodes issue years.txt chicks.txt 3 --prefix 2027-
2027-1 Y,R,O/W,M
2027-2 Y,G,W/W,M
2027-3 Y,B,O/O,M
$ sed -i.old 's/^pattern Y/pattern P/' years.txt
$ bandcodes issue years.txt chicks.txt 3 --prefix 2028-
2028-1 P,W,W/G,M
2028-2 P,O,O/B,M
2028-3 P,W,R/O,M
```

The ring and the year band have mishaps like any other, so no new code differs from an older one by its year alone. The register may hold codes of any scheme, and `resolve` answers as if the metal were an `other` color. Every command refuses a plan with a pattern that allows no code, such as one with no place for the ring, and gives its line.

## What's proved, and what's tested
The proofs hold for every plan, register and sighting, on the fast code that the command runs.

They start from the plan as it was read, and they don't rule out a crash or a wrong refusal, except where a rule below says when you're refused. They say what's in a saved register, but not that the next run will accept it.

**Proved of `issue`** (`issuing.issue`, `picker.pick` and src/main.stet)
- Every code in the register counts as in use, however large the register is, and so does each word of a comment that's a code. If a bird's code can't be read, nothing is issued.
- No new code can be confused with one of those, or with another new one, after at most one mishap to each bird. So no code is picked twice, or reissued while it's in the register.
- The new lines have as many codes as were asked for. Each keeps to the plan's `bands`, `metal`, `pattern` and `once` lines, and has only stocked colors and the metal, except where its pattern names a color.
- With a `metal`, `pattern` or `once` line, you're refused for lack of room only if every code that the scheme allows could be confused with one in the register or its comments, or with one picked earlier in that run.
- The new register begins with the old one, byte for byte, and ends with the new lines. Its birds' codes are the old ones and then the new ones.
- A written code reads back as the same code, and no two codes are written alike.
- A run changes no file except by one update, which saves that new register. `issue` writes nothing to standard output until that has succeeded.

**Proved of `rename`** (`renaming.rename` and src/main.stet)
- No two birds in the new register have exactly the same name.
- It has the same codes in the same order, and the same names but for NEW in place of OLD. Every byte before and after that name is kept.
- The line to be printed is NEW and that bird's code.
- A name is refused only if no bird is named OLD, another is named NEW, or NEW is empty, is a lone `#`, has a space, a control character or an invisible one, or isn't UTF-8.
- A run changes no file except by one update, which saves that new register, so a refusal saves nothing. `rename` writes nothing to standard output until the update has succeeded.

**Proved of `resolve`** (`Resolver.new`, `Resolver.write_report` and `Resolver.write_check`)
- It searches every bird that was in the register when it last read it, each with its own code.
- It finds every bird that a sighting could be after at most one mishap, and no other. Each is found once, in the register's order. That includes partial sightings, on the command line or on standard input.
- A check puts each of those birds under every color that it could show on the band to check. For a band that may have faded, that's both its original color and the faded one. So after at most one mishap, the check never rules out the true bird, if the closer look is right and a missing band is really gone, and wasn't just overlooked.
- A check puts no bird under a color that it couldn't show there, given the sighting.

These proofs cover which birds and colors are found, but not how they're printed.

**Checked on every run.** The proofs rely on these, and the command stops if one fails.
- A part of the register that couldn't be read never leaves the command running without its birds.
- A color's name is one word, no color is in stock twice, and a prefix has no space or invisible character in it.
- The register's comments are UTF-8 when they're searched for codes.
- The table that speeds up the search for codes has a place for each leg that has lost a band, and no index or sum is out of range.

**Only tested.** Most of these are compared with slow, plain versions on generated studies.
- Each line of the plan is read as it's written, and a comment never changes what it says.
- A pattern is refused just when it allows no code, and a scheme makes no difference to reports.
- Enough codes fit, the colors are spread, and patterns share the room.
- With no scheme, you're refused only when no further code fits, and the fast search picks the same codes as trying them one by one.
- Each new bird gets a name that's free, and `issue` gives the right warnings, only when it has saved codes.
- Good registers and sightings are accepted, and mistakes, such as a repeated name, are refused with the right line. That's tried in the first, middle and last parts of a large register.
- A report has the right names, mishaps and colors. It has a check whenever one could help, of the best band, with its colors and birds in order and none repeated.
- `rename` refuses a bad plan or register as `issue` does, refuses a NEW that has a control character or isn't UTF-8, and says which name is at fault.
- A code in a comment is no bird to `resolve` or `rename`, and reserves no name.
- Just the invisible characters that are listed below are refused, in the files, NEW and a prefix, and never in a comment.
- The next run accepts whatever `issue` or `rename` saves.
- The command hands the right files, count and names to the proved code, prints what that returns, gives the right exit code, and answers each line of standard input once and in order.
- A `resolve` that's left running notices issues, renames, edits and removals, and answers or stops as a new run would. The built program is also tried with pipes, links and edits that keep a file's size and time.
- A crash, a failing disk or two runs at once can't lose a code, issue it twice, undo a rename or give two birds one name. Those are simulated, and the built program is also tried with eight issues or 16 renames at once, and with 100,000 birds.

`stet prove --list-claims` lists the claims. The lemmas are in src/proofs/, and a proof from scratch takes about two minutes. `stet test --scripts` runs the tests. Those of a module are beside it, those of whole commands are in src/main.tests and src/commands/, and the scripts in test/ try the built program.

## Fine points

### Exit codes
| Code | Meaning |
|-|-|
| 0 | The command succeeded. |
| 1 | There was room for too few codes, or a sighting fits no bird. |
| 2 | An argument, a file or a sighting was bad. |
| 3 | `issue` or `rename` couldn't update the register, or couldn't print what it had saved. **The register may have changed, whatever the message says, so look at it before you try again.** |
| 101 or 141 | `resolve` couldn't write its output. A closed pipe gives 141. |

### Warnings
When `issue` has saved codes, it may print two kinds of warning on standard error. They don't change the codes, standard output or the exit code.
- If any new codes have several bands of a color that may fade, it warns once for that color. It says how many of them do, and suggests the `once` line.
- If it had to end the register's last line, it gives that line's number. Some editors leave such a line, but so does a copy that was cut short, whose lost codes could be issued again. So check the register before banding. A cut between lines can't be noticed.

### Sharing a register
Several people can issue codes and rename birds at once, because those runs take turns. An `issue` that's waiting its turn keeps the plan that it started with, even if you change the plan meanwhile.

Other programs don't take turns, so don't edit the register while anyone may be issuing or renaming. Saving an older copy would drop the new codes, which could then be issued again.

Share the register by a symbolic link and not a hard one, because `issue` and `rename` replace the file. A network disk may be slow to show a running `resolve` a change that another machine made.

### What the files may hold
A plan can have up to 255 colors, and a code up to 4 bands on each leg.

In both files, a `#` that stands by itself as a word starts a comment. If a word in one of the register's comments would be accepted as a bird's code, `issue` treats that code as in use, mishaps included. It's still no bird: `resolve` doesn't list it, `rename` doesn't find it, and it reserves no name. Other words are ignored, such as `(R,O/G,B)` or `R,?/G,B`, and so are the plan's comments.

A bird's name has to be UTF-8. It can't be empty or a lone `#`, or have a space or a control character.

*Invisible characters* could make two names look the same, so they're bad input outside comments, and in a new name or a prefix. They are U+00A0, U+00AD, U+1680, U+2000 to U+200B, U+202F, U+205F, U+2060, U+3000 and U+FEFF. A byte-order mark that starts a file is accepted.

### Speed
These times are for a large study on four cores: 14 colors, three bands on each leg, four confusions and 5,000 older birds.

| Job | Time | Memory |
|-|-|-|
| Issue 90,000 codes | 37 ms | 9 MB |
| Issue 500 more | 30 ms | 15 MB |
| Refuse a million more | 27 ms | 11 MB |
| Resolve one sighting | 14 ms | 11 MB |
| Resolve a million, 30% of them partial | 0.16 s, or 0.22 s to write the 300 MB to a file | 21 MB |

To repeat them, run `python3 bench/make_load.py PROGRAM FOLDER` and then `bench/time.sh PROGRAM FOLDER`. Renaming a bird takes about twice as long as issuing 500 more. A `resolve` that's left running reads both files again after each change, which takes as long as resolving one sighting. A tiny study takes 2 or 3 ms. `STET_CORES=1` keeps it to one core, where the million sightings take 0.4 s and 11 MB.

`issue` takes each code that fits, in a fixed order that spreads the colors, so a cleverer choice might have fitted more. There's no limit on COUNT, and other runs wait while a huge one is tried.

With no `metal`, `pattern` or `once` line, a fast search picks the codes if the stock has at most 57 colors, or 39 with three bands on a leg, or 15 with four. It runs out of ten colors with four bands on each leg in under a second. With a larger stock, or when only a few of a plan's codes are in use or wanted, the codes are tried one by one instead, at 1 to 3 million a second. Running out of codes can then take minutes or longer.

With any of those lines, codes are tried one by one, but only the places that the scheme leaves open are varied. Running out takes about 0.4 s for 14 colors and metal at `bands 3 3`, and 10 ms for 20 colors at `bands 4 4` with three places open. A code is tried once for each way that it fits a pattern, so dozens of broad patterns that overlap can take the 0.4 s to about 2 s. Running out of ten colors and metal at `bands 4 4`, with no pattern, takes about 45 s.

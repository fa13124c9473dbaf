# bandcodes

Issues leg-band color codes that stay distinguishable after a band is lost, a color is misread or left and right are swapped. Given a sighting, even a partial one, it lists the birds that it could be and the band that's worth checking.

Build it with `stet build -o tmp/bandcodes`, and put that file on your PATH.

## An example
A *plan* describes the study, and a *register* lists the codes in use. `R,O/G,B` is red over orange on the left leg, and green over blue on the right.

```console
$ cat plan.txt
stock R O G B W  # the colors for new codes
other M          # colors on older birds, or that one may be mistaken for
bands 2 2        # a new code's bands on the left and right legs
confuse R O      # any of these may be read as any other
fade B W         # a band of the first color may turn into any of the rest
$ cat birds.txt
A17 R,O/G,B
A52 R,W/G,B
B03 G,B/R,M
$ bandcodes resolve plan.txt birds.txt 'R,?/G,B'
R,?/G,B fits 3 birds
  A17  R,O/G,B  as banded
  A52  R,W/G,B  as banded
  B03  G,B/R,M  if left and right were swapped
  check left band 2:
    O: A17
    B: B03
    W: A52
$ bandcodes issue plan.txt birds.txt 2
new-1 R,R/R,R
new-2 G,R/B,R
```

`confuse` is the observer's slip, which a closer look corrects. `fade` means that the band itself may have changed, so up close it may show either color. Two bands that fade are two mishaps, even if they're of one color, so `G,G/B,B` isn't found from the sighting `G,G/W,W`.

**Two mishaps can name one wrong bird,** even "as banded": that sighting may fit just one other bird. Bands of one color tend to fade together, so give the plan a `once` line for each color that fades, such as `once B`.

In both files, a `#` that stands by itself as a word starts a comment. List a color before you use it on another line. A code is packed into 64 bits, which allows 255 colors and 4 bands on each leg.

*Invisible characters* could make two names look the same, so they're bad input outside comments, and in a new name or a prefix. They are U+00A0, U+00AD, U+1680, U+2000 to U+200B, U+202F, U+205F, U+2060, U+3000 and U+FEFF. A byte-order mark that starts a file is accepted.

## Issuing codes
`bandcodes issue PLAN REGISTER COUNT [--prefix TEXT]` adds COUNT lines to the register, and then prints them. Start a new study with an empty file. Use `rename` as you band the new birds, and keep dead birds' lines, so that their codes stay reserved. Deleting a code frees it.

If a word in one of the register's comments would be accepted as a bird's code, `issue` treats that code as in use, mishaps included. It's still no bird: `resolve` doesn't list it, `rename` doesn't find it, and it reserves no name. Other words are ignored, such as `(R,O/G,B)` or `R,?/G,B`, and so are the plan's comments.

Several people can issue codes and rename birds at once, but only runs of `issue` and `rename` take turns, and the register is the only record. So don't edit it meanwhile, since saving an older copy would drop the new codes, which could then be issued again. Share it by a symbolic link and not a hard one, because both commands replace the file.

If there isn't room for them all, it issues none, and says how many it found. There's no limit on COUNT, and refusing a huge one can take minutes, while other runs wait. It takes each code that fits, in a fixed order that spreads the colors, so a cleverer choice might have fitted more. Ten colors give about 450 codes with two bands on each leg, and about 26,000 with three.

A new code is safe against the plan and the register as they are when it's issued. Older codes may be confusable with each other, and a confusion that you list later may make others so. `resolve` reports all of those birds.

If any new codes have several bands of a color that may fade, `issue` warns once for each such color. It says how many of them do, and suggests the `once` line.

If `issue` has to end the register's last line, it warns with that line's number. Some editors leave such a line, but so does a copy that was cut short, whose lost codes could be issued again. Check the register before banding. A cut between lines can't be noticed.

Warnings go to standard error, and only when codes were saved. They don't change the codes, standard output or the exit code.

## Renaming a bird
`bandcodes rename PLAN REGISTER OLD NEW` gives the bird named OLD the name NEW, and then prints that with its code.

```console
$ bandcodes rename plan.txt birds.txt new-2 2731-04417
2731-04417 G,R/B,R
```

Only the name changes, so your spacing, comments and line endings stay as they were. Names match whole, and case matters. The old name is then free for a later `issue`.

NEW is written just as you type it. In a shell, quote a name such as `'#12'`. A rename is refused, and changes nothing, if no bird is named OLD, if another is named NEW, or if NEW wouldn't read back as a name. So it can't be empty or a lone `#`, or have a space, a control character or an invisible one.

## Banding schemes
Three optional lines limit which codes are issued, in any mix.

| Line | Every new code |
|-|-|
| `metal M` | has exactly one of this ring among its `bands`. The line lists the color, so don't also put it in `stock` or `other` |
| `pattern Y,?/*,M` | fits this as banded, or fits another `pattern` line. It's written like a sighting, but `?` and `*` stand only for stocked colors and the metal |
| `once B G` | has at most one band of each of these colors, over both legs, counting those that a pattern names |

Make the year colors `other` colors, so that they're issued only where the pattern names them. Then change the pattern each year, and keep the register:

```console
$ cat plan.txt
stock R O G B W
other Y P        # yellow for 2027, and pink for 2028
metal M
bands 3 2
confuse R O
fade B W
once B           # two blue bands would fade together
pattern Y,*/?,M  # the year at the top left, and the ring at the bottom right
$ touch scheme-birds.txt
$ bandcodes issue plan.txt scheme-birds.txt 3 --prefix 2027-
2027-1 Y,R,O/W,M
2027-2 Y,G,W/W,M
2027-3 Y,B,O/O,M
$ sed -i 's/^pattern Y/pattern P/' plan.txt
$ bandcodes issue plan.txt scheme-birds.txt 3 --prefix 2028-
2028-1 P,W,W/G,M
2028-2 P,O,O/B,M
2028-3 P,W,R/O,M
```

The ring and the year band have mishaps like any other, so no new code differs from an older one by its year alone. The register may hold codes of any scheme, and `resolve` answers as if the metal were an `other` color. Every command refuses a plan with a pattern that allows no code, such as one with no place for the ring, and gives its line.

## Resolving sightings
`bandcodes resolve PLAN REGISTER [SIGHTING...]` reads a sighting from each line of standard input if it's given none. Quote `?` and `*` in a shell.

You can leave it running. Each line is answered from the plan and the register as they are when it arrives, or later. If either has become bad or missing, it stops as a new run would, after the earlier answers. One that isn't an ordinary file, such as a pipe, is read once. A network disk may be slow to show a change that another machine made.

| Sighting | Meaning |
|-|-|
| `R,O/G` | Red over orange on the left, and only green on the right |
| `R,O/none` | The right leg was bare |
| `R,?/G,B` | There was a band below the red one, but its color wasn't made out |
| `R,O/*` | The right leg wasn't seen |
| `*,R,*/*` | There was red somewhere on the left leg |

Bands are counted from the top, among those that the bird still wears. The band to check is the one that leaves the fewest birds in the worst case, if a closer look gets its leg and its color right. A bird is under several colors if it may have lost a band, or if that band may have faded, even where `?` or `*` hid it. Fading is then the bird's one mishap, so a bird that only fits by a swap, a loss or another band's misreading gains no color. If no finding would rule out a bird, the report says that no single band would tell them apart.

The exit code is 1 if there are too few codes or a sighting fits no bird, 2 for bad input, and 3 if `issue` or `rename` couldn't update the register, or couldn't print what it had saved. If `resolve` can't write its output, it's 101, or 141 for a closed pipe.

## Speed
These times are for a large study on four cores: 14 colors, three bands on each leg, four confusions and 5,000 older birds.

| Job | Time | Memory |
|-|-|-|
| Issue 90,000 codes | 37 ms | 9 MB |
| Issue 500 more | 30 ms | 15 MB |
| Refuse a million more | 27 ms | 11 MB |
| Resolve one sighting | 14 ms | 11 MB |
| Resolve a million, 30% of them partial | 0.16 s, or 0.22 s to write the 300 MB to a file | 21 MB |

To repeat them, run `python3 bench/make_load.py PROGRAM FOLDER` and then `bench/time.sh PROGRAM FOLDER`. Renaming a bird takes about twice as long as issuing 500 more. A `resolve` that's left running reads both files again after each change, which takes as long as resolving one sighting. A tiny study takes 2 or 3 ms. `STET_CORES=1` keeps it to one core, where the million sightings take 0.4 s and 11 MB. Allowing for faded bands in the checks adds about a tenth to the times for the million.

With no `metal`, `pattern` or `once` line, a *sieve* picks the codes if the stock has at most 57 colors, or 39 with three bands on a leg, or 15 with four. It runs out of ten colors with four bands on each leg in under a second. With a larger stock, or when only a few of a plan's codes are in use or wanted, the codes are tried one by one instead, at 1 to 3 million a second. Running out of codes can then take minutes or longer.

With any of those lines, codes are tried one by one, but only the places that the scheme leaves open are varied. Running out takes about 0.4 s for 14 colors and metal at `bands 3 3`, and 10 ms for 20 colors at `bands 4 4` with three places open. A code is tried once for each way that it fits a pattern, so dozens of broad patterns that overlap can take the 0.4 s to about 2 s. Running out of ten colors and metal at `bands 4 4`, with no pattern, takes about 45 s.

## What's proved, and what's tested
The proofs hold for every plan, register and sighting, on the fast code that the command runs. A *mishap* is one band lost, one band misread or faded as the plan allows, or left and right swapped.

The proofs share three gaps:
- Reading the plan is only tested.
- They don't rule out a crash, or a wrong refusal, except where a rule below says when you're refused.
- They say what's in a saved register, but not that the next run will accept it. That's only tested.

**Proved of `issue`** (`register.issue`, `picker.pick` and src/main.stet)
- Every code in the register counts as in use, however large the register is, and so does each word of a comment that's a code. If a bird's code can't be read, nothing is issued.
- No new code can be confused with one of those, or with another new one, after at most one mishap to each bird. So no code is picked twice, or reissued while it's in the register.
- The new lines have as many codes as were asked for. Each keeps to the plan's `bands`, `metal`, `pattern` and `once` lines, and has only stocked colors and the metal, except where its pattern names a color.
- With a `metal`, `pattern` or `once` line, you're refused for lack of room only if every code that the scheme allows could be confused with one in the register or its comments, or with one picked earlier in that run.
- The new register begins with the old one, byte for byte, and ends with the new lines. Its birds' codes are the old ones and then the new ones.
- A written code reads back as the same code, and no two codes are written alike.
- A run changes no file except by one update, which saves that new register. `issue` writes nothing to standard output until that has succeeded.

**Proved of `rename`** (`register.rename` and src/main.stet)
- No two birds in the new register have exactly the same name.
- It has the same codes in the same order, and the same names but for NEW in place of OLD. Every byte before and after that name is kept.
- The line to be printed is NEW and that bird's code.
- A name is refused only if no bird is named OLD, another is named NEW, or NEW is empty, is a lone `#`, has a space, a control character or an invisible one, or isn't UTF-8. Which characters count as invisible is only tested.
- A run changes no file except by one update, which saves that new register, so a refusal saves nothing. `rename` writes nothing to standard output until the update has succeeded.

**Proved of `resolve`** (`Resolver.new`, `Resolver.write_report` and `Resolver.write_check`)
- It searches every bird that was in the register when it last read it, each with its own code. Noticing a change, and reading the files again, is only tested.
- It finds every bird that a sighting could be after at most one mishap, and no other. Each is found once, in the register's order. That includes partial sightings, on the command line or on standard input.
- A check puts each of those birds under every color that it could show on the band to check. For a band that may have faded, that's both its original color and the faded one. So after at most one mishap, the check never rules out the true bird, if the closer look is right and a missing band is really gone, and wasn't just overlooked.
- A check puts no bird under a color that it couldn't show there, given the sighting.

These proofs cover which birds and colors are found. Printing them, under the right names, is only tested.

**Checked on every run**, which the proofs rely on. The command stops if one fails:
- A part of the register that couldn't be read never leaves the command running without its birds.
- A color's name is one word, no color is in stock twice, and a prefix has no space in it.
- The register's comments are UTF-8 when they're searched for codes.
- The sieve's table has a place for each leg that has lost a band, and no index or sum is out of range.

**Only tested**, mostly against plain versions on generated studies:
- That the plan's lines give the stock, the layout, the confusions and the fades that they say, and that a comment never changes those.
- That the `metal`, `pattern` and `once` lines are read as they're written, that a pattern is refused just when it allows no code, and that they make no difference to reports.
- How many codes fit, that the colors are spread, and that patterns share the room.
- That good registers and sightings are accepted, and that other mistakes, such as a repeated name, are refused with the right line. That's tried in the first, middle and last parts of a large register.
- That with no scheme you're refused only when no further code fits, that the sieve picks the same codes as trying them one by one, and that each new bird gets a name that's free.
- That `issue` gives the right warnings, and only when it has saved codes.
- The words of a report, including its names, mishaps and colors, that a check is given whenever one could help, that its band is the best one, and that it has its colors and birds in order, with none repeated.
- That `rename` refuses a bad plan or register as `issue` does, that it refuses a NEW that has a control character or isn't UTF-8, and that its message has the name at fault.
- That a code in a comment is no bird to `resolve` or `rename`, and reserves no name.
- That just the listed invisible characters are refused, in the files, NEW and a prefix, and never in a comment.
- That the next run accepts whatever `issue` or `rename` saves.
- That the command hands the right files, count and names to the proved code, prints what that returns, gives the right exit code, and answers each line of standard input once and in order.
- That a `resolve` that's left running answers or stops as a new run would, after issues, renames, edits and removals. The built program is also tried with pipes, links and edits that keep a file's size and time.
- That a crash, a failing disk or two runs at once can't lose a code, issue it twice, undo a rename or give two birds one name. Those are simulated, and the built program is also tried with eight issues or 16 renames at once, and with 100,000 birds.

`stet prove --list-claims` lists the claims. The lemmas are in src/proofs/, and a proof from scratch takes about two minutes.

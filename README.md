# bandcodes

Issues leg-band color codes that stay distinguishable after a band is lost, a color is misread or left and right are swapped. Given a sighting, even a partial one, it lists the birds that it could be and the band that's worth checking.

Build it with `stet build -o tmp/bandcodes`, and put that file on your PATH.

## An example
A *plan* describes the study, and a *register* lists the codes in use. `R,O/G,B` is red over orange on the left leg, and green over blue on the right.

```console
$ cat plan.txt
stock R O G B W  # the colors for new codes
other M          # colors on older birds, or that one may be mistaken for
bands 2 2        # a new code's bands on the left and right legs
confuse R O      # any of these may be read as any other
fade B W         # the first may be read as the rest, but not the other way
$ cat birds.txt
A17 R,O/G,B
A52 R,W/G,B
B03 G,B/R,M
$ bandcodes resolve plan.txt birds.txt 'R,?/G,B'
R,?/G,B fits 3 birds
  A17  R,O/G,B  as banded
  A52  R,W/G,B  as banded
  B03  G,B/R,M  if left and right were swapped
  check left band 2:
    O: A17
    B: B03
    W: A52
$ bandcodes issue plan.txt birds.txt 2
new-1 R,R/R,R
new-2 G,R/B,R
```

In both files, a `#` that stands by itself as a word starts a comment. List a color before you use it in `confuse` or `fade`. A code is packed into 64 bits, which allows 255 colors and 4 bands on each leg.

## Issuing codes
`bandcodes issue PLAN REGISTER COUNT [--prefix TEXT]` adds COUNT lines to the register, and then prints them. Start a new study with an empty file. Rename the new birds as you band them, and keep dead birds' lines, so that their codes stay reserved.

If there isn't room for them all, it issues none, and says how many it found. It takes each code that fits, in a fixed order that spreads the colors, so a cleverer choice might have fitted more. Ten colors give about 450 codes with two bands on each leg, and about 26,000 with three.

A new code is safe against the plan and the register as they are when it's issued. Older codes may be confusable with each other, and a confusion that you list later may make others so. `resolve` reports all of those birds.

## Resolving sightings
`bandcodes resolve PLAN REGISTER [SIGHTING...]` reads a sighting from each line of standard input if it's given none. Quote `?` and `*` in a shell.

| Sighting | Meaning |
|-|-|
| `R,O/G` | Red over orange on the left, and only green on the right |
| `R,O/none` | The right leg was bare |
| `R,?/G,B` | There was a band below the red one, but its color wasn't made out |
| `R,O/*` | The right leg wasn't seen |
| `*,R,*/*` | There was red somewhere on the left leg |

Bands are counted from the top, among those that the bird still wears. The band to check is the one that leaves the fewest birds in the worst case, if a closer look gets its leg and its true color right. A bird is under several colors if it may have lost a band.

The exit code is 1 if there are too few codes or a sighting fits no bird, 2 for bad input, and 3 if `issue` couldn't update the register or print the codes.

## Speed
With 100,000 birds (14 colors, three bands on each leg), issuing all their codes takes 0.2 s, and `resolve` starts in 0.1 s and under 70 MB. A full sighting then takes 2 µs, one with a band or two unread 15 to 30 µs, and one with the left leg hidden under 1 ms. Running out of codes is the slow case, since every combination is tried: 1 s for that plan, and a minute for ten colors with four bands on each leg.

## What's proved, and what's tested
These are proved for every plan and register, once they've been read:
- No code that's picked can be confused with a code in the register, or with another new one, after at most one mishap to each bird. In particular, no code is picked twice or reissued.
- The shifts and masks for a lost band, a misread color and swapped legs move just the bands that they should.
- The new contents of the register begin with the old contents, byte for byte.
- The lookup finds every bird that, after at most one mishap, fits the masks that were made from the sighting.

These are only tested, mostly against a plain model on generated studies:
- Reading and writing plans, registers and codes, making a sighting's masks, and printing the birds that were found.
- That no bird is listed that doesn't fit, and the choice of the band to check.
- That new codes use the stock and the layout, and that `issue` refuses only when no further code fits.
- That a crash, a failing disk or two runs at once can't lose a code or issue it twice. Those are simulated, and the built program is also tried with eight runs at once, and with 100,000 birds.

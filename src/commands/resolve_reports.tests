// The whole reports that `resolve` prints, with their mishaps and the band to check.
import server/scenarios { CommandResult, run_command }
import /src/main { sample_birds, sample_plan, with_files }

const blue_fades = "stock R O G B W\nbands 2 2\nfade B W\n"
const blue_and_white = "A R,B/G,O\nC R,W/G,O\n"

// The sightings are tried as operands, and as lines of standard input.
fn expect_reports(rules: Str, birds: Str, sightings: [Text], reports: Str, exit_code: u8 = 0) {
  with_files(rules, birds, () => {
    expected = CommandResult { exit_code, stdout: reports + "\n" }
    expect run_command("resolve plan birds '{sightings.join("' '")}'") == expected
    expect run_command("resolve plan birds", input: sightings.join("\n") + "\n") == expected
  })
}

test "a band that has faded may still look so up close" with scenarios {
  expect_reports(blue_fades, blue_and_white, ["R,W/G,O"], """
    R,W/G,O fits 2 birds
      A  R,B/G,O  if left band 2 (B) was read as W
      C  R,W/G,O  as banded
      check left band 2:
        B: A
        W: A C
    """)
}

test "a closer look corrects a confusion" with scenarios {
  expect_reports("stock R O G B W\nbands 2 2\nconfuse B W\n", blue_and_white, ["R,W/G,O"], """
    R,W/G,O fits 2 birds
      A  R,B/G,O  if left band 2 (B) was read as W
      C  R,W/G,O  as banded
      check left band 2:
        B: A
        W: C
    """)
}

test "a band that wasn't made out may have faded" with scenarios {
  expect_reports(blue_fades, "A R,B/G,O\nD R,G/G,O\n", ["R,?/G,O", "R,B/G,O"], """
    R,?/G,O fits 2 birds
      A  R,B/G,O  as banded
      D  R,G/G,O  as banded
      check left band 2:
        G: D
        B: A
        W: A
    R,B/G,O fits 1 bird
      A  R,B/G,O  as banded
    """)
}

test "a band that can't have faded may be the better one to check" with scenarios {
  expect_reports(blue_fades, "A R,B/G,O\nC R,W/G,R\n", ["R,W/G,?"], """
    R,W/G,? fits 2 birds
      A  R,B/G,O  if left band 2 (B) was read as W
      C  R,W/G,R  as banded
      check right band 2:
        R: C
        O: A
    """)
}

test "a bird that needs another mishap to fit can't have faded too" with scenarios {
  birds = "C R,W/G,O\nD R,G/G,O\nF O,B/G,O\nH R,B,O/G,O\n"
  expect_reports("stock R O G B W\nbands 2 2\nconfuse R O\nfade B W\n", birds, ["R,?/G,O"], """
    R,?/G,O fits 4 birds
      C  R,W/G,O  as banded
      D  R,G/G,O  as banded
      F  O,B/G,O  if left band 1 (O) was read as R
      H  R,B,O/G,O  if left band 2 (B) was lost, or if left band 3 (O) was lost
      check left band 2:
        O: H
        G: D
        B: F H
        W: C
    """)
}

test "fading counts beside a confusion of the same colors, and doesn't chain" with scenarios {
  rules = "stock R O G B W\nother Y K\nbands 2 2\nconfuse B W\nfade B W Y\nfade Y K\n"
  expect_reports(rules, "A B,G/R,O\nD O,G/R,O\n", ["*/R,O"], """
    */R,O fits 2 birds
      A  B,G/R,O  as banded
      D  O,G/R,O  as banded
      check left band 1:
        O: D
        G: A D
        B: A
        W: A
        Y: A
    """)
}

test "colors that fade to each other may leave nothing to check" with scenarios {
  expect_reports(blue_fades + "fade W B\n", blue_and_white, ["R,?/G,O", "R,W/G,O"], """
    R,?/G,O fits 2 birds
      A  R,B/G,O  as banded
      C  R,W/G,O  as banded
      no single band would tell them apart
    R,W/G,O fits 2 birds
      A  R,B/G,O  if left band 2 (B) was read as W
      C  R,W/G,O  as banded
      check left band 2:
        B: A
        W: A C
    """)
}

test "a scheme makes no difference to reports" with scenarios {
  rules = each(
    "stock R G\nmetal M\nother W\nbands 2 2\nconfuse M W\nonce R\npattern */?,M\n",
    "stock R G\nother M W\nbands 2 2\nconfuse M W\n",
  )
  birds = "A R,R/G,W\nC R,R/G,M\nD R,R/G,G\nE M,M/R\n"
  expect_reports(rules, birds, ["R,R/G,M", "R,R/G,?", "M/R"], """
    R,R/G,M fits 2 birds
      A  R,R/G,W  if right band 2 (W) was read as M
      C  R,R/G,M  as banded
      check right band 2:
        M: C
        W: A
    R,R/G,? fits 3 birds
      A  R,R/G,W  as banded
      C  R,R/G,M  as banded
      D  R,R/G,G  as banded
      check right band 2:
        G: D
        M: C
        W: A
    M/R fits 1 bird
      E  M,M/R  if left band 2 (M) was lost
    """)
}

test "two bands that fade are two mishaps" with scenarios {
  expect_reports(blue_fades, "A G,G/B,B\n", ["G,G/W,W"], "G,G/W,W fits 0 birds", exit_code: 1)
}

test "old birds are reported even if they share a code or have a bare leg" with scenarios {
  birds = "A1 G/O\nA2 G/O\nA3 G/O,M,M\nA4 W,M/none\n"
  expect_reports(sample_plan, birds, ["G/O", "G/O,*", "none/W,M"], """
    G/O fits 2 birds
      A1  G/O  as banded
      A2  G/O  as banded
      no single band would tell them apart
    G/O,* fits 3 birds
      A1  G/O  as banded
      A2  G/O  as banded
      A3  G/O,M,M  as banded
      check right band 2:
        none: A1 A2
        M: A3
    none/W,M fits 1 bird
      A4  W,M/none  if left and right were swapped
    """)
}

test "a glimpse of one band finds the birds that could show it at any height" with scenarios {
  expect_reports(sample_plan, sample_birds.replace("A17", "#12"), ["*,O,*/*"], """
    *,O,*/* fits 2 birds
      #12  R,O/G,B  as banded
      A52  R,W/G,B  if left band 1 (R) was read as O
      check left band 2:
        none: #12
        O: #12
        W: A52
    """)
}

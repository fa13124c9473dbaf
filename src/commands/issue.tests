// The codes that `issue` prints and saves, and when it refuses.
import server/scenarios {
  CommandResult, check_all_or_nothing, check_concurrent, read_file, run_command, set_disk_fault,
  start_command, write_file,
}
import /src/main { refusal, sample_birds, with_files }

const only_red = "stock R\nother O G B\nbands 2 2\nconfuse R O\n"

test "issue prints the lines that it adds, and a second run carries on" with scenarios {
  with_files(() => {
    first = "new-1 R,R/R,R\nnew-2 G,R/B,R\n"
    second = "2027-1 W,R/O,R\n"
    expect run_command("issue plan birds 2") == CommandResult { stdout: first }
    expect run_command("issue plan birds 1 --prefix 2027-") == CommandResult { stdout: second }
    expect read_file("birds") == sample_birds + first + second
  })
}

test "a new bird gets the lowest free number, and one with a leading zero doesn't take it"
    with scenarios {
  birds = "2027-1 G,G/G,G\n2027-02 G,G/G\n2027-3 G/G\n"
  with_files("stock R\nother G\nbands 1 1\n", birds, () => {
    expect run_command("issue plan birds 1 --prefix 2027-")
      == CommandResult { stdout: "2027-2 R/R\n" }
  })
}

test "a refused issue leaves the register as it was" with scenarios {
  with_files(() => {
    expect run_command("issue plan birds 500")
      == refusal(1, "found room for only 50 of 500, so no codes were issued")
    expect run_command("issue birds birds 1") == refusal(
      2,
      "birds: line 1: expected stock, other, metal, bands, pattern, once, confuse or fade, but got 'A17'",
    )
    expect run_command("issue nothing birds 1") == refusal(2, "nothing: no such file or folder")
    expect run_command("issue plan birds {each("0", "-1", "x", "1 --prefix 'a b'")}").exit_code == 2
    expect read_file("birds") == sample_birds
  })
}

test "a register is never made by accident, and an empty one will do" with scenarios {
  with_files(() => {
    expect run_command("issue plan brids 1")
      == refusal(2, "brids: no such file. To start a register, make an empty one")
    expect read_file("brids") is none

    write_file("fresh", "")
    expect run_command("issue plan fresh 1") == CommandResult { stdout: "new-1 R,R/R,R\n" }
  })
}

test "colors in a comment that lacks its space are never issued" with scenarios {
  (line, word) = each(("stock R O G #B W ran out", "#B"), ("stock R O G# B W ran out", "G#"))
  with_files("bands 2 2\n{line}\n", "", () => {
    expect run_command("issue plan birds 3") == refusal(
      2,
      "plan: line 2: can't stock '{word}'. To start a comment, put a space on each side of the #",
    )
    expect read_file("birds") == ""
  })
}

test "a new code has one metal ring, wherever there's room for it" with scenarios {
  with_files("stock R\nmetal M\nbands 2 1\n", "A M,R/R\n", () => {
    expect run_command("issue plan birds 1") == CommandResult { stdout: "new-1 R,R/M\n" }
  })
}

test "a year color is issued only where a pattern names it" with scenarios {
  with_files("stock G\nother Y\nmetal M\nbands 2 2\npattern Y,?/*,M\n", "", () => {
    expect run_command("issue plan birds 1") == CommandResult { stdout: "new-1 Y,G/G,M\n" }
    expect run_command("issue plan birds 1")
      == refusal(1, "found room for only 0 of 1, so no codes were issued")
    expect read_file("birds") == "new-1 Y,G/G,M\n"
  })
}

test "the pattern can change from one year to the next, as in the README" with scenarios {
  rules = "stock R O G B W\nother Y P\nmetal M\nbands 3 2\nconfuse R O\nfade B W\nonce B\n"
  with_files(rules + "pattern Y,*/?,M\n", "", () => {
    expect run_command("issue plan birds 3 --prefix 2027-")
      == CommandResult { stdout: "2027-1 Y,R,O/W,M\n2027-2 Y,G,W/W,M\n2027-3 Y,B,O/O,M\n" }
    write_file("plan", rules + "pattern P,*/?,M\n")
    expect run_command("issue plan birds 3 --prefix 2028-")
      == CommandResult { stdout: "2028-1 P,W,W/G,M\n2028-2 P,O,O/B,M\n2028-3 P,W,R/O,M\n" }
  })
}

test "only the places that a pattern leaves open are searched" with scenarios {
  stock = "stock a b c d e f g h i j k l m n o p q r s t\n"
  with_files(stock + "metal M\nbands 4 4\npattern a,b,c,d/e,?,f,M\n", "", () => {
    expect run_command("issue plan birds 2")
      == refusal(1, "found room for only 1 of 2, so no codes were issued")
  })
}

test "once counts the bands that a pattern names, on both legs" with scenarios {
  rules = "stock B G\nmetal M\npattern B,?/M\npattern ?,B/G\nonce B G\nbands 2 1\n"
  with_files(rules, "A B,G/none\n", () => {
    expect run_command("issue plan birds 1") == CommandResult { stdout: "new-1 M,B/G\n" }
  })
}

test "a code in a comment isn't issued, and nor is one that could be mistaken for it"
    with scenarios {
  birds = each(
    "A17 R,O/G,B # nest 4C1 R,R/R,R\n",
    "# 12 R,R/R,R\n",
    "# 12 R,O/R,O seen twice\r\nA17 R,O/G,B\r\n",
    "\u{feff}#\tR,R/R,R",
  )
  with_files(only_red, birds, () => {
    expect run_command("issue plan birds 1")
      == refusal(1, "found room for only 0 of 1, so no codes were issued")
  })
}

test "a comment's other words reserve nothing, and nor does the plan's" with scenarios {
  birds = "\u{feff}# new-1 G,G/B,B\n# R,?/R,R R,R/R,Z (R,R/R,R) seen\u{a0}and/or heard\n"
  with_files(only_red + "# R,R/R,R\n", birds, () => {
    expect run_command("issue plan birds 1") == CommandResult { stdout: "new-1 R,R/R,R\n" }
  })
}

test "two people who issue at once get different codes" with scenarios {
  with_files(() => check_concurrent("issue plan birds 2", "issue plan birds 3 --prefix b"))
}

test "whatever fails, the register has all of the new codes or none" with scenarios {
  with_files(() => check_all_or_nothing("issue plan birds 2"))
}

test "codes that couldn't be saved aren't printed" with scenarios {
  with_files(() => {
    set_disk_fault(:full)
    expect run_command("issue plan birds 2") == refusal(3, "birds: the disk is full")
    expect read_file("birds") == sample_birds
  })
}

test "codes that couldn't be printed stay in the register" with scenarios {
  with_files(() => {
    process = start_command("issue plan birds 1")
    process.close_output()
    expect process.wait_for_exit(1m) == 3
    expect process.stderr().starts_with(
      "bandcodes: the new codes are at the end of the register, but couldn't be printed: "
    )
    expect read_file("birds") == sample_birds + "new-1 R,R/R,R\n"
  })
}

// How `resolve` takes its sightings, and what it does with bad ones.
import server/scenarios { CommandResult, check_concurrent, run_command }
import /src/main { refusal, sample_birds, sample_plan, with_files }

const three_birds = """
  R,?/G,B fits 3 birds
    A17  R,O/G,B  as banded
    A52  R,W/G,B  as banded
    B03  G,B/R,M  if left and right were swapped
    check left band 2:
      O: A17
      B: B03
      W: A52

  """

pub const one_bird = "G,B/M fits 1 bird\n  B03  G,B/R,M  if right band 1 (R) was lost\n"

test "resolve takes sightings as operands, or else as lines" with scenarios {
  with_files(() => {
    expected = CommandResult { stdout: three_birds + one_bird }
    expect run_command("resolve plan birds 'R,?/G,B' G,B/M") == expected
    expect run_command("resolve plan birds", input: "# dawn\r\nR,?/G,B\r\n\r\nG,B/M # pond")
      == expected
  })
}

test "a sighting that fits no bird, or can't be read, doesn't stop the rest" with scenarios {
  with_files(() => {
    unmatched = CommandResult { exit_code: 1, stdout: "W/W fits 0 birds\n" + one_bird }
    expect run_command("resolve plan birds W/W G,B/M") == unmatched
    expect run_command("resolve plan birds", input: "W/W\nG,B/M\n") == unmatched
    expect run_command("resolve plan birds", input: "\nX/R\nW/W\nR, O/G\nG,B/M\n")
      == CommandResult {
        exit_code: 2,
        stdout: "W/W fits 0 birds\n" + one_bird,
        stderr: "bandcodes: line 2: 'X' isn't one of the plan's colors\n"
          + "bandcodes: line 4: expected one sighting, with no spaces in it\n",
      }

    expect run_command("resolve plan birds ''").exit_code == 2
  })
}

test "a refused line's number counts the comments and blank lines above it" with scenarios {
  with_files(() => {
    expect run_command("resolve plan birds", input: "# dawn\r\nW/W\r\n\r\nX/R\r\nG,B/M # pond")
      == CommandResult {
        exit_code: 2,
        stdout: "W/W fits 0 birds\n" + one_bird,
        stderr: "bandcodes: line 4: 'X' isn't one of the plan's colors\n",
      }
  })
}

test "a sighting with an invisible character is refused as any unknown color is" with scenarios {
  with_files(() => {
    expect run_command("resolve plan birds", input: "G,B/M\u{a0}\n")
      == refusal(2, "line 1: 'M\u{a0}' isn't one of the plan's colors")
  })
}

test "lines that several cores answer come out in order, with the right numbers" with scenarios {
  with_files(() => {
    group = "R,?/G,B\nG,B/M\n".repeat(100) + "X/R\n"
    refusals =
      [201, 402, 603].map(line => "bandcodes: line {line}: 'X' isn't one of the plan's colors\n")
    expect run_command("resolve plan birds", input: group.repeat(3)) == CommandResult {
      exit_code: 2,
      stdout: (three_birds + one_bird).repeat(300),
      stderr: refusals.join(""),
    }
  })
}

test "nothing is resolved against a register that's only partly understood" with scenarios {
  with_files(sample_plan, sample_birds + "C1 R,P/G,B\n", () => {
    expect run_command("resolve plan birds G,B/M")
      == refusal(2, "birds: line 4: 'P' isn't one of the plan's colors")
  })
}

test "resolving operands sees the register from before an issue or after it" with scenarios {
  with_files(() => check_concurrent("issue plan birds 2", "resolve plan birds '*/*'"))
}

test "resolving standard input sees the register from before an issue or after it" with scenarios {
  with_files(
    () => check_concurrent("issue plan birds 2", "resolve plan birds", second_input: "*/*\n")
  )
}

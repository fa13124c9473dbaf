// The names that `rename` prints and saves, and when it refuses.
import server/scenarios {
  CommandResult, check_all_or_nothing, check_concurrent, read_file, run_command, set_disk_fault,
  start_command,
}
import /src/main { refusal, sample_birds, sample_plan, with_files }

const after_rename = """
  R,?/G,B fits 3 birds
    new-10  R,W/G,B  as banded
    2731-04417  R,O/G,B  as banded
    B03  G,B/R,M  if left and right were swapped
    check left band 2:
      O: 2731-04417
      B: B03
      W: new-10
  """

test "a renamed bird keeps its place, and its old name is free again" with scenarios {
  above = "# new-1 is in the blue bag\nnew-10 R,W/G,B\n"
  below = "\tR,O/G,B  # nest 4\nB03 G,B/R,M\n"
  with_files(sample_plan, "{above}new-1{below}", () => {
    expect run_command("rename plan birds new-1 2731-04417")
      == CommandResult { stdout: "2731-04417 R,O/G,B\n" }
    expect run_command("rename plan birds new-10 B03")
      == refusal(2, "there's already a bird named 'B03'")
    expect run_command("rename plan birds b03 new-10") == refusal(2, "there's no bird named 'b03'")
    expect run_command("rename plan birds B03 B03") == CommandResult { stdout: "B03 G,B/R,M\n" }
    expect read_file("birds") == "{above}2731-04417{below}"

    expect run_command("resolve plan birds 'R,?/G,B'")
      == CommandResult { stdout: after_rename + "\n" }
    expect run_command("issue plan birds 1") == CommandResult { stdout: "new-1 R,R/R,R\n" }
  })
}

test "a ring number is written as it's typed, and can be changed back" with scenarios {
  name = each("TX/4471", "#12", "-7", "-A7", "007", "Å7")
  birds = "\u{feff}new-1 R,O/none\r\nnew-2 G,B/R,M"
  with_files(sample_plan, birds, () => {
    expect run_command("rename plan birds new-1 '{name}'")
      == CommandResult { stdout: "{name} R,O/none\n" }
    expect read_file("birds") == "\u{feff}{name} R,O/none\r\nnew-2 G,B/R,M"
    expect run_command("rename plan birds '{name}' new-1")
      == CommandResult { stdout: "new-1 R,O/none\n" }
    expect read_file("birds") == birds
  })
}

test "a name that would spoil the register is refused" with scenarios {
  (name, reason) = each(
    ("", "it's empty"),
    ("#", "that starts a comment"),
    ("TX 4471", "it has a space or a control character, or isn't UTF-8"),
    ("B03 ", "it has a space or a control character, or isn't UTF-8"),
  )
  with_files(() => {
    expect run_command("rename plan birds A17 '{name}'")
      == refusal(2, "can't name a bird '{name}', since {reason}")
    expect read_file("birds") == sample_birds
  })
}

test "rename refuses a bad plan or register as issue does" with scenarios {
  (birds, problem) = each(
    ("new-1 R,O/G,B\n\nA52 R,Z/G,B\n", "line 3: 'Z' isn't one of the plan's colors"),
    ("new-1 R,O/G,B\nnew-1 R,W/G,B\n", "line 2: there's already a bird named 'new-1'"),
  )
  names = each("new-1 A17", "new-1 new-1", "nobody '#'")
  with_files(sample_plan, birds, () => {
    expect run_command("rename plan birds {names}") == refusal(2, "birds: {problem}")
    for files in ["birds birds", "nothing birds", "plan brids"] {
      expect run_command("rename {files} {names}") == run_command("issue {files} 1")
    }

    expect read_file("birds") == birds
    expect read_file("brids") is none
  })
}

test "a rename takes turns with any other run" with scenarios {
  other = each(
    "rename plan birds A52 new-1",
    "rename plan birds A17 C1",
    "rename plan birds A52 A17",
    "issue plan birds 2",
    "resolve plan birds '*/*'",
  )
  with_files(() => check_concurrent("rename plan birds A17 new-1", other))
}

test "whatever fails, the register is as it was or has the new name" with scenarios {
  with_files(() => check_all_or_nothing("rename plan birds A52 2731-04417"))
}

test "a name that couldn't be saved isn't printed" with scenarios {
  with_files(() => {
    set_disk_fault(:full)
    expect run_command("rename plan birds A17 C1") == refusal(3, "birds: the disk is full")
    expect read_file("birds") == sample_birds
  })
}

test "a name that couldn't be printed stays in the register" with scenarios {
  with_files(() => {
    process = start_command("rename plan birds A17 C1")
    process.close_output()
    expect process.wait_for_exit(1m) == 3
    expect process.stderr()
      .starts_with("bandcodes: the new name is in the register, but couldn't be printed: ")
    expect read_file("birds") == sample_birds.replace("A17", "C1")
  })
}

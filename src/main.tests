// These tests run the real main on a simulated machine, and each tries several commands. The tests
// of a single command are in commands/, and share the helpers here.
import server/scenarios { CommandResult, read_file, run_command, write_file }
import ./register

pub const sample_plan = "stock R O G B W\nother M\nbands 2 2\nconfuse R O\nfade B W\n"
pub const sample_birds = "A17 R,O/G,B\nA52 R,W/G,B\nB03 G,B/R,M\n"

// The machine starts with these in the files `plan` and `birds`.
pub fn with_files(rules: Str = sample_plan, birds: Str = sample_birds, scene: fn()) {
  scenarios.run(main, autostart: false, files: [("plan", rules), ("birds", birds)], scene)
}

pub fn refusal(exit_code: u8, message: Str) -> CommandResult {
  CommandResult { exit_code, stderr: "bandcodes: {message}\n" }
}

// This many fill more than one of the parts that a register is read in.
const filler_lines = register.part_size / 200

// These birds are too far from the plan's layout to be in any new code's way.
fn filler(label: Str) -> Text {
  List.filled_by(filler_lines, i => "{label}-{"x".repeat(200)}{i} M,M,M,M/M,M,M,M\n").join("")
}

// The line is in the first part, a middle one or the last, after `sample_birds` and this many
// fillers.
fn large_register(line: Str, fillers_before: Int) -> Text {
  var blocks: List<Text> = [sample_birds, filler("a"), filler("b")]
  blocks.insert(1 + fillers_before, "{line}\n")
  blocks.join("")
}

test "an older bird may wear a color that has a # in its name" with scenarios {
  with_files(sample_plan + "other #5\n", "A1 #5/R\n", () => {
    expect run_command("resolve plan birds '#5/R'")
      == CommandResult { stdout: "#5/R fits 1 bird\n  A1  #5/R  as banded\n" }
    expect run_command("issue plan birds 1") == CommandResult { stdout: "new-1 R,R/R,R\n" }
  })
}

test "a pattern that allows no code stops every command" with scenarios {
  (rules, line) = each(
    ("stock R G\nbands 2 2\npattern R,?/*\npattern R,G/G,R\nmetal M\n", 4),
    ("stock R G\npattern R,?,?/*\nbands 2 2\n", 2),
  )
  birds = each("", "A R,G/G,R\n")
  with_files(rules, birds, () => {
    expected =
      refusal(2, "plan: line {line}: this pattern allows no code, given the rest of the plan")
    expect run_command("issue plan birds 1") == expected
    expect run_command("rename plan birds A C") == expected
    expect run_command("resolve plan birds R,G/G,R") == expected
    expect read_file("birds") == birds
  })
}

test "a code in a comment is no bird" with scenarios {
  with_files(sample_plan, "A17 R,O/G,B # C1 R,R/R,R\n", () => {
    expect run_command("resolve plan birds R,R/R,R")
      == CommandResult { exit_code: 1, stdout: "R,R/R,R fits 0 birds\n" }
    expect run_command("rename plan birds C1 C2") == refusal(2, "there's no bird named 'C1'")
    expect run_command("rename plan birds A17 C1") == CommandResult { stdout: "C1 R,O/G,B\n" }
  })
}

test "a new name or a prefix can't have a character that can't be seen" with scenarios {
  (char, number) = each(("\u{a0}", "U+00A0"), ("\u{200b}", "U+200B"), ("\u{feff}", "U+FEFF"))
  with_files(() => {
    expect run_command("rename plan birds A17 'A52{char}'")
      == refusal(2, "there's an invisible character, {number}, in the name 'A52{char}'")
    expect run_command("issue plan birds 1 --prefix 'A{char}'").exit_code == 2
    expect read_file("birds") == sample_birds
  })
}

test "an invisible character in a plan or a register stops every command" with scenarios {
  (name, text, problem) = each(
    (
      "birds",
      "A17 R,O/G,B\n\u{feff}C1 R,R/R,R\n",
      "line 2: there's an invisible character, U+FEFF",
    ),
    ("plan", "stock R O G\u{a0}B W\nbands 2 2\n", "line 1: there's an invisible character, U+00A0"),
  )
  command = each("issue plan birds 1", "rename plan birds A17 C2", "resolve plan birds R,R/R,R")
  with_files(sample_plan, "", () => {
    write_file(name, text)
    expect run_command(command) == refusal(2, "{name}: {problem}")
  })
}

// Changes one byte of a valid file, or cuts the file short there.
test "a damaged file or sighting never crashes the tool" (position: u8, new_byte: u8?)
    with scenarios {
  (name, text) = each(("plan", sample_plan), ("birds", sample_birds), ("seen", "*,R,?/none\n"))
  var damaged = copy text.bytes
  at = Int(position) % damaged.size
  if new_byte is some(byte) { damaged[at] = byte } else { damaged.truncate(at) }
  with_files(() => {
    write_file(name, damaged)
    input = if name == "seen" { damaged[..] } else { "*/*".bytes }
    expect run_command("resolve plan birds", input: input).exit_code <= 2
    expect run_command("issue plan birds 1").exit_code <= 2
    expect run_command("rename plan birds A52 C1").exit_code is 0 | 2
  })
}

test "a mistake in any part of a large register stops every command" with scenarios {
  (line, problem) = each(
    ("C1 R,P/G,B", "'P' isn't one of the plan's colors"),
    ("A17 W,W/W,W", "there's already a bird named 'A17'"),
  )
  fillers_before = each(0..=2)
  file = large_register(line, fillers_before)
  expect register.split(file).size > 2
  with_files(sample_plan, file, () => {
    expected = refusal(2, "birds: line {4 + fillers_before * filler_lines}: {problem}")
    expect run_command("issue plan birds 1") == expected
    expect run_command("rename plan birds A52 C2") == expected
    expect run_command("resolve plan birds G,B/M") == expected
    expect read_file("birds") == file
  })
}

test "a bird in any part of a large register is found, and keeps its name and code" with scenarios {
  file = large_register("new-1 R,R/R,R", each(0..=2))
  with_files(sample_plan, file, () => {
    expect run_command("resolve plan birds R,R/R,R")
      == CommandResult { stdout: "R,R/R,R fits 1 bird\n  new-1  R,R/R,R  as banded\n" }
    expect run_command("issue plan birds 1") == CommandResult { stdout: "new-2 G,R/B,R\n" }
  })
}

test "a code in a comment in any part of a large register is in use" with scenarios {
  file = large_register("# new-1 R,R/R,R", each(0..=2))
  with_files(sample_plan, file, () => {
    expect run_command("issue plan birds 1") == CommandResult { stdout: "new-1 G,R/B,R\n" }
  })
}

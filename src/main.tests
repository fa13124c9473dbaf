// These tests run the real main on a simulated machine.
import server/scenarios {
  CommandResult, HostProcess, check_all_or_nothing, check_concurrent, read_file, remove_file,
  run_command, set_disk_fault, start_command, wait, write_file,
}

pub const sample_plan = "stock R O G B W\nother M\nbands 2 2\nconfuse R O\nfade B W\n"
pub const sample_birds = "A17 R,O/G,B\nA52 R,W/G,B\nB03 G,B/R,M\n"

// The machine starts with these in the files `plan` and `birds`.
pub fn with_files(rules: Str = sample_plan, birds: Str = sample_birds, scene: fn()) {
  scenarios.run(main, autostart: false, files: [("plan", rules), ("birds", birds)], scene)
}

pub fn refusal(exit_code: u8, message: Str) -> CommandResult {
  CommandResult { exit_code, stderr: "bandcodes: {message}\n" }
}

test "an older bird may wear a color that has a # in its name" with scenarios {
  with_files(sample_plan + "other #5\n", "A1 #5/R\n", () => {
    expect run_command("resolve plan birds '#5/R'")
      == CommandResult { stdout: "#5/R fits 1 bird\n  A1  #5/R  as banded\n" }
    expect run_command("issue plan birds 1") == CommandResult { stdout: "new-1 R,R/R,R\n" }
  })
}

test "a pattern that allows no code stops every command" with scenarios {
  (rules, line) = each(
    ("stock R G\nbands 2 2\npattern R,?/*\npattern R,G/G,R\nmetal M\n", 4),
    ("stock R G\npattern R,?,?/*\nbands 2 2\n", 2),
  )
  birds = each("", "A R,G/G,R\n")
  with_files(rules, birds, () => {
    expected =
      refusal(2, "plan: line {line}: this pattern allows no code, given the rest of the plan")
    expect run_command("issue plan birds 1") == expected
    expect run_command("rename plan birds A C") == expected
    expect run_command("resolve plan birds R,G/G,R") == expected
    expect read_file("birds") == birds
  })
}

test "a code in a comment is no bird" with scenarios {
  with_files(sample_plan, "A17 R,O/G,B # C1 R,R/R,R\n", () => {
    expect run_command("resolve plan birds R,R/R,R")
      == CommandResult { exit_code: 1, stdout: "R,R/R,R fits 0 birds\n" }
    expect run_command("rename plan birds C1 C2") == refusal(2, "there's no bird named 'C1'")
    expect run_command("rename plan birds A17 C1") == CommandResult { stdout: "C1 R,O/G,B\n" }
  })
}

test "a renamed bird keeps its place, and its old name is free again" with scenarios {
  above = "# new-1 is in the blue bag\nnew-10 R,W/G,B\n"
  below = "\tR,O/G,B  # nest 4\nB03 G,B/R,M\n"
  with_files(sample_plan, "{above}new-1{below}", () => {
    expect run_command("rename plan birds new-1 2731-04417")
      == CommandResult { stdout: "2731-04417 R,O/G,B\n" }
    expect run_command("rename plan birds new-10 B03")
      == refusal(2, "there's already a bird named 'B03'")
    expect run_command("rename plan birds b03 new-10") == refusal(2, "there's no bird named 'b03'")
    expect run_command("rename plan birds B03 B03") == CommandResult { stdout: "B03 G,B/R,M\n" }
    expect read_file("birds") == "{above}2731-04417{below}"

    expect run_command("resolve plan birds 'R,?/G,B'")
      == CommandResult { stdout: after_rename + "\n" }
    expect run_command("issue plan birds 1") == CommandResult { stdout: "new-1 R,R/R,R\n" }
  })
}

const after_rename = """
  R,?/G,B fits 3 birds
    new-10  R,W/G,B  as banded
    2731-04417  R,O/G,B  as banded
    B03  G,B/R,M  if left and right were swapped
    check left band 2:
      O: 2731-04417
      B: B03
      W: new-10
  """

test "a ring number is written as it's typed, and can be changed back" with scenarios {
  name = each("TX/4471", "#12", "-7", "-A7", "007", "Å7")
  birds = "\u{feff}new-1 R,O/none\r\nnew-2 G,B/R,M"
  with_files(sample_plan, birds, () => {
    expect run_command("rename plan birds new-1 '{name}'")
      == CommandResult { stdout: "{name} R,O/none\n" }
    expect read_file("birds") == "\u{feff}{name} R,O/none\r\nnew-2 G,B/R,M"
    expect run_command("rename plan birds '{name}' new-1")
      == CommandResult { stdout: "new-1 R,O/none\n" }
    expect read_file("birds") == birds
  })
}

test "a name that would spoil the register is refused" with scenarios {
  (name, reason) = each(
    ("", "it's empty"),
    ("#", "that starts a comment"),
    ("TX 4471", "it has a space or a control character, or isn't UTF-8"),
    ("B03 ", "it has a space or a control character, or isn't UTF-8"),
  )
  with_files(() => {
    expect run_command("rename plan birds A17 '{name}'")
      == refusal(2, "can't name a bird '{name}', since {reason}")
    expect read_file("birds") == sample_birds
  })
}

test "a new name or a prefix can't have a character that can't be seen" with scenarios {
  (char, number) = each(("\u{a0}", "U+00A0"), ("\u{200b}", "U+200B"), ("\u{feff}", "U+FEFF"))
  with_files(() => {
    expect run_command("rename plan birds A17 'A52{char}'")
      == refusal(2, "there's an invisible character, {number}, in the name 'A52{char}'")
    expect run_command("issue plan birds 1 --prefix 'A{char}'").exit_code == 2
    expect read_file("birds") == sample_birds
  })
}

test "nor can a plan or a register, which stops every command" with scenarios {
  (name, text, problem) = each(
    (
      "birds",
      "A17 R,O/G,B\n\u{feff}C1 R,R/R,R\n",
      "line 2: there's an invisible character, U+FEFF",
    ),
    ("plan", "stock R O G\u{a0}B W\nbands 2 2\n", "line 1: there's an invisible character, U+00A0"),
  )
  command = each("issue plan birds 1", "rename plan birds A17 C2", "resolve plan birds R,R/R,R")
  with_files(sample_plan, "", () => {
    write_file(name, text)
    expect run_command(command) == refusal(2, "{name}: {problem}")
  })
}

test "rename refuses a bad plan or register as issue does" with scenarios {
  (birds, problem) = each(
    ("new-1 R,O/G,B\n\nA52 R,Z/G,B\n", "line 3: 'Z' isn't one of the plan's colors"),
    ("new-1 R,O/G,B\nnew-1 R,W/G,B\n", "line 2: there's already a bird named 'new-1'"),
  )
  names = each("new-1 A17", "new-1 new-1", "nobody '#'")
  with_files(sample_plan, birds, () => {
    expect run_command("rename plan birds {names}") == refusal(2, "birds: {problem}")
    for files in ["birds birds", "nothing birds", "plan brids"] {
      expect run_command("rename {files} {names}") == run_command("issue {files} 1")
    }

    expect read_file("birds") == birds
    expect read_file("brids") is none
  })
}

test "a rename takes turns with any other run" with scenarios {
  other = each(
    "rename plan birds A52 new-1",
    "rename plan birds A17 C1",
    "rename plan birds A52 A17",
    "issue plan birds 2",
    "resolve plan birds '*/*'",
  )
  with_files(() => check_concurrent("rename plan birds A17 new-1", other))
}

test "whatever fails, the register is as it was or has the new name" with scenarios {
  with_files(() => check_all_or_nothing("rename plan birds A52 2731-04417"))
}

test "a name that couldn't be saved isn't printed" with scenarios {
  with_files(() => {
    set_disk_fault(:full)
    expect run_command("rename plan birds A17 C1") == refusal(3, "birds: the disk is full")
    expect read_file("birds") == sample_birds
  })
}

test "a name that couldn't be printed stays in the register" with scenarios {
  with_files(() => {
    process = start_command("rename plan birds A17 C1")
    process.close_output()
    expect process.wait_for_exit(1m) == 3
    expect read_file("birds") == sample_birds.replace("A17", "C1")
  })
}

const three_birds = """
  R,?/G,B fits 3 birds
    A17  R,O/G,B  as banded
    A52  R,W/G,B  as banded
    B03  G,B/R,M  if left and right were swapped
    check left band 2:
      O: A17
      B: B03
      W: A52

  """

const one_bird = "G,B/M fits 1 bird\n  B03  G,B/R,M  if right band 1 (R) was lost\n"

test "resolve takes sightings as operands, or else as lines" with scenarios {
  with_files(() => {
    expected = CommandResult { stdout: three_birds + one_bird }
    expect run_command("resolve plan birds 'R,?/G,B' G,B/M") == expected
    expect run_command("resolve plan birds", input: "# dawn\r\nR,?/G,B\r\n\r\nG,B/M # pond")
      == expected
  })
}

const blue_fades = "stock R O G B W\nbands 2 2\nfade B W\n"
const blue_and_white = "A R,B/G,O\nC R,W/G,O\n"

// The sightings are tried as operands, and as lines of standard input.
fn expect_reports(rules: Str, birds: Str, sightings: [Text], reports: Str, exit_code: u8 = 0) {
  with_files(rules, birds, () => {
    expected = CommandResult { exit_code, stdout: reports + "\n" }
    expect run_command("resolve plan birds '{sightings.join("' '")}'") == expected
    expect run_command("resolve plan birds", input: sightings.join("\n") + "\n") == expected
  })
}

test "a band that has faded may still look so up close" with scenarios {
  expect_reports(blue_fades, blue_and_white, ["R,W/G,O"], """
    R,W/G,O fits 2 birds
      A  R,B/G,O  if left band 2 (B) was read as W
      C  R,W/G,O  as banded
      check left band 2:
        B: A
        W: A C
    """)
}

test "a closer look corrects a confusion" with scenarios {
  expect_reports("stock R O G B W\nbands 2 2\nconfuse B W\n", blue_and_white, ["R,W/G,O"], """
    R,W/G,O fits 2 birds
      A  R,B/G,O  if left band 2 (B) was read as W
      C  R,W/G,O  as banded
      check left band 2:
        B: A
        W: C
    """)
}

test "a band that wasn't made out may have faded" with scenarios {
  expect_reports(blue_fades, "A R,B/G,O\nD R,G/G,O\n", ["R,?/G,O", "R,B/G,O"], """
    R,?/G,O fits 2 birds
      A  R,B/G,O  as banded
      D  R,G/G,O  as banded
      check left band 2:
        G: D
        B: A
        W: A
    R,B/G,O fits 1 bird
      A  R,B/G,O  as banded
    """)
}

test "a band that can't have faded may be the better one to check" with scenarios {
  expect_reports(blue_fades, "A R,B/G,O\nC R,W/G,R\n", ["R,W/G,?"], """
    R,W/G,? fits 2 birds
      A  R,B/G,O  if left band 2 (B) was read as W
      C  R,W/G,R  as banded
      check right band 2:
        R: C
        O: A
    """)
}

test "a bird that needs another mishap to fit can't have faded too" with scenarios {
  birds = "C R,W/G,O\nD R,G/G,O\nF O,B/G,O\nH R,B,O/G,O\n"
  expect_reports("stock R O G B W\nbands 2 2\nconfuse R O\nfade B W\n", birds, ["R,?/G,O"], """
    R,?/G,O fits 4 birds
      C  R,W/G,O  as banded
      D  R,G/G,O  as banded
      F  O,B/G,O  if left band 1 (O) was read as R
      H  R,B,O/G,O  if left band 2 (B) was lost, or if left band 3 (O) was lost
      check left band 2:
        O: H
        G: D
        B: F H
        W: C
    """)
}

test "fading counts beside a confusion of the same colors, and doesn't chain" with scenarios {
  rules = "stock R O G B W\nother Y K\nbands 2 2\nconfuse B W\nfade B W Y\nfade Y K\n"
  expect_reports(rules, "A B,G/R,O\nD O,G/R,O\n", ["*/R,O"], """
    */R,O fits 2 birds
      A  B,G/R,O  as banded
      D  O,G/R,O  as banded
      check left band 1:
        O: D
        G: A D
        B: A
        W: A
        Y: A
    """)
}

test "colors that fade to each other may leave nothing to check" with scenarios {
  expect_reports(blue_fades + "fade W B\n", blue_and_white, ["R,?/G,O", "R,W/G,O"], """
    R,?/G,O fits 2 birds
      A  R,B/G,O  as banded
      C  R,W/G,O  as banded
      no single band would tell them apart
    R,W/G,O fits 2 birds
      A  R,B/G,O  if left band 2 (B) was read as W
      C  R,W/G,O  as banded
      check left band 2:
        B: A
        W: A C
    """)
}

test "a scheme makes no difference to reports" with scenarios {
  rules = each(
    "stock R G\nmetal M\nother W\nbands 2 2\nconfuse M W\nonce R\npattern */?,M\n",
    "stock R G\nother M W\nbands 2 2\nconfuse M W\n",
  )
  birds = "A R,R/G,W\nC R,R/G,M\nD R,R/G,G\nE M,M/R\n"
  expect_reports(rules, birds, ["R,R/G,M", "R,R/G,?", "M/R"], """
    R,R/G,M fits 2 birds
      A  R,R/G,W  if right band 2 (W) was read as M
      C  R,R/G,M  as banded
      check right band 2:
        M: C
        W: A
    R,R/G,? fits 3 birds
      A  R,R/G,W  as banded
      C  R,R/G,M  as banded
      D  R,R/G,G  as banded
      check right band 2:
        G: D
        M: C
        W: A
    M/R fits 1 bird
      E  M,M/R  if left band 2 (M) was lost
    """)
}

test "two bands that fade are two mishaps" with scenarios {
  expect_reports(blue_fades, "A G,G/B,B\n", ["G,G/W,W"], "G,G/W,W fits 0 birds", exit_code: 1)
}

test "a sighting that fits no bird, or can't be read, doesn't stop the rest" with scenarios {
  with_files(() => {
    unmatched = CommandResult { exit_code: 1, stdout: "W/W fits 0 birds\n" + one_bird }
    expect run_command("resolve plan birds W/W G,B/M") == unmatched
    expect run_command("resolve plan birds", input: "W/W\nG,B/M\n") == unmatched
    expect run_command("resolve plan birds", input: "\nX/R\nW/W\nR, O/G\nG,B/M\n")
      == CommandResult {
        exit_code: 2,
        stdout: "W/W fits 0 birds\n" + one_bird,
        stderr: "bandcodes: line 2: 'X' isn't one of the plan's colors\n"
          + "bandcodes: line 4: expected one sighting, with no spaces in it\n",
      }

    expect run_command("resolve plan birds ''").exit_code == 2
  })
}

test "lines that several cores answer come out in order, with the right numbers" with scenarios {
  with_files(() => {
    group = "R,?/G,B\nG,B/M\n".repeat(100) + "X/R\n"
    refusals =
      [201, 402, 603].map(line => "bandcodes: line {line}: 'X' isn't one of the plan's colors\n")
    expect run_command("resolve plan birds", input: group.repeat(3)) == CommandResult {
      exit_code: 2,
      stdout: (three_birds + one_bird).repeat(300),
      stderr: refusals.join(""),
    }
  })
}

test "nothing is resolved against a register that's only partly understood" with scenarios {
  with_files(sample_plan, sample_birds + "C1 R,P/G,B\n", () => {
    expect run_command("resolve plan birds G,B/M")
      == refusal(2, "birds: line 4: 'P' isn't one of the plan's colors")
  })
}

test "a reader sees the register from before an issue or after it" with scenarios {
  with_files(() => check_concurrent("issue plan birds 2", "resolve plan birds '*/*'"))
}

test "so does one whose sightings are on standard input" with scenarios {
  with_files(
    () => check_concurrent("issue plan birds 2", "resolve plan birds", second_input: "*/*\n")
  )
}

// Types a line for a `resolve` that's left running, and returns what it prints in reply.
fn ask(process: HostProcess, line: Str) -> Text {
  printed = process.stdout().size
  process.type_text("{line}\n")
  wait(1s)
  process.stdout()[printed..]
}

test "a resolve that's left running finds new birds, and uses new names" with scenarios {
  with_files(() => {
    process = start_command("resolve plan birds")
    expect ask(process, "?,R/*,B,*").starts_with("?,R/*,B,* fits 1 bird\n  A17 ")

    expect run_command("issue plan birds 2").exit_code == 0
    expect ask(process, "?,R/*,B,*").contains("  new-2  G,R/B,R  as banded\n")

    expect run_command("rename plan birds new-2 TX1").exit_code == 0
    expect ask(process, "G,R/B,R") == "G,R/B,R fits 1 bird\n  TX1  G,R/B,R  as banded\n"
  })
}

test "line numbers, the exit code and a half-typed line outlast a change" with scenarios {
  with_files(() => {
    process = start_command("resolve plan birds")
    process.type_text("X/R\n\nZ/R\nG,B")
    wait(1s)
    write_file("birds", "C1 G,B/M\n")
    expect ask(process, "/M\nY/R") == "G,B/M fits 1 bird\n  C1  G,B/M  as banded\n"

    // The last line only arrives when the input ends.
    process.type_text("G,B/M")
    wait(1s)
    write_file("birds", "C2 G,B/M\n")
    process.close_input()
    expect process.wait_for_exit(1m) == 2
    expect process.stdout().ends_with("  C2  G,B/M  as banded\n")
    expect process.stderr().lines().last()
      == "bandcodes: line 5: 'Y' isn't one of the plan's colors"
  })
}

// What may happen between two sightings. Some of the edits keep the file's size.
type Event =
  | issue
  | rename
  | swap_codes
  | change_confusion
  | add_color
  | pause
  | spoil(StudyFile)
  | remove(StudyFile)

type StudyFile = plan | birds
type Events = List<Event> where it.size <= 3
type Rounds = List<Events> where it.size <= 4

fn Event.happen(self) {
  match self {
    :issue => _ = run_command("issue plan birds 1")
    :rename => if run_command("rename plan birds A17 A18").exit_code != 0 {
      _ = run_command("rename plan birds A18 A17")
    }
    :swap_codes => swap_in_file("birds", "R,O/G,B", "R,W/G,B")
    :change_confusion => swap_in_file("plan", "confuse R O", "confuse R W")
    :add_color => {
      swap_in_file("plan", "other M\n", "other K M\n")
      swap_in_file("birds", "G,B/R,M", "G,B/R,K")
    }
    :pause => wait(3s)
    :spoil(file) => swap_in_file(file.name, "R", "?")
    :remove(file) => remove_file(file.name)
  }
}

fn swap_in_file(name: Str, one: Str, other: Str) {
  if read_file(name) is some(text) {
    write_file(name, text.replace(one, "\0").replace(other, one).replace("\0", other))
  }
}

test "whatever happens to the files, each line is answered as a new run would answer it" (
  rounds: Rounds,
) with scenarios {
  with_files(() => {
    process = start_command("resolve plan birds")
    expect ask(process, "G,B/M") == one_bird
    for events in rounds {
      for event in events { event.happen() }
      new_run = run_command("resolve plan birds", input: "R,R/*\n*/*\n")
      expect ask(process, "R,R/*\n*/*") == new_run.stdout
      expect process.stderr() == new_run.stderr
      if new_run.exit_code == 2 {
        expect process.wait_for_exit(1m) == 2
        return
      }
    }

    process.close_input()
    expect process.wait_for_exit(1m) == 0
  })
}

test "a sighting with an invisible character is refused as any unknown color is" with scenarios {
  with_files(() => {
    expect run_command("resolve plan birds", input: "G,B/M\u{a0}\n")
      == refusal(2, "line 1: 'M\u{a0}' isn't one of the plan's colors")
  })
}

// Changes one byte of a valid file, or cuts the file short there.
test "a damaged file or sighting never crashes the tool" (position: u8, new_byte: u8?)
    with scenarios {
  (name, text) = each(("plan", sample_plan), ("birds", sample_birds), ("seen", "*,R,?/none\n"))
  var damaged = copy text.bytes
  at = Int(position) % damaged.size
  if new_byte is some(byte) { damaged[at] = byte } else { damaged.truncate(at) }
  with_files(() => {
    write_file(name, damaged)
    input = if name == "seen" { damaged[..] } else { "*/*".bytes }
    expect run_command("resolve plan birds", input: input).exit_code <= 2
    expect run_command("issue plan birds 1").exit_code <= 2
    expect run_command("rename plan birds A52 C1").exit_code is 0 | 2
  })
}

// These birds are too far from the plan's layout to be in any new code's way.
fn filler(label: Str) -> Text {
  List.filled_by(filler_lines, i => "{label}-{"x".repeat(200)}{i} M,M,M,M/M,M,M,M\n").join("")
}

// This many fill more than one of the parts that a register is read in.
const filler_lines = register.part_size / 200

// The line is in the first part, a middle one or the last, after `sample_birds` and this many
// fillers.
fn large_register(line: Str, fillers_before: Int) -> Text {
  var blocks: List<Text> = [sample_birds, filler("a"), filler("b")]
  blocks.insert(1 + fillers_before, "{line}\n")
  blocks.join("")
}

test "a mistake in any part of a large register stops every command" with scenarios {
  (line, problem) = each(
    ("C1 R,P/G,B", "'P' isn't one of the plan's colors"),
    ("A17 W,W/W,W", "there's already a bird named 'A17'"),
  )
  fillers_before = each(0..=2)
  file = large_register(line, fillers_before)
  expect register.split(file).size > 2
  with_files(sample_plan, file, () => {
    expected = refusal(2, "birds: line {4 + fillers_before * filler_lines}: {problem}")
    expect run_command("issue plan birds 1") == expected
    expect run_command("rename plan birds A52 C2") == expected
    expect run_command("resolve plan birds G,B/M") == expected
    expect read_file("birds") == file
  })
}

test "a bird in any part of a large register is found, and keeps its name and code" with scenarios {
  file = large_register("new-1 R,R/R,R", each(0..=2))
  with_files(sample_plan, file, () => {
    expect run_command("resolve plan birds R,R/R,R")
      == CommandResult { stdout: "R,R/R,R fits 1 bird\n  new-1  R,R/R,R  as banded\n" }
    expect run_command("issue plan birds 1") == CommandResult { stdout: "new-2 G,R/B,R\n" }
  })
}

test "a code in a comment in any part of a large register is in use" with scenarios {
  file = large_register("# new-1 R,R/R,R", each(0..=2))
  with_files(sample_plan, file, () => {
    expect run_command("issue plan birds 1") == CommandResult { stdout: "new-1 G,R/B,R\n" }
  })
}

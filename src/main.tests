// These tests run the real main on a simulated machine.
import server/scenarios {
  CommandResult, check_all_or_nothing, check_concurrent, read_file, run_command, start_command,
  write_file,
}

const plan_text = "stock R O G B W\nother M\nbands 2 2\nconfuse R O\nfade B W\n"
const old_birds = "A17 R,O/G,B\nA52 R,W/G,B\nB03 G,B/R,M\n"

fn with_tool(scene: fn()) {
  scenarios.run(main, autostart: false, files: [("plan", plan_text), ("birds", old_birds)], scene)
}

fn refusal(exit_code: u8, message: Str) -> CommandResult {
  CommandResult { exit_code, stderr: "bandcodes: {message}\n" }
}

test "issue prints the lines that it adds, and a second run carries on" with scenarios {
  with_tool(() => {
    first = "new-1 R,R/R,R\nnew-2 G,R/B,R\n"
    second = "2027-1 W,R/O,R\n"
    expect run_command("issue plan birds 2") == CommandResult { stdout: first }
    expect run_command("issue plan birds 1 --prefix 2027-") == CommandResult { stdout: second }
    expect read_file("birds") == old_birds + first + second
  })
}

test "a refused issue leaves the register as it was" with scenarios {
  with_tool(() => {
    expect run_command("issue plan birds 500")
      == refusal(1, "found room for only 50 of 500, so no codes were issued")
    expect run_command("issue birds birds 1")
      == refusal(2, "birds: line 1: expected stock, other, bands, confuse or fade, but got 'A17'")
    expect run_command("issue nothing birds 1") == refusal(2, "nothing: no such file or folder")
    expect run_command("issue plan birds {each("0", "-1", "x", "1 --prefix 'a b'")}").exit_code == 2
    expect read_file("birds") == old_birds
  })
}

test "a register is never made by accident, and an empty one will do" with scenarios {
  with_tool(() => {
    expect run_command("issue plan brids 1")
      == refusal(2, "brids: no such file. To start a register, make an empty one")
    expect read_file("brids") is none

    write_file("fresh", "")
    expect run_command("issue plan fresh 1") == CommandResult { stdout: "new-1 R,R/R,R\n" }
  })
}

test "two people who issue at once get different codes" with scenarios {
  with_tool(() => check_concurrent("issue plan birds 2", "issue plan birds 3 --prefix b"))
}

test "whatever fails, the register has all of the new codes or none" with scenarios {
  with_tool(() => check_all_or_nothing("issue plan birds 2"))
}

test "codes that couldn't be printed stay in the register" with scenarios {
  with_tool(() => {
    process = start_command("issue plan birds 1")
    process.close_output()
    expect process.wait_for_exit(1m) == 3
    expect read_file("birds") == old_birds + "new-1 R,R/R,R\n"
  })
}

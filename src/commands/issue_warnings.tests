// What `issue` says on standard error when it has saved codes.
import server/scenarios {
  CommandResult, read_file, run_command, set_disk_fault, start_command, write_file,
}
import /src/main { refusal, sample_plan, with_files }
import /src/model { Hue, Study }

fn fade_warning(color: Str, count: Int) -> Text {
  "bandcodes: warning: there are several {color} bands in {count} of the new codes. If they fade "
    + "together, the bird may be taken for another. To avoid such codes, add to the plan: "
    + "once {color}\n"
}

fn cut_warning(line_number: Int) -> Text {
  "bandcodes: warning: the register's line {line_number} had no ending, so the file may have been "
    + "cut short. Check it before banding\n"
}

test "issue warns of codes whose bands could fade together" with scenarios {
  with_files("stock B\nother W\nbands 1 1\nfade B W\n", "", () => {
    expect run_command("issue plan birds 1")
      == CommandResult { stdout: "new-1 B/B\n", stderr: fade_warning("B", 1) }
  })
}

test "a code that could fade into another bird's isn't issued without a warning" with scenarios {
  rules = sample_plan.replace("bands 2 2", "bands 3 2")
  with_files(rules, "", () => {
    issued = run_command("issue plan birds 176")
    expect issued.stdout.contains("new-32 O,B,B/R,B\n")
    expect run_command("resolve plan birds O,W,W/R,W").stdout.contains("new-176")
    expect issued.stderr
      == fade_warning("B", issued.stdout.lines().count(line => line.count("B") > 1))
  })
}

test "each color that could fade together is warned of once, in the plan's order" (
  study: Study,
  count: u8,
) with scenarios {
  with_files(study.plan_text(), study.register_text(), () => {
    issued = run_command("issue plan birds {1 + count % 8}")
    if issued.exit_code != 0 {
      expect issued.exit_code == 1 and not issued.stderr.contains("warning")
      return
    }

    codes = issued.stdout.lines().filter_map(line => line.cut(' ').1)
    var expected = ""
    for hue in Hue.all {
      at_risk = codes.count(written => written.count(hue.name) > 1)
      if study.can_fade(hue) and at_risk > 0 { expected += fade_warning(hue.name, at_risk) }
    }

    expect issued.stderr == expected
  })
}

test "with the once lines that issue suggests, no new bird is lost to fading" with scenarios {
  rules = "stock G B W Y\nother K\nbands 2 2\nfade Y K\nfade B W K\nfade G G\nconfuse G W\n"
  with_files(rules, "", () => {
    advice = run_command("issue plan birds 20").stderr.lines().map(line => "{line.last_bytes(6)}")
    expect advice == ["once B", "once Y"]

    write_file("plan", rules + advice.join("\n"))
    write_file("birds", "")
    issued = run_command("issue plan birds 12")
    expect issued.exit_code == 0 and issued.stderr == ""
    for line in issued.stdout.lines() {
      (name, some(written)) = line.cut(' ') else panic("a line has a name and a code")
      for (color, faded) in [("B", "W"), ("B", "K"), ("Y", "K")] {
        report = run_command("resolve plan birds {written.replace(color, faded)}").stdout
        expect report.contains(" fits 1 bird\n  {name} ")
      }
    }
  })
}

test "there's a warning just when the codes were saved, even if they couldn't be printed"
    with scenarios {
  with_files("stock B\nother W\nbands 1 1\nfade B W\n", "", () => {
    expect run_command("issue plan birds 2")
      == refusal(1, "found room for only 1 of 2, so no codes were issued")
    set_disk_fault(:full)
    expect run_command("issue plan birds 1") == refusal(3, "birds: the disk is full")
    set_disk_fault(:ok)

    process = start_command("issue plan birds 1")
    process.close_output()
    expect process.wait_for_exit(1m) == 3
    expect process.stderr().starts_with(fade_warning("B", 1))
  })
}

test "issue warns when it has to end the register's last line" with scenarios {
  birds = "A1 G,G,G/O,O,O\nA2 O,O,G/R"
  with_files("stock R\nother O G\nbands 3 3\n", birds, () => {
    expect run_command("issue plan birds 2")
      == refusal(1, "found room for only 1 of 2, so no codes were issued")
    expect run_command("issue plan birds 1")
      == CommandResult { stdout: "new-1 R,R,R/R,R,R\n", stderr: cut_warning(2) }
    expect read_file("birds") == "{birds}\nnew-1 R,R,R/R,R,R\n"
  })
}

test "wherever a register is cut, it's refused or warned of, unless that's between lines"
    with scenarios {
  mark = each("", "\u{feff}")
  written = ["A1 O,O,G/R,G\r\n", "\n", " # R/G\n", "A2 G/O,R \n"]
  with_files("stock R G\nother O\nbands 3 3\n", "", () => {
    for at, line in written {
      for size in 0..line.size {
        write_file("birds", mark + written[..at].join("") + line[..size])
        issued = run_command("issue plan birds 1")
        if issued.exit_code == 0 {
          expect issued.stderr == if size == 0 { "" } else { cut_warning(at + 1) }
        } else {
          expect issued.exit_code == 2 and size > 0
          expect issued.stderr.starts_with("bandcodes: birds: line {at + 1}: ")
          expect issued.stderr.lines().size == 1
        }
      }
    }
  })
}

test "a lone byte-order mark is given a line ending, with no warning" with scenarios {
  with_files(sample_plan, "\u{feff}", () => {
    expect run_command("issue plan birds 1") == CommandResult { stdout: "new-1 R,R/R,R\n" }
    expect read_file("birds") == "\u{feff}\nnew-1 R,R/R,R\n"
  })
}

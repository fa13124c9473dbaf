// A `resolve` that's left running while the plan and the register change.
import server/scenarios {
  HostProcess, read_file, remove_file, run_command, start_command, wait, write_file,
}
import /src/main { with_files }
import ./resolve { one_bird }

// Types a line for a `resolve` that's left running, and returns what it prints in reply.
fn ask(process: HostProcess, line: Str) -> Text {
  printed = process.stdout().size
  process.type_text("{line}\n")
  wait(1s)
  process.stdout()[printed..]
}

// What may happen between two sightings. Some of the edits keep the file's size.
type Event =
  | issue
  | rename
  | swap_codes
  | change_confusion
  | add_color
  | pause
  | spoil(StudyFile)
  | remove(StudyFile)

type StudyFile = plan | birds
type Events = List<Event> where it.size <= 3
type Rounds = List<Events> where it.size <= 4

fn Event.happen(self) {
  match self {
    :issue => _ = run_command("issue plan birds 1")
    :rename => if run_command("rename plan birds A17 A18").exit_code != 0 {
      _ = run_command("rename plan birds A18 A17")
    }
    :swap_codes => swap_in_file("birds", "R,O/G,B", "R,W/G,B")
    :change_confusion => swap_in_file("plan", "confuse R O", "confuse R W")
    :add_color => {
      swap_in_file("plan", "other M\n", "other K M\n")
      swap_in_file("birds", "G,B/R,M", "G,B/R,K")
    }
    :pause => wait(3s)
    :spoil(file) => swap_in_file(file.name, "R", "?")
    :remove(file) => remove_file(file.name)
  }
}

fn swap_in_file(name: Str, one: Str, other: Str) {
  if read_file(name) is some(text) {
    write_file(name, text.replace(one, "\0").replace(other, one).replace("\0", other))
  }
}

test "a resolve that's left running finds new birds, and uses new names" with scenarios {
  with_files(() => {
    process = start_command("resolve plan birds")
    expect ask(process, "?,R/*,B,*").starts_with("?,R/*,B,* fits 1 bird\n  A17 ")

    expect run_command("issue plan birds 2").exit_code == 0
    expect ask(process, "?,R/*,B,*").contains("  new-2  G,R/B,R  as banded\n")

    expect run_command("rename plan birds new-2 TX1").exit_code == 0
    expect ask(process, "G,R/B,R") == "G,R/B,R fits 1 bird\n  TX1  G,R/B,R  as banded\n"
  })
}

test "line numbers, the exit code and a half-typed line outlast a change to the register"
    with scenarios {
  with_files(() => {
    process = start_command("resolve plan birds")
    process.type_text("X/R\n\nZ/R\nG,B")
    wait(1s)
    write_file("birds", "C1 G,B/M\n")
    expect ask(process, "/M\nY/R") == "G,B/M fits 1 bird\n  C1  G,B/M  as banded\n"

    // The last line only arrives when the input ends.
    process.type_text("G,B/M")
    wait(1s)
    write_file("birds", "C2 G,B/M\n")
    process.close_input()
    expect process.wait_for_exit(1m) == 2
    expect process.stdout().ends_with("  C2  G,B/M  as banded\n")
    expect process.stderr().lines().last()
      == "bandcodes: line 5: 'Y' isn't one of the plan's colors"
  })
}

test "whatever happens to the files, a running resolve answers as a new run would" (rounds: Rounds)
    with scenarios {
  with_files(() => {
    process = start_command("resolve plan birds")
    expect ask(process, "G,B/M") == one_bird
    for events in rounds {
      for event in events { event.happen() }
      new_run = run_command("resolve plan birds", input: "R,R/*\n*/*\n")
      expect ask(process, "R,R/*\n*/*") == new_run.stdout
      expect process.stderr() == new_run.stderr
      if new_run.exit_code == 2 {
        expect process.wait_for_exit(1m) == 2
        return
      }
    }

    process.close_input()
    expect process.wait_for_exit(1m) == 0
  })
}

// The command line, and the three commands.
import cli
import io
import ./exits { Exit, Failure, invalid_file, print_error, refuse, warn }
import ./issuing { Prefix, TooFewCodes }
import ./lines { Invalid }
import ./plan { Plan }
import ./renaming { BadName }
import ./report { Resolver }
import ./sheet { Sheet }
import ./standard_input
import ./study_files { StudyFiles, read_plan }
import ./watched { WatchedFile }

// Issues leg-band color codes that survive a mishap, and works out which birds a sighting could be.
type Command =
  // add new codes to the register, and print them
  | issue(plan: cli.File, register: cli.File, count: Count, IssueOptions)
  // give the bird named OLD the name NEW, and print that with its code
  | rename(plan: cli.File, register: cli.File, old: cli.AnyText, new: cli.AnyText)
  // list the birds that fit each sighting, such as 'R,?/*', or each line of standard input
  | resolve(plan: cli.File, register: cli.File, sighting: List<Text>)

type Count = Size where it > 0, "has to be at least 1"

data IssueOptions {
  prefix: Prefix = "new-",  // name the new birds with this and a number
}

Command is cli.Cli
IssueOptions is cli.Cli

// The only way in which a file is ever changed is the one update that `issue` or `rename` asks for.
claim never uses files except [files.read, issue, rename]
claim never uses files except [files.read, save_and_print]

fn main() -> u8 {
  claim io.update.calls.size <= 1

  command = cli.read<Command>("bandcodes") catch e { return cli.report(e) }
  exit = run(command) catch failure {
    print_error(failure.message)
    failure.exit
  }

  exit.code
}

fn run(command: Command) -> Exit {
  claim io.update.calls.size <= 1
  claim if command is :resolve(_, _, _) { io.update never called }

  match command {
    :issue(plan_file, register_file, count, options) => {
      issue(read_plan(plan_file.path()), register_file.path(), count, options.prefix)
      :done
    }
    :rename(plan_file, register_file, old_name, new_name) => {
      rename(read_plan(plan_file.path()), register_file.path(), old_name.text(), new_name.text())
      :done
    }
    :resolve(plan_file, register_file, sightings) => {
      var files = StudyFiles {
        plan: WatchedFile.new(plan_file.path()),
        register: WatchedFile.new(register_file.path()),
      }

      if sightings.is_empty() {
        standard_input.resolve(files)
      } else {
        resolve_operands(files.read(), sightings)
      }
    }
  }
}

fn issue(plan: Plan, path: Path, count: Count, prefix: Prefix) {
  claim never uses files except [io.update]
  claim io.update.calls.size <= 1
  claim never uses Stdout except [io.write_stdout]
  claim before io.write_stdout(_) { io.update returned _ }

  save_and_print(path, "the new codes are at the end of the register", file => {
    // What's saved begins with what was there, and ends with what will be printed.
    claim if succeeds {
      result.new_file == file + result.output or result.new_file == file + ['\n'] + result.output
    }

    // It's what `issuing.issue` made of this plan and this file, so its claims hold of the save.
    claim if succeeds {
      any issuing.issue(given_plan, given_file, given_count) returned made {
        identical(given_plan, plan)
          and given_file == file
          and given_count == count
          and result.new_file == made.new_file
          and result.output == made.new_lines
      }
    }

    issued = issuing.issue(plan, file, count, prefix)
    Change { new_file: issued.new_file, output: issued.new_lines, warnings: issued.warnings }
  }) catch TooFewCodes(short) {
    fail Failure {
      exit: :fell_short,
      message: "found room for only {short.available} of {count}, so no codes were issued",
    }
  }
}

fn rename(plan: Plan, path: Path, old_name: Str, new_name: Str) {
  claim never uses files except [io.update]
  claim io.update.calls.size <= 1
  claim never uses Stdout except [io.write_stdout]
  claim before io.write_stdout(_) { io.update returned _ }

  save_and_print(path, "the new name is in the register", file => {
    // Nothing is saved but what `renaming.rename` made of this file and these names.
    claim if succeeds {
      any renaming.rename(_, given_file, given_old, given_new) returned made {
        given_file == file
          and given_old == old_name
          and given_new == new_name
          and result.new_file == made.new_file
          and result.output == made.summary
      }
    }

    renamed = renaming.rename(plan.palette, file, old_name, new_name)
    Change { new_file: renamed.new_file, output: renamed.summary }
  }) catch BadName(problem) {
    fail Failure { exit: :bad_input, message: problem.message }
  }
}

// A new register, and what to print once it has been saved.
data Change { new_file: List<u8>, output: List<u8>, warnings: List<Text> = [] }

// Runs take turns with the register, so none can undo another's work. Saving comes first, so that
// nobody bands a bird with a code that could come up again. If the output is then lost, the message
// starts with `what_was_saved`.
fn save_and_print<E>(
  path: Path,
  what_was_saved: Str,
  change_for: pure fn([u8]) -> Change fails E | Invalid,
) {
  claim io.update.calls.size <= 1

  var output = List<u8>(), warnings = List<Text>()
  io.update(path, contents => {
    // Nothing is saved or kept for printing but the change that was made for this file.
    claim if succeeds {
      contents is some(had)
        and result == change_for(had).new_file
        and output == change_for(had).output
    }

    file = contents else fail missing_register()
    change = change_for(file)
    (output, warnings) = (change.output, change.warnings)
    change.new_file
  }) catch e {
    match e {
      Invalid(problem) => fail invalid_file(path, problem)
      io.Error(problem) => fail Failure { exit: :write_failed, message: "{problem.unquoted()}" }
      else => fail e
    }
  }

  io.write_stdout(output) catch e {
    warn(warnings)
    fail Failure {
      exit: :write_failed,
      message: "{what_was_saved}, but couldn't be printed: {e.unquoted()}",
    }
  }

  warn(warnings)  // These come last, so that a long list of codes doesn't scroll them away.
}

// If a mistyped name made a new register, every code would be issued a second time.
fn missing_register() -> Invalid {
  Invalid { message: "no such file. To start a register, make an empty one" }
}

// A bad sighting doesn't stop the rest. The worst outcome decides the exit code.
fn resolve_operands(resolver: Resolver, sightings: [Text]) -> Exit {
  var exit = Exit.done
  for at, written in sightings {
    outcome = print_report(resolver, written) catch e { refuse("sighting {at + 1}", e) }
    exit = exit.or_worse(outcome)
  }

  exit
}

fn print_report(resolver: Resolver, written: Str) -> Exit {
  var out = Sheet {}, scratch = resolver.new_scratch()
  bird_count = resolver.resolve(written, edit scratch, edit out)
  Stdout.write(out.text())
  if bird_count == 0 { :fell_short } else { :done }
}

// The command line, and all of the program's input and output.
import cli
import io
import system
import ./lines { Invalid }
import ./plan { Plan }
import ./register { Prefix, TooFewCodes }
import ./report { Resolver }
import ./sheet { Sheet }

// Issues leg-band color codes that survive a mishap, and works out which birds a sighting could be.
type Command =
  // add new codes to the register, and print them
  | issue(plan: cli.File, register: cli.File, count: Count, IssueOptions)
  // list the birds that fit each sighting, such as 'R,?/*', or each line of standard input
  | resolve(plan: cli.File, register: cli.File, sighting: List<Text>)

type Count = Size where it > 0, "has to be at least 1"

data IssueOptions {
  prefix: Prefix = "new-",  // name the new birds with this and a number
}

Command is cli.Cli
IssueOptions is cli.Cli

table Exit     | code: u8 {
  done         | 0
  fell_short   | 1
  bad_input    | 2
  write_failed | 3
}

fn Exit.or_worse(self, other: Exit) -> Exit {
  if other.code > @code { other } else { self }
}

data Failure { exit: Exit, message: Text }

fn main() -> u8 {
  command = cli.read<Command>("bandcodes") catch e { return cli.report(e) }
  exit = run(command) catch failure {
    print_error(failure.message)
    failure.exit
  }

  exit.code
}

fn run(command: Command) -> Exit {
  match command {
    :issue(plan_file, register_file, count, options) => {
      issue(read_plan(plan_file.path()), register_file.path(), count, options.prefix)
      :done
    }
    :resolve(plan_file, register_file, sightings) => {
      resolver = read_resolver(read_plan(plan_file.path()), register_file.path())
      if sightings.is_empty() { resolve_input(resolver) } else { resolve_all(resolver, sightings) }
    }
  }
}

// The codes are saved before they're printed, so nobody bands a bird with one that could come up
// again. Other runs wait their turn for the register.
fn issue(study: Plan, path: Path, count: Count, prefix: Prefix) {
  var new_lines = List<u8>()
  io.update(path, contents => {
    // If a mistyped name made a new register, every code would be issued a second time.
    file = contents
      else fail Invalid { message: "no such file. To start a register, make an empty one" }
    issued = register.issue(study, file, count, prefix)
    new_lines = issued.new_lines
    issued.new_file
  }) catch e {
    fail match e {
      Invalid(problem) => invalid_file(path, problem)
      TooFewCodes(short) => Failure {
        exit: :fell_short,
        message: "found room for only {short.available} of {count}, so no codes were issued",
      }
      io.Error(problem) => Failure { exit: :write_failed, message: "{problem.unquoted()}" }
    }
  }

  io.write_stdout(new_lines) catch e {
    fail Failure {
      exit: :write_failed,
      message: "the new codes are at the end of the register, but couldn't be printed: {e.unquoted()}",
    }
  }
}

// A bad sighting doesn't stop the rest. The worst outcome decides the exit code.
fn resolve_all(resolver: Resolver, sightings: [Text]) -> Exit {
  var exit = Exit.done
  for at, written in sightings {
    outcome = answer(resolver, written) catch e { refuse("sighting {at + 1}", e) }
    exit = exit.or_worse(outcome)
  }

  exit
}

fn resolve_input(resolver: Resolver) -> Exit {
  var exit = Exit.done, line_number = 0
  io.each_stdin_line(line => {
    line_number += 1
    outcome = answer_line(resolver, line) catch e { refuse("line {line_number}", e) }
    exit = exit.or_worse(outcome)
  }) catch e {
    fail Failure { exit: :bad_input, message: "{e.unquoted()}" }
  }

  exit
}

fn answer_line(resolver: Resolver, line: [u8]) -> Exit {
  match lines.words_of(line) {
    [] => :done
    [written] => answer(resolver, written)
    else => fail Invalid { message: "expected one sighting, with no spaces in it" }
  }
}

fn answer(resolver: Resolver, written: Str) -> Exit {
  var out = Sheet {}, scratch = resolver.new_scratch()
  bird_count = resolver.resolve(written, edit scratch, edit out)
  Stdout.write(out.text())
  if bird_count == 0 { :fell_short } else { :done }
}

fn refuse(place: Str, problem: Invalid) -> Exit {
  print_error("{place}: {problem.message}")
  :bad_input
}

fn read_resolver(study: Plan, path: Path) -> Resolver {
  Resolver.new(study, read(path)) catch Invalid(e) { fail invalid_file(path, e) }
}

fn read_plan(path: Path) -> Plan {
  plan.parse(read(path)) catch Invalid(e) { fail invalid_file(path, e) }
}

fn read(path: Path) -> List<u8> {
  io.read(path) catch e { fail Failure { exit: :bad_input, message: "{e.unquoted()}" } }
}

fn invalid_file(path: Path, problem: Invalid) -> Failure {
  Failure { exit: :bad_input, message: "{path.display()}: {problem.message}" }
}

fn print_error(message: Str) {
  _ = io.report(0, "bandcodes: {system.unquoted_line(message)}")
}

// The command line, and all of the program's input and output.
import cli
import cores
import io
import system
import ./batch { Answers, Desk }
import ./issuing { Prefix, TooFewCodes }
import ./lines { Invalid }
import ./pieces { Cutter, Piece }
import ./plan { Plan }
import ./renaming { BadName }
import ./report { Resolver }
import ./sheet { Sheet }
import ./supplies { Supplies, max_output, output_target }
import ./watched { WatchedFile }

// Issues leg-band color codes that survive a mishap, and works out which birds a sighting could be.
type Command =
  // add new codes to the register, and print them
  | issue(plan: cli.File, register: cli.File, count: Count, IssueOptions)
  // give the bird named OLD the name NEW, and print that with its code
  | rename(plan: cli.File, register: cli.File, old: cli.AnyText, new: cli.AnyText)
  // list the birds that fit each sighting, such as 'R,?/*', or each line of standard input
  | resolve(plan: cli.File, register: cli.File, sighting: List<Text>)

type Count = Size where it > 0, "has to be at least 1"

data IssueOptions {
  prefix: Prefix = "new-",  // name the new birds with this and a number
}

Command is cli.Cli
IssueOptions is cli.Cli

table Exit     | code: u8 {
  done         | 0
  fell_short   | 1
  bad_input    | 2
  write_failed | 3
}

fn Exit.or_worse(self, other: Exit) -> Exit {
  if other.code > @code { other } else { self }
}

data Failure { exit: Exit, message: Text }

// The only way in which a file is ever changed is the one update in `issue` or in `rename`.
claim never uses files except [files.read, issue, rename]

fn main() -> u8 {
  claim io.update.calls.size <= 1

  command = cli.read<Command>("bandcodes") catch e { return cli.report(e) }
  exit = run(command) catch failure {
    print_error(failure.message)
    failure.exit
  }

  exit.code
}

fn run(command: Command) -> Exit {
  claim io.update.calls.size <= 1
  claim if command is :resolve(_, _, _) { io.update never called }

  match command {
    :issue(plan_file, register_file, count, options) => {
      issue(read_plan(plan_file.path()), register_file.path(), count, options.prefix)
      :done
    }
    :rename(plan_file, register_file, old_name, new_name) => {
      rename(read_plan(plan_file.path()), register_file.path(), old_name.text(), new_name.text())
      :done
    }
    :resolve(plan_file, register_file, sightings) => {
      var files = StudyFiles {
        plan: WatchedFile.new(plan_file.path()),
        register: WatchedFile.new(register_file.path()),
      }

      if sightings.is_empty() { resolve_input(files) } else { resolve_all(files.read(), sightings) }
    }
  }
}

// The codes are saved before they're printed, so nobody bands a bird with one that could come up
// again. Other runs wait their turn for the register.
fn issue(study: Plan, path: Path, count: Count, prefix: Prefix) {
  claim never uses files except [io.update]
  claim io.update.calls.size <= 1
  claim never uses Stdout except [io.write_stdout]
  claim before io.write_stdout(_) { io.update returned _ }

  var new_lines = List<u8>(), warnings = List<Text>()
  io.update(path, contents => {
    // What's saved begins with what was there, and ends with what will be printed.
    claim if succeeds {
      contents is some(had) and (result == had + new_lines or result == had + ['\n'] + new_lines)
    }

    // It's what `issuing.issue` made of this plan and this file, so its claims hold of the save.
    claim if succeeds {
      any issuing.issue(given_plan, given_file, given_count) returned made {
        identical(given_plan, study)
          and contents == given_file
          and given_count == count
          and result == made.new_file
          and new_lines == made.new_lines
      }
    }

    file = contents else fail missing_register()
    issued = issuing.issue(study, file, count, prefix)
    (new_lines, warnings) = (issued.new_lines, issued.warnings)
    issued.new_file
  }) catch e {
    fail match e {
      Invalid(problem) => invalid_file(path, problem)
      TooFewCodes(short) => Failure {
        exit: :fell_short,
        message: "found room for only {short.available} of {count}, so no codes were issued",
      }
      io.Error(problem) => Failure { exit: :write_failed, message: "{problem.unquoted()}" }
    }
  }

  io.write_stdout(new_lines) catch e {
    warn(warnings)
    fail Failure {
      exit: :write_failed,
      message: "the new codes are at the end of the register, but couldn't be printed: {e.unquoted()}",
    }
  }

  warn(warnings)  // These come last, so that a long list of codes doesn't scroll them away.
}

// This takes turns with other runs too, so it can't undo their work or miss a name that they gave.
fn rename(study: Plan, path: Path, old_name: Str, new_name: Str) {
  claim never uses files except [io.update]
  claim io.update.calls.size <= 1
  claim never uses Stdout except [io.write_stdout]
  claim before io.write_stdout(_) { io.update returned _ }

  var summary = List<u8>()
  io.update(path, contents => {
    // Nothing is saved but what `renaming.rename` made of this file and these names.
    claim if succeeds {
      any renaming.rename(_, given_file, given_old, given_new) returned made {
        contents == given_file
          and given_old == old_name
          and given_new == new_name
          and result == made.new_file
          and summary == made.summary
      }
    }

    file = contents else fail missing_register()
    renamed = renaming.rename(study.palette, file, old_name, new_name)
    summary = renamed.summary
    renamed.new_file
  }) catch e {
    fail match e {
      Invalid(problem) => invalid_file(path, problem)
      BadName(problem) => Failure { exit: :bad_input, message: problem.message }
      io.Error(problem) => Failure { exit: :write_failed, message: "{problem.unquoted()}" }
    }
  }

  io.write_stdout(summary) catch e {
    fail Failure {
      exit: :write_failed,
      message: "the new name is in the register, but couldn't be printed: {e.unquoted()}",
    }
  }
}

// If a mistyped name made a new register, every code would be issued a second time.
fn missing_register() -> Invalid {
  Invalid { message: "no such file. To start a register, make an empty one" }
}

data StudyFiles { plan: WatchedFile, register: WatchedFile }

fn StudyFiles.read(edit self) -> Resolver {
  @plan.read() catch e { fail unreadable(e) }
  study = parse_plan(@plan.path, @plan.contents)
  @register.read() catch e { fail unreadable(e) }
  Resolver.new(study, @register.contents) catch Invalid(e) { fail invalid_file(@register.path, e) }
}

fn StudyFiles.have_changed(edit self) -> Bool { @plan.has_changed() or @register.has_changed() }

// A bad sighting doesn't stop the rest. The worst outcome decides the exit code.
fn resolve_all(resolver: Resolver, sightings: [Text]) -> Exit {
  var exit = Exit.done
  for at, written in sightings {
    outcome = answer(resolver, written) catch e { refuse("sighting {at + 1}", e) }
    exit = exit.or_worse(outcome)
  }

  exit
}

locked port Shared = Supplies {
  next_piece_size,
  take_desk,
  return_desk,
  take_answers,
  return_answers,
}

// A piece, and the answers for its lines up to `done`.
data Answered { piece: Piece, done: Size, answers: Answers }

data Progress { exit: Exit = :done, line_count: Size = 0 }

// Standard input, and the files that its lines are answered from.
data Input { cutter: Cutter, files: StudyFiles, held: Piece? = none }

// Returns none at the end of the input, or if the files changed before more of it arrived. The
// piece is then held for the next call, which has to come after they've been read again.
fn Input.next(edit self, size: Size) -> Piece? {
  if @held is not none { return @held.take() }
  is_newly_read = not @cutter.has_line()
  piece = try @cutter.next(size, () => io.read_stdin_chunk())
  if is_newly_read and @files.have_changed() {
    @held = piece
    return none
  }

  piece
}

fn resolve_input(take files: StudyFiles) -> Exit {
  var input = Input { cutter: Cutter.new(), files }, progress = Progress {}
  loop {
    resolver = input.files.read()
    (progress, input) = resolve_until_change(resolver, input, progress)
    if input.held is none { return progress.exit }
  }
}

// The cores each answer a piece of the input at a time, and the answers are printed in order.
fn resolve_until_change(
  resolver: Resolver,
  take input: Input,
  progress: Progress,
) -> (Progress, Input) {
  with Shared = Supplies.new() {
    cores.fold_stream(
      input,
      (edit source) => source.next(Shared.next_piece_size()),
      :in_order,
      progress,
      (take piece) => {
        var answers = Shared.take_answers() else Answers.new(max_output + output_target)
        done = answer_piece(resolver, piece, 0, max_output, edit answers)
        Answered { piece, done, answers }
      },
      (edit so_far, take answered) => print_piece(resolver, answered, edit so_far),
    ) catch e {
      fail unreadable(e)
    }
  }
}

fn answer_piece(
  resolver: Resolver,
  piece: Piece,
  start: Size,
  enough: Size,
  edit answers: Answers,
) -> Size {
  var desk = Shared.take_desk() else Desk.new(resolver)
  done = answers.answer(resolver, piece.text, start, piece.size, enough, edit desk)
  Shared.return_desk(desk)
  done
}

// Any lines that were set aside are answered here, and printed as they go.
fn print_piece(resolver: Resolver, take answered: Answered, edit progress: Progress) {
  piece = take answered.piece
  var answers = take answered.answers, start: Size = 0, done = answered.done
  print_answers(answers, edit progress)
  while done < piece.size {
    (start, done) = (done, answer_piece(resolver, piece, done, output_target, edit answers))
    print_answers(answers, edit progress)
  }

  Shared.return_answers(answers, done - start)
}

fn print_answers(answers: Answers, edit progress: Progress) {
  var printed: Size = 0
  for problem in answers.problems {
    Stdout.write(answers.output.text()[printed..problem.output_size])
    printed = problem.output_size
    progress.exit = refuse("line {progress.line_count + problem.line_number}", problem.invalid)
  }

  // Lost output is reported when the program ends.
  Stdout.write(answers.output.text()[printed..])
  _ = Stdout.flush()
  if answers.has_unmatched { progress.exit = progress.exit.or_worse(:fell_short) }
  progress.line_count += answers.line_count
}

fn answer(resolver: Resolver, written: Str) -> Exit {
  var out = Sheet {}, scratch = resolver.new_scratch()
  bird_count = resolver.resolve(written, edit scratch, edit out)
  Stdout.write(out.text())
  if bird_count == 0 { :fell_short } else { :done }
}

fn refuse(place: Str, problem: Invalid) -> Exit {
  print_error("{place}: {problem.message}")
  :bad_input
}

fn read_plan(path: Path) -> Plan {
  file = io.read(path) catch e { fail unreadable(e) }
  parse_plan(path, file)
}

fn parse_plan(path: Path, file: [u8]) -> Plan {
  plan.parse(file) catch Invalid(e) { fail invalid_file(path, e) }
}

fn unreadable(problem: io.Error) -> Failure {
  Failure { exit: :bad_input, message: "{problem.unquoted()}" }
}

fn invalid_file(path: Path, problem: Invalid) -> Failure {
  Failure { exit: :bad_input, message: "{path.display()}: {problem.message}" }
}

fn warn(warnings: [Text]) {
  for warning in warnings { print_error("warning: {warning}") }
}

fn print_error(message: Str) {
  _ = io.report(0, "bandcodes: {system.unquoted_line(message)}")
}

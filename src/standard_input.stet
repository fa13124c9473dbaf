// Resolves each line of standard input, from the files as they are when it arrives.
import cores
import io
import ./batch { Answers, Desk }
import ./exits { Exit, refuse, unreadable }
import ./pieces { Cutter, Piece }
import ./report { Resolver }
import ./study_files { StudyFiles }
import ./supplies { Supplies, max_output, output_target }

locked port Shared = Supplies {
  next_piece_size,
  take_desk,
  return_desk,
  take_answers,
  return_answers,
}

data Progress { exit: Exit = :done, line_count: Size = 0 }

// Standard input, and the files that its lines are answered from.
data Input { cutter: Cutter, files: StudyFiles, state: InputState = :needs_files_read }

type InputState = needs_files_read | ready | ended

fn Input.read_files(edit self) -> Resolver {
  @state = :ready
  @files.read()
}

// Lines that arrive after a file has changed stay in the cutter while the files are read again.
fn Input.wait_for_line(edit self) {
  if @cutter.has_line() { return }
  if not @cutter.wait_for_line(() => io.read_stdin_chunk()) {
    @state = :ended
  } else if @files.have_changed() {
    @state = :needs_files_read
  }
}

pub fn resolve(take files: StudyFiles) -> Exit {
  var input = Input { cutter: Cutter.new(), files }, progress = Progress {}
  while input.state is not :ended {
    resolver = input.read_files()
    (progress, input) = resolve_while_ready(resolver, input, progress)
  }

  progress.exit
}

// The cores each answer a piece of the input at a time, and the answers are printed in order.
fn resolve_while_ready(
  resolver: Resolver,
  take input: Input,
  progress: Progress,
) -> (Progress, Input) {
  with Shared = Supplies.new() {
    cores.fold_stream(
      input,
      (edit source) => {
        source.wait_for_line()
        if source.state is not :ready { return none }
        some(source.cutter.take_piece(Shared.next_piece_size()))
      },
      :in_order,
      progress,
      (take piece) => Job.begin(resolver, piece),
      (edit so_far, take job) => job.finish(resolver, edit so_far),
    ) catch e {
      fail unreadable(e)
    }
  }
}

// The work on one piece. The answers are for its lines from byte `start` up to `done`.
data Job { piece: Piece, answers: Answers, start: Size = 0, done: Size = 0 }

// Answers as much of the piece as a core may hold while it waits its turn to print.
fn Job.begin(resolver: Resolver, take piece: Piece) -> Job {
  answers = Shared.take_answers() else Answers.new(max_output + output_target)
  var job = Job { piece, answers }
  job.advance(resolver, max_output)
  job
}

// Prints the answers. Any lines that were set aside are answered here, and printed as they go.
fn Job.finish(take self, resolver: Resolver, edit progress: Progress) {
  print_answers(@answers, edit progress)
  while @done < @piece.size {
    @advance(resolver, output_target)
    print_answers(@answers, edit progress)
  }

  Shared.return_answers(take @answers, @done - @start)
}

// Moves on to the next lines, and stops once their answers weigh `enough`.
fn Job.advance(edit self, resolver: Resolver, enough: Size) {
  var desk = Shared.take_desk() else Desk.new(resolver)
  @start = @done
  @done = @answers.refill(resolver, @piece.text, @start, @piece.size, enough, edit desk)
  Shared.return_desk(desk)
}

fn print_answers(answers: Answers, edit progress: Progress) {
  var printed: Size = 0
  for problem in answers.problems {
    Stdout.write(answers.output.text()[printed..problem.output_size])
    printed = problem.output_size
    progress.exit = refuse("line {progress.line_count + problem.line_number}", problem.invalid)
  }

  // Lost output is reported when the program ends.
  Stdout.write(answers.output.text()[printed..])
  _ = Stdout.flush()
  if answers.has_unmatched { progress.exit = progress.exit.or_worse(:fell_short) }
  progress.line_count += answers.line_count
}

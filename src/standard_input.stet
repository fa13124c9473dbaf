// Resolves each line of standard input, from the files as they are when it arrives.
import cores
import io
import ./batch { Answers, Desk }
import ./exits { Exit, refuse, unreadable }
import ./pieces { Cutter, Piece }
import ./report { Resolver }
import ./study_files { StudyFiles }
import ./supplies { Supplies, max_output, output_target }

locked port Shared = Supplies {
  next_piece_size,
  take_desk,
  return_desk,
  take_answers,
  return_answers,
}

// A piece, and the answers for its lines up to `done`.
data Answered { piece: Piece, done: Size, answers: Answers }

data Progress { exit: Exit = :done, line_count: Size = 0 }

// Standard input, and the files that its lines are answered from.
data Input { cutter: Cutter, files: StudyFiles, held: Piece? = none }

// Returns none at the end of the input, or if the files changed before more of it arrived. The
// piece is then held for the next call, which has to come after they've been read again.
fn Input.next(edit self, size: Size) -> Piece? {
  if @held is not none { return @held.take() }
  is_newly_read = not @cutter.has_line()
  piece = try @cutter.next(size, () => io.read_stdin_chunk())
  if is_newly_read and @files.have_changed() {
    @held = piece
    return none
  }

  piece
}

pub fn resolve(take files: StudyFiles) -> Exit {
  var input = Input { cutter: Cutter.new(), files }, progress = Progress {}
  loop {
    resolver = input.files.read()
    (progress, input) = resolve_until_change(resolver, input, progress)
    if input.held is none { return progress.exit }
  }
}

// The cores each answer a piece of the input at a time, and the answers are printed in order.
fn resolve_until_change(
  resolver: Resolver,
  take input: Input,
  progress: Progress,
) -> (Progress, Input) {
  with Shared = Supplies.new() {
    cores.fold_stream(
      input,
      (edit source) => source.next(Shared.next_piece_size()),
      :in_order,
      progress,
      (take piece) => {
        var answers = Shared.take_answers() else Answers.new(max_output + output_target)
        done = answer_piece(resolver, piece, 0, max_output, edit answers)
        Answered { piece, done, answers }
      },
      (edit so_far, take answered) => print_piece(resolver, answered, edit so_far),
    ) catch e {
      fail unreadable(e)
    }
  }
}

fn answer_piece(
  resolver: Resolver,
  piece: Piece,
  start: Size,
  enough: Size,
  edit answers: Answers,
) -> Size {
  var desk = Shared.take_desk() else Desk.new(resolver)
  done = answers.answer(resolver, piece.text, start, piece.size, enough, edit desk)
  Shared.return_desk(desk)
  done
}

// Any lines that were set aside are answered here, and printed as they go.
fn print_piece(resolver: Resolver, take answered: Answered, edit progress: Progress) {
  piece = take answered.piece
  var answers = take answered.answers, start: Size = 0, done = answered.done
  print_answers(answers, edit progress)
  while done < piece.size {
    (start, done) = (done, answer_piece(resolver, piece, done, output_target, edit answers))
    print_answers(answers, edit progress)
  }

  Shared.return_answers(answers, done - start)
}

fn print_answers(answers: Answers, edit progress: Progress) {
  var printed: Size = 0
  for problem in answers.problems {
    Stdout.write(answers.output.text()[printed..problem.output_size])
    printed = problem.output_size
    progress.exit = refuse("line {progress.line_count + problem.line_number}", problem.invalid)
  }

  // Lost output is reported when the program ends.
  Stdout.write(answers.output.text()[printed..])
  _ = Stdout.flush()
  if answers.has_unmatched { progress.exit = progress.exit.or_worse(:fell_short) }
  progress.line_count += answers.line_count
}

// How a command ends, and what it says on standard error.
import io
import system
import ./lines { Invalid }

pub table Exit | code: u8 {
  done         | 0
  fell_short   | 1
  bad_input    | 2
  write_failed | 3
}

pub fn Exit.or_worse(self, other: Exit) -> Exit {
  if other.code > @code { other } else { self }
}

pub data Failure { exit: Exit, message: Text }

pub fn unreadable(problem: io.Error) -> Failure {
  Failure { exit: :bad_input, message: "{problem.unquoted()}" }
}

pub fn invalid_file(path: Path, problem: Invalid) -> Failure {
  Failure { exit: :bad_input, message: "{path.display()}: {problem.message}" }
}

pub fn refuse(place: Str, problem: Invalid) -> Exit {
  print_error("{place}: {problem.message}")
  :bad_input
}

pub fn warn(warnings: [Text]) {
  for warning in warnings { print_error("warning: {warning}") }
}

pub fn print_error(message: Str) {
  _ = io.report(0, "bandcodes: {system.unquoted_line(message)}")
}

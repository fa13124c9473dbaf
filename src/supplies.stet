// What the cores share while they answer standard input: lists that can be used again, and how much
// input to take at a time.
import ./batch { Answers, Desk }

// A piece of input should give about this much output. Less takes more calls to print, and more no
// longer stays in the cache until it's printed.
pub const output_target = 192 << 10

// A core sets the rest of a piece aside once it has this much, so that memory stays bounded.
pub const max_output = 3 * output_target

const max_piece_size = 64 << 10

pub locked type Supplies {
  desks: List<Desk> = [],
  printed: List<Answers> = [],
  piece_size: Size = 1024,
}

pub fn Supplies.new() -> Supplies { Supplies {} }

pub fn Supplies.next_piece_size(self) -> Size { @piece_size }

pub fn Supplies.take_desk(edit self) -> Desk? { @desks.pop() }
pub fn Supplies.return_desk(edit self, take desk: Desk) { @desks.push(desk) }

pub fn Supplies.take_answers(edit self) -> Answers? { @printed.pop() }

// The size of a piece moves toward what would have given these answers the target size.
pub fn Supplies.return_answers(edit self, take answers: Answers, input_size: Size) {
  ideal = min(input_size * output_target / (answers.weight() + 1), 2 * @piece_size + 64)
  @piece_size = min((3 * @piece_size + ideal) / 4, max_piece_size)
  @printed.push(answers)
}

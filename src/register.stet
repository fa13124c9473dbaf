// The register of codes in use: a text file with a line for each bird, such as `A17 R,O/G,B`.
import masks
import ./code { Code }
import ./lines { Invalid }
import ./name_set { NameSet }
import ./palette { Palette }
import ./picker
import ./plan { Plan }
import ./speller { Speller }

// No bird's line is shorter than `A R/R`.
pub simd fn max_birds(file: [u8]) -> Size {
  var line_count = 1
  for block in file.chunks(128) {
    var count: u8 = 0
    for byte in block { count += u8(byte == '\n') }
    line_count += count
  }

  min(line_count, file.size / 5)
}

// Calls `visit` with each bird's name, its code as it's written, and its code. Old codes may
// overlap, or even be equal.
pub simd fn each_bird(file: [u8], palette: Palette, visit: fn([u8], [u8], Code)) {
  colors = Speller.new(palette)
  var names = NameSet.new(file, max_birds(file)), line_number = 0
  var at: Size = file.size - lines.without_byte_order_mark(file).size
  while at < file.size {
    line_number += 1

    // Nearly every line is a name in ASCII, one space and a code.
    name_end = end_of_ascii_word(file, at)
    name = file[at..name_end]
    if not name.is_empty()
        and file.get(name_end) == ' '
        and name != "#".bytes
        and colors.read_last_word(file, name_end + 1) is some((worn, end, next))
        and names.add(at, name.size) {
      visit(name, file[name_end + 1..end], worn)
      at = next
      continue
    }

    line = file[at..][..file[at..].find_or_end('\n')]
    bird = parse_line(line, at, palette, edit names) catch e { fail e.on_line(line_number) }
    if bird is some((other_name, written, worn)) { visit(other_name, written, worn) }
    at += line.size + 1
  }
}

// This stops short near the end of the text.
inline fn end_of_ascii_word(text: [u8], start: Size) -> Size {
  var at = start
  while at <= text.size - 16 {
    window = text[at..][..16]
    ends = masks.bitmask_x16(k => (window[k] <= ' ') | (window[k] > '~'))
    if ends != 0 { return at + ends.trailing_zeros() }
    at += 16
  }

  at
}

// Returns none for a line that's blank or a comment.
fn parse_line(line: [u8], start: Size, palette: Palette, edit names: NameSet) -> (Str, Str, Code)? {
  words = lines.words_of(line.strip_suffix("\r") else line)
  if words.is_empty() { return none }
  [name, written] = words
    else fail Invalid { message: "expected a bird's name and its code, as in: A17 R,O/G,B" }

  if not names.add(start + line.size - line.trim_start().size, name.size) {
    fail Invalid { message: "there's already a bird named '{name}'" }
  }

  (name, written, palette.parse_code(written))
}

// The start of new birds' names. It has to read back as part of one word.
pub type Prefix = Text where is_unbroken(it), "can't have a space or a control character"

fn is_unbroken(text: Str) -> Bool { text.chars.all(c => c != ' ' and not c.is_unsafe_to_print()) }

pub data TooFewCodes { available: Size }

pub data Issued { new_lines: List<u8>, new_file: List<u8> }

// Adds a line to the register for each new code.
pub fn issue(plan: Plan, file: [u8], count: Size, prefix: Prefix) -> Issued {
  // All that was there is kept, byte for byte, and the lines to be printed come after it.
  claim if succeeds {
    result.new_file == file + result.new_lines
      or result.new_file == file + ['\n'] + result.new_lines
  }

  new_lines = pick_lines(plan, file, count, prefix)
  var new_file = List<u8>()
  new_file.reserve_exact(file.size + 1 + new_lines.size)
  new_file.extend(file)
  if file.last() is some(byte) and byte != '\n' { new_file.push('\n') }
  new_file.extend(new_lines)
  Issued { new_lines, new_file }
}

// The numbers from `first` to `last`, which all follow the prefix in birds' names.
data Run { first: Int, last: Int }

fn pick_lines(plan: Plan, file: [u8], count: Size, prefix: Prefix) -> List<u8> {
  var in_use = List<Code>(), numbered = List<Run>()
  in_use.reserve_exact(max_birds(file))
  each_bird(file, plan.palette, (name, _, worn) => {
    in_use.push(worn)
    if number_in(name, prefix) is some(number) {
      if edit numbered.last() is some(run) and run.last == number - 1 {
        run.last = number
      } else {
        numbered.push(Run { first: number, last: number })
      }
    }
  })

  codes = picker.pick(plan, in_use, count)
  if codes.size < count { fail TooFewCodes { available: codes.size } }
  numbered.sort_by_int(run => run.first)
  lines_for(codes, Speller.new(plan.palette), prefix, numbered)
}

// Returns none unless the name is one that `lines_for` could write.
inline fn number_in(name: [u8], prefix: [u8]) -> Int? {
  digits = try name.strip_prefix(prefix)
  if digits.first() == '0' { none } else { digits.parse_digits(10) }
}

// Names each bird with the prefix and the lowest number that's free. The runs have to be sorted.
fn lines_for(codes: [Code], colors: Speller, prefix: [u8], numbered: [Run]) -> List<u8> {
  var text = List<u8>(), number = 1, next_run = 0
  for picked in codes {
    while numbered.get(next_run) is some(run) and run.first == number {
      number = run.last + 1
      next_run += 1
    }

    text.extend(prefix)
    text.extend_number(number, 10)
    text.push(' ')
    colors.write_line(picked, edit text)
    number += 1
  }

  text
}

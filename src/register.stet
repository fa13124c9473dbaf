// The register of codes in use: a text file with a line for each bird, such as `A17 R,O/G,B`.
import masks
import parallel
import ./code { Code }
import ./lines { Invalid }
import ./palette { Palette }
import ./picker
import ./plan { Plan }
import ./repeats
import ./speller { Speller }

// A large file is read in parts of about this size, on all the cores.
pub const part_size = 128 << 10

// This only decides how much room is set aside for lists.
const likely_line_size = 20

// Cuts the file into parts that are whole lines.
pub fn split(file: [u8], size: Size = part_size) -> List<[u8]> {
  var parts = List<[u8]>(), rest = lines.without_byte_order_mark(file)
  while not rest.is_empty() {
    cut = min(size, rest.size)
    end = min(cut + rest[cut..].find_or_end('\n') + 1, rest.size)
    parts.push(rest[..end])
    rest = rest[end..]
  }

  parts
}

// Reads a part, and calls `visit` with each bird's name, its code as it's written, and its code.
// Old codes may overlap, or even be equal. Every part's hashes then have to be given to `check`.
pub simd fn read_part(
  part: [u8],
  palette: Palette,
  colors: Speller,
  visit: fn([u8], [u8], Code),
) -> List<u64>? {
  var hashes = List<u64>(), at: Size = 0
  hashes.reserve(part.size / likely_line_size)
  while at < part.size {
    // Nearly every line is a name in ASCII, one space and a code.
    name_end = end_of_ascii_word(part, at)
    name = part[at..name_end]
    if not name.is_empty()
        and part.get(name_end) == ' '
        and name != "#".bytes
        and colors.read_last_word(part, name_end + 1) is some((worn, end, next)) {
      hashes.push(repeats.hash_of(part[at..], name.size))
      visit(name, part[name_end + 1..end], worn)
      at = next
      continue
    }

    line = part[at..][..part[at..].find_or_end('\n')]
    at += line.size + 1
    {
      words = lines.words_of(line.strip_suffix("\r") else line)
      if words.is_empty() { continue }
      (other_name, written) = name_and_code(words)
      hashes.push(repeats.hash_of(other_name, other_name.size))
      visit(other_name, written, palette.parse_code(written))
    } catch _ {
      return none  // `check` finds this mistake again, unless it comes to an earlier one.
    }
  }

  hashes
}

// Fails with the file's first mistake, if a part couldn't be read or two names are the same.
pub fn check(file: [u8], palette: Palette, take hashes_by_part: List<List<u64>?>) {
  var hashes = List<List<u64>>()
  part_count = hashes_by_part.size
  for own in take hashes_by_part {
    if take own is some(list) { hashes.push(list) }
  }

  if hashes.size == part_count and not repeats.has_repeat(hashes) { return }

  var names = Set<Text>()
  lines.each_line(file, words => {
    (name, written) = name_and_code(words)
    if not names.add(name) {
      fail Invalid { message: "there's already a bird named '{name}'" }
    }

    _ = palette.parse_code(written)
  })
}

fn name_and_code(words: [Str]) -> (Str, Str) {
  [name, written] = words
    else fail Invalid { message: "expected a bird's name and its code, as in: A17 R,O/G,B" }
  (name, written)
}

// This stops short near the end of the text.
inline fn end_of_ascii_word(text: [u8], start: Size) -> Size {
  var at = start
  while at <= text.size - 16 {
    window = text[at..][..16]
    ends = masks.bitmask_x16(k => (window[k] <= ' ') | (window[k] > '~'))
    if ends != 0 { return at + ends.trailing_zeros() }
    at += 16
  }

  at
}

// The start of new birds' names. It has to read back as part of one word.
pub type Prefix = Text where is_unbroken(it), "can't have a space or a control character"

fn is_unbroken(text: Str) -> Bool { text.chars.all(c => c != ' ' and not c.is_unsafe_to_print()) }

pub data TooFewCodes { available: Size }

pub data Issued { new_lines: List<u8>, new_file: List<u8> }

// Adds a line to the register for each new code.
pub fn issue(plan: Plan, file: [u8], count: Size, prefix: Prefix) -> Issued {
  // All that was there is kept, byte for byte, and the lines to be printed come after it.
  claim if succeeds {
    result.new_file == file + result.new_lines
      or result.new_file == file + ['\n'] + result.new_lines
  }

  new_lines = pick_lines(plan, file, count, prefix)
  var new_file = List<u8>()
  new_file.reserve_exact(file.size + 1 + new_lines.size)
  new_file.extend(file)
  if file.last() is some(byte) and byte != '\n' { new_file.push('\n') }
  new_file.extend(new_lines)
  Issued { new_lines, new_file }
}

// The numbers from `first` to `last`, which all follow the prefix in birds' names.
data Run { first: Int, last: Int }

// The birds that a part of the register already has.
data InUse { codes: List<Code> = [], numbered: List<Run> = [], hashes: List<u64>? = none }

fn pick_lines(plan: Plan, file: [u8], count: Size, prefix: Prefix) -> List<u8> {
  colors = Speller.new(plan.palette)
  (in_use, numbered) = read_in_use(file, plan.palette, colors, prefix)
  codes = picker.pick(plan, in_use, count)
  if codes.size < count { fail TooFewCodes { available: codes.size } }
  lines_for(codes, colors, prefix, numbered)
}

fn read_in_use(
  file: [u8],
  palette: Palette,
  colors: Speller,
  prefix: [u8],
) -> (List<Code>, List<Run>) {
  var parts = parallel.map(split(file), part => {
    var found = InUse {}
    found.codes.reserve(part.size / likely_line_size)
    hashes = read_part(part, palette, colors, (name, _, worn) => {
      found.codes.push(worn)
      if number_in(name, prefix) is some(number) { add_number(edit found.numbered, number) }
    })

    InUse { ..found, hashes }
  })

  check(file, palette, List.filled_by(parts.size, at => parts[at].hashes.take()))
  var codes = List<Code>(), numbered = parts.flat_map(part => part.numbered)
  codes.reserve_exact(parts.sum(part => part.codes.size))
  for part in parts { codes.extend(part.codes) }
  numbered.sort_by_int(run => run.first)
  (codes, numbered)
}

inline fn add_number(edit runs: List<Run>, number: Int) {
  if edit runs.last() is some(run) and run.last == number - 1 {
    run.last = number
  } else {
    runs.push(Run { first: number, last: number })
  }
}

// Returns none unless the name is one that `lines_for` could write.
inline fn number_in(name: [u8], prefix: [u8]) -> Int? {
  digits = try name.strip_prefix(prefix)
  if digits.first() == '0' { none } else { digits.parse_digits(10) }
}

// Names each bird with the prefix and the lowest number that's free. The runs have to be sorted.
fn lines_for(codes: [Code], colors: Speller, prefix: [u8], numbered: [Run]) -> List<u8> {
  var text = List<u8>(), number = 1, next_run = 0
  text.reserve(codes.size * (prefix.size + likely_line_size + colors.max_code_size()))
  for picked in codes {
    while numbered.get(next_run) is some(run) and run.first == number {
      number = run.last + 1
      next_run += 1
    }

    text.extend(prefix)
    text.extend_number(number, 10)
    text.push(' ')
    colors.write_line(picked, edit text)
    number += 1
  }

  text
}

// The register of codes in use: a text file with a line for each bird, such as `A17 R,O/G,B`.
part proofs/register

import masks
import parallel
import ./code { Code }
import ./comments
import ./lines { Invalid, is_ended }
import ./notation { Words }
import ./palette { Palette }
import ./picker
import ./plan as plans { Plan }
import ./repeats
import ./speller { Speller }
import ./warnings

// A large file is read in parts of about this size, on all the cores.
pub const part_size = 128 << 10

// This only decides how much room is set aside for lists.
const likely_line_size = 20

// What a register says: the codes as they're written, which are its lines' second words.
pub spec fn codes_in_file(file: [u8]) -> List<List<u8>> { codes_in(lines.unmarked(file)) }

pub spec fn codes_in(text: [u8]) -> List<List<u8>> {
  opaque
  text.parts('\n').flat_map(line => code_on(line))
}

pub spec fn code_on(line: [u8]) -> List<List<u8>> {
  words = line.word_list()
  if words.size >= 2 and words[0] != "#".bytes and words[1] != "#".bytes { [words[1]] } else { [] }
}

// The register has this code, for a bird or in a comment.
spec fn has_code(file: [u8], worn: Code, palette: Palette) -> Bool {
  comments.have_code(lines.unmarked(file), worn, palette)
    or any written in codes_in_file(file) { palette.words().spell(worn, written) }
}

// The birds' names, which are the first words of the same lines.
pub spec fn names_in_file(file: [u8]) -> List<List<u8>> { names_in(lines.unmarked(file)) }

pub spec fn names_in(text: [u8]) -> List<List<u8>> {
  opaque
  text.parts('\n').flat_map(line => name_on(line))
}

pub spec fn name_on(line: [u8]) -> List<List<u8>> {
  if code_on(line).size == 0 { [] } else { [line.word_list()[0]] }
}

pub spec fn are_distinct(names: [[u8]]) -> Bool {
  every at, name in names {
    every earlier in 0..at { names[earlier] != name }
  }
}

// Cuts the file into parts that are whole lines.
pub fn split(file: [u8], size: Size = part_size) -> List<[u8]> {
  claim codes_in_parts(result) == codes_in_file(file)
  claim result.flat_map(part => comments.words_in(part)) == comments.words_in(lines.unmarked(file))

  var parts = List<[u8]>(), rest = lines.without_byte_order_mark(file)
  while not rest.is_empty() {
    invariant codes_in_parts(parts) + codes_in(rest) == codes_in_file(file)
    invariant parts.flat_map(part => comments.words_in(part)) + comments.words_in(rest)
      == comments.words_in(lines.unmarked(file))

    cut = min(size, rest.size)
    end = min(cut + rest[cut..].find_or_end('\n') + 1, rest.size)
    proof {
      codes_split(rest, end)
      comments.words_split(rest, end)
    }

    parts.push(rest[..end])
    rest = rest[end..]
  }

  parts
}

// A bird's name, its code as it's written, and its code. Old codes may overlap, or even be equal.
pub data Entry { name: [u8], written: [u8], worn: Code }

// Reads a part's birds in order. Every part's hashes then have to be given to `check`.
pub type Reader {
  pub readonly rest: [u8],
  hashes: List<u64> = [],
  pub readonly has_failed: Bool = false,
}

pub fn Reader.new(part: [u8]) -> Reader {
  claim result.rest == part and not result.has_failed

  var reader = Reader { rest: part }
  reader.hashes.reserve(part.size / likely_line_size)
  reader
}

// Returns none at the end of the part, or at a mistake.
pub inline fn Reader.next(edit self, palette: Palette, colors: Speller) -> Entry? {
  proved require colors.words == palette.words()
  claim if result is some(entry) {
    palette.words().spell(entry.worn, entry.written)
      and codes_in(old @rest) == [entry.written] + codes_in(@rest)
  } else {
    @has_failed or codes_in(old @rest) == []
  }

  while not @rest.is_empty() {
    text = @rest
    if read_usual_line(text, colors) is some((entry, next_line)) {
      @hashes.push(repeats.hash_of(text, entry.name.size))
      @rest = text[next_line..]
      return entry
    }

    line = text[..text.find_or_end('\n')]
    @rest = text[min(line.size + 1, text.size)..]
    proof first_line(text, line.size)
    found = read_any_line(line, palette) catch _ {
      @has_failed = true  // `check` finds this mistake again, unless it comes to an earlier one.
      return none
    }

    if found is some(entry) {
      @hashes.push(repeats.hash_of(entry.name, entry.name.size))
      return entry
    }
  }

  none
}

// Returns the hashes of the names, or none if the part has a mistake.
pub fn Reader.finish(take self) -> List<u64>? {
  claim (result is none) == old @has_failed

  if @has_failed { none } else { take @hashes }
}

// Nearly every line is a name in ASCII, one space and a code. This also returns where the next
// starts.
inline fn read_usual_line(text: [u8], colors: Speller) -> (Entry, Size)? {
  claim if result is some((entry, next_line)) {
    next_line <= text.size
      and colors.words.spell(entry.worn, entry.written)
      and codes_in(text) == [entry.written] + codes_in(text[next_line..])
  }

  name = text[..ascii_word_size(text)]
  if name.is_empty() or text.get(name.size) != ' ' or name == "#".bytes { return none }
  (worn, end, next_line) = try colors.read_last_word(text, name.size + 1)
  proof {
    usual_line(name, colors.words, worn, text[end..next_line])
    codes_split(text, next_line)
  }

  (Entry { name, written: text[name.size + 1..end], worn }, next_line)
}

// Returns none for a blank line or a comment.
pub fn read_any_line(line: [u8], palette: Palette) -> Entry? {
  claim if succeeds {
    if result is some(entry) {
      palette.words().spell(entry.worn, entry.written) and code_on(line) == [entry.written]
    } else {
      code_on(line) == []
    }
  }

  words = lines.words_in_file(line)
  if words.is_empty() { return none }
  (name, written) = name_and_code(words)
  Entry { name, written, worn: palette.parse_code(written) }
}

// Fails with the file's first mistake, if a part couldn't be read or two names are the same.
pub fn check(file: [u8], palette: Palette, take hashes_by_part: List<List<u64>?>) {
  claim if succeeds {
    every own in old hashes_by_part { own is not none }
  }

  is_all_read = hashes_by_part.all(own => own is not none)
  var hashes = List<List<u64>>()
  for own in take hashes_by_part {
    if take own is some(list) { hashes.push(list) }
  }

  if is_all_read and not repeats.has_repeat(hashes) { return }
  check_line_by_line(file, palette)
  if not is_all_read {
    panic("a line that's refused in its part is refused in the whole file")
  }
}

pub fn check_line_by_line(file: [u8], palette: Palette) {
  claim if succeeds { are_distinct(names_in_file(file)) }

  var names = Set<List<u8>>(), line_number = 0
  spec var seen = List<List<u8>>()
  for line in lines.without_byte_order_mark(file).split('\n') {
    invariant seen + _rest.remaining().flat_map(later => name_on(later)) == names_in_file(file)
    invariant are_distinct(seen) and every name in seen { names.has(name) }

    line_number += 1
    check_line(line, palette, edit names) catch e { fail e.on_line(line_number) }
    spec seen = seen + name_on(line)
  }
}

fn check_line(line: [u8], palette: Palette, edit names: Set<List<u8>>) {
  claim every name in old names { names.has(name) }
  claim if succeeds {
    every name in name_on(line) { names.has(name) and not (old names).has(name) }
  }

  words = lines.words_in_file(line)
  if words.is_empty() { return }
  (name, written) = name_and_code(words)
  if not names.add(name.bytes) {
    fail Invalid { message: "there's already a bird named '{name}'" }
  }

  _ = palette.parse_code(written)
}

fn name_and_code(words: [Str]) -> (Str, Str) {
  [name, written] = words
    else fail Invalid { message: "expected a bird's name and its code, as in: A17 R,O/G,B" }
  (name, written)
}

// This stops short near the end of the text.
inline fn ascii_word_size(text: [u8]) -> Size {
  claim result <= text.size and every at in 0..result { text[at] > ' ' }

  var at: Size = 0
  while at <= text.size - 16 {
    window = text[at..][..16]
    ends = masks.bitmask_x16(k => (window[k] <= ' ') | (window[k] > '~'))
    if ends != 0 { return at + ends.trailing_zeros() }
    at += 16
  }

  at
}

// The start of new birds' names. It has to read back as part of one word.
pub type Prefix = Text
  where lines.is_unbroken(it), "can't have a space or a control character",
    lines.invisible_problem(it) is none, "can't have an invisible character"

pub data TooFewCodes { available: Size }

pub data Issued {
  new_lines: List<u8>,
  new_file: List<u8>,
  warnings: List<Text>,
  old_codes: ProofOnly<List<Code>>,
  new_codes: ProofOnly<List<Code>>,
}

// Adds a line to the register for each new code.
pub fn issue(plan: Plan, file: [u8], count: Size, prefix: Prefix) -> Issued {
  // All that was there is kept, byte for byte, and the lines to be printed come after it.
  claim if succeeds {
    result.new_file == file + result.new_lines
      or result.new_file == file + ['\n'] + result.new_lines
  }

  // The old codes are those on the register's lines, and the new ones are those that are printed.
  // The next run finds them all in the new register.
  claim if succeeds {
    plan.palette.words().spell_all(result.old_codes, codes_in_file(file))
      and plan.palette.words().spell_all(result.new_codes, codes_in(result.new_lines))
      and codes_in_file(result.new_file) == codes_in_file(file) + codes_in(result.new_lines)
  }

  // There are as many as were asked for, they keep to the plan, and none can be mistaken for any
  // other.
  claim if succeeds {
    result.new_codes.size == count
      and (every picked in result.new_codes { plan.allows(picked) })
      and plan.confusions.are_apart(result.new_codes, result.old_codes)
  }

  // Nor can one be mistaken for a code in a comment.
  claim if succeeds {
    every worn: Code {
      if comments.have_code(lines.unmarked(file), worn, plan.palette) {
        every picked in result.new_codes { plan.confusions.are_distinguishable(picked, worn) }
      }
    }
  }

  // Under a scheme, it's only short of codes if no more would fit beside the register's and those
  // that were picked.
  claim if fails TooFewCodes and not plan.scheme.is_empty() {
    any picker.pick(_, in_use, _) returned picked {
      (every worn in in_use { has_code(file, worn, plan.palette) })
        and picked.size < count
        and picker.leave_no_room(plan, in_use, picked)
    }
  }

  colors = Speller.new(plan.palette)
  (on_birds, numbered) = read_in_use(file, plan.palette, colors, prefix)
  spec old_codes = on_birds
  codes = picker.pick(plan, on_birds + read_commented(file, plan.palette), count)
  if codes.size < count { fail TooFewCodes { available: codes.size } }

  prove every picked in codes { plan.palette.words().can_write(picked) } by {
    plans.new_code_can_be_written(plan, picked)
  }

  new_lines = lines_for(codes, colors, prefix, numbered)
  new_file = with_lines_added(file, new_lines)
  Issued {
    new_lines,
    new_file,
    warnings: warnings.for_issue(plan, file, codes),
    old_codes: proof_only(old_codes),
    new_codes: proof_only(codes),
  }
}

fn with_lines_added(file: [u8], new_lines: [u8]) -> List<u8> {
  proved require codes_in_file(new_lines) == codes_in(new_lines)
  claim result == file + new_lines or result == file + ['\n'] + new_lines
  claim codes_in_file(result) == codes_in_file(file) + codes_in(new_lines)

  var new_file = List<u8>()
  new_file.reserve_exact(file.size + 1 + new_lines.size)
  new_file.extend(file)
  if file.last() is some(byte) and byte != '\n' { new_file.push('\n') }
  proof {
    last_line_ends(file)
    file_grows(new_file, new_lines)
  }

  new_file.extend(new_lines)
  new_file
}

// The numbers from `first` to `last`, which all follow the prefix in birds' names.
data Run { first: Int, last: Int }

// The birds that a part of the register already has.
data InUse { codes: List<Code>, numbered: List<Run>, hashes: List<u64>? }

fn read_in_use(
  file: [u8],
  palette: Palette,
  colors: Speller,
  prefix: [u8],
) -> (List<Code>, List<Run>) {
  proved require colors.words == palette.words()
  claim if succeeds { palette.words().spell_all(result.0, codes_in_file(file)) }

  texts = split(file)
  var parts = parallel.map(texts, text => read_part(text, palette, colors, prefix))
  spec read = parts

  var hashes = List<List<u64>?>()
  for at in 0..parts.size {
    invariant hashes.size == at and parts.size == read.size
    invariant every k in 0..parts.size {
      parts[k].codes == read[k].codes
        and read[k].hashes == if k < at { hashes[k] } else { parts[k].hashes }
    }

    hashes.push(parts[at].hashes.take())
  }

  check(file, palette, hashes)
  var codes = List<Code>(), numbered = parts.flat_map(part => part.numbered)
  codes.reserve_exact(parts.sum(part => part.codes.size))
  for at, part in parts {
    invariant palette.words().spell_all(codes, codes_in_parts(texts[..at]))

    codes.extend(part.codes)
  }

  numbered.sort_by_int(run => run.first)
  (codes, numbered)
}

simd fn read_part(part: [u8], palette: Palette, colors: Speller, prefix: [u8]) -> InUse {
  proved require colors.words == palette.words()
  claim result.hashes is none or palette.words().spell_all(result.codes, codes_in(part))

  var reader = Reader.new(part), codes = List<Code>(), numbered = List<Run>()
  codes.reserve(part.size / likely_line_size)
  spec var texts = List<List<u8>>()
  loop {
    invariant palette.words().spell_all(codes, texts)
      and texts + codes_in(reader.rest) == codes_in(part)

    entry = reader.next(palette, colors) else break
    codes.push(entry.worn)
    spec texts = texts + [entry.written]
    if number_in(entry.name, prefix) is some(number) { add_number(edit numbered, number) }
  }

  InUse { codes, numbered, hashes: reader.finish() }
}

// The file has to have been checked.
fn read_commented(file: [u8], palette: Palette) -> List<Code> {
  claim every worn: Code {
    result.has(worn) == comments.have_code(lines.unmarked(file), worn, palette)
  }

  texts = split(file)
  var codes = List<Code>()
  for at, found in parallel.map(texts, text => comments.codes_in(text, palette)) {
    invariant comments.are_codes_among(
      codes,
      texts[..at].flat_map(text => comments.words_in(text)),
      palette,
    )

    codes.extend(found)
  }

  codes
}

inline fn add_number(edit runs: List<Run>, number: Int) {
  if edit runs.last() is some(run) and run.last == number - 1 {
    run.last = number
  } else {
    runs.push(Run { first: number, last: number })
  }
}

// Returns none unless the name is one that `lines_for` could write.
inline fn number_in(name: [u8], prefix: [u8]) -> Int? {
  digits = try name.strip_prefix(prefix)
  if digits.first() == '0' { none } else { digits.parse_digits(10) }
}

// Names each bird with the prefix and the lowest number that's free. The runs have to be sorted.
fn lines_for(codes: [Code], colors: Speller, prefix: [u8], numbered: [Run]) -> List<u8> {
  proved require colors.words.marks.is_empty() and lines.is_unspaced(prefix)
  proved require every picked in codes { colors.words.can_write(picked) }
  claim colors.words.spell_all(codes, codes_in(result))
    and codes_in_file(result) == codes_in(result)

  var text = List<u8>(), number = 1, next_run = 0
  text.reserve(codes.size * (prefix.size + likely_line_size + colors.max_code_size()))
  for at, picked in codes {
    // The lines so far read back as their codes.
    invariant colors.words.spell_all(codes[..at], codes_in(text))

    while numbered.get(next_run) is some(run) and run.first == number {
      number = run.last + 1
      next_run += 1
    }

    spec before = text
    text.extend(prefix)
    text.extend_number(number, 10)
    text.push(' ')
    colors.write_line(picked, edit text)
    spec line = prefix + signed_decimal(number) + [' '] + colors.words.written(picked) + ['\n']
    prove text == before + line
    proof {
      new_line(prefix, number, colors.words, picked)
      codes_join(before, line)
      file_grows(before, line)
    }

    number += 1
  }

  text
}

// Reads a register, which is a text file with a line for each bird, such as `A17 R,O/G,B`.
part proofs/register

import masks
import ./code { Code }
import ./comments
import ./lines { Invalid, is_ended }
import ./notation { Words }
import ./palette { Palette }
import ./repeats
import ./speller { Speller }

// A large file is read in parts of about this size, on all the cores.
pub const part_size = 128 << 10

// This only decides how much room is set aside for lists.
pub const likely_line_size = 20

// What a register says: the codes as they're written, which are its lines' second words.
pub spec fn codes_in_file(file: [u8]) -> List<List<u8>> { codes_in(lines.unmarked(file)) }

pub spec fn codes_in(text: [u8]) -> List<List<u8>> {
  opaque
  text.parts('\n').flat_map(line => code_on(line))
}

pub spec fn code_on(line: [u8]) -> List<List<u8>> {
  words = line.word_list()
  if words.size >= 2 and words[0] != "#".bytes and words[1] != "#".bytes { [words[1]] } else { [] }
}

// The birds' names, which are the first words of the same lines.
pub spec fn names_in_file(file: [u8]) -> List<List<u8>> { names_in(lines.unmarked(file)) }

pub spec fn names_in(text: [u8]) -> List<List<u8>> {
  opaque
  text.parts('\n').flat_map(line => name_on(line))
}

pub spec fn name_on(line: [u8]) -> List<List<u8>> {
  if code_on(line).size == 0 { [] } else { [line.word_list()[0]] }
}

pub spec fn are_distinct(names: [[u8]]) -> Bool {
  every at, name in names {
    every earlier in 0..at { names[earlier] != name }
  }
}

// Cuts the file into parts that are whole lines.
pub fn split(file: [u8], size: Size = part_size) -> List<[u8]> {
  claim codes_in_parts(result) == codes_in_file(file)
  claim result.flat_map(part => comments.words_in(part)) == comments.words_in(lines.unmarked(file))

  var parts = List<[u8]>(), rest = lines.without_byte_order_mark(file)
  while not rest.is_empty() {
    invariant codes_in_parts(parts) + codes_in(rest) == codes_in_file(file)
    invariant parts.flat_map(part => comments.words_in(part)) + comments.words_in(rest)
      == comments.words_in(lines.unmarked(file))

    cut = min(size, rest.size)
    end = min(cut + rest[cut..].find_or_end('\n') + 1, rest.size)
    proof {
      codes_split(rest, end)
      comments.words_split(rest, end)
    }

    parts.push(rest[..end])
    rest = rest[end..]
  }

  parts
}

// A bird's name, its code as it's written, and its code. Old codes may overlap, or even be equal.
pub data Entry { name: [u8], written: [u8], worn: Code }

// Reads a part's birds in order.
pub type Reader {
  pub readonly rest: [u8],
  hashes: List<u64> = [],
  pub readonly has_failed: Bool = false,
}

pub fn Reader.new(part: [u8]) -> Reader {
  claim result.rest == part and not result.has_failed

  var reader = Reader { rest: part }
  reader.hashes.reserve(part.size / likely_line_size)
  reader
}

// Returns none at the end of the part, or at a mistake.
pub inline fn Reader.next(edit self, palette: Palette, speller: Speller) -> Entry? {
  proved require speller.words == palette.words()
  claim if result is some(entry) {
    palette.words().spell(entry.worn, entry.written)
      and codes_in(old @rest) == [entry.written] + codes_in(@rest)
  } else {
    @has_failed or codes_in(old @rest) == []
  }

  while not @rest.is_empty() {
    text = @rest
    if read_usual_line(text, speller) is some((entry, next_line)) {
      @hashes.push(repeats.hash_of(text, entry.name.size))
      @rest = text[next_line..]
      return entry
    }

    line = text[..text.find_or_end('\n')]
    @rest = text[min(line.size + 1, text.size)..]
    proof first_line(text, line.size)
    found = read_any_line(line, palette) catch _ {
      @has_failed = true  // `check` finds this mistake again, unless it comes to an earlier one.
      return none
    }

    if found is some(entry) {
      @hashes.push(repeats.hash_of(entry.name, entry.name.size))
      return entry
    }
  }

  none
}

// What was made of a part's birds, which can't be used until `check` has seen every part.
pub type Unchecked<T> {
  pub readonly found: T,
  pub readonly name_hashes: List<u64>?,  // This is none if the part has a mistake.
}

pub fn Reader.finish<T>(take self, take found: T) -> Unchecked<T> {
  claim (result.name_hashes is none) == old @has_failed and identical(result.found, old found)

  Unchecked { found, name_hashes: if @has_failed { none } else { take @hashes } }
}

// Nearly every line is a name in ASCII, one space and a code. This also returns where the next
// starts.
inline fn read_usual_line(text: [u8], speller: Speller) -> (Entry, Size)? {
  claim if result is some((entry, next_line)) {
    next_line <= text.size
      and speller.words.spell(entry.worn, entry.written)
      and codes_in(text) == [entry.written] + codes_in(text[next_line..])
  }

  name = text[..ascii_word_size(text)]
  if name.is_empty() or text.get(name.size) != ' ' or name == "#".bytes { return none }
  (worn, end, next_line) = try speller.read_last_word(text, name.size + 1)
  proof {
    usual_line(name, speller.words, worn, text[end..next_line])
    codes_split(text, next_line)
  }

  (Entry { name, written: text[name.size + 1..end], worn }, next_line)
}

// Returns none for a blank line or a comment.
pub fn read_any_line(line: [u8], palette: Palette) -> Entry? {
  claim if succeeds {
    if result is some(entry) {
      palette.words().spell(entry.worn, entry.written) and code_on(line) == [entry.written]
    } else {
      code_on(line) == []
    }
  }

  (name, written) = try name_and_code(line)
  Entry { name, written, worn: palette.parse_code(written) }
}

// Returns the line's two words, or none if it has no bird.
fn name_and_code(line: [u8]) -> (Str, Str)? {
  match lines.words_in_file(line) {
    [] => none
    [name, written] => (name, written)
    else => fail Invalid { message: "expected a bird's name and its code, as in: A17 R,O/G,B" }
  }
}

// Returns what was found in each part. Fails with the file's first mistake, if a part couldn't be
// read or two names are the same.
pub fn check<T>(file: [u8], palette: Palette, take parts: List<Unchecked<T>>) -> List<T> {
  claim if succeeds {
    result.size == old parts.size and every at, part in old parts {
      part.name_hashes is not none and identical(result[at], part.found)
    }
  }

  is_all_read = parts.all(part => part.name_hashes is not none)
  var found = List<T>(), hashes = List<List<u64>>()
  for part in take parts {
    found.push(take part.found)
    if take part.name_hashes is some(own) { hashes.push(own) }
  }

  if not is_all_read or repeats.has_repeat(hashes) { check_line_by_line(file, palette) }
  if not is_all_read {
    panic("a line that's refused in its part is refused in the whole file")
  }

  found
}

pub fn check_line_by_line(file: [u8], palette: Palette) {
  claim if succeeds { are_distinct(names_in_file(file)) }

  var names = Set<List<u8>>(), line_number = 0
  spec var seen = List<List<u8>>()
  for line in lines.without_byte_order_mark(file).split('\n') {
    invariant seen + _rest.remaining().flat_map(later => name_on(later)) == names_in_file(file)
    invariant are_distinct(seen) and every name in seen { names.has(name) }

    line_number += 1
    check_line(line, palette, edit names) catch e { fail e.on_line(line_number) }
    spec seen = seen + name_on(line)
  }
}

fn check_line(line: [u8], palette: Palette, edit names: Set<List<u8>>) {
  claim every name in old names { names.has(name) }
  claim if succeeds {
    every name in name_on(line) { names.has(name) and not (old names).has(name) }
  }

  // A repeated name is reported even if the code after it is bad too.
  (name, written) = name_and_code(line) else return
  if not names.add(name.bytes) {
    fail Invalid { message: "there's already a bird named '{name}'" }
  }

  _ = palette.parse_code(written)
}

// This stops short near the end of the text.
inline fn ascii_word_size(text: [u8]) -> Size {
  claim result <= text.size and every at in 0..result { text[at] > ' ' }

  var at: Size = 0
  while at <= text.size - 16 {
    window = text[at..][..16]
    ends = masks.bitmask_x16(k => (window[k] <= ' ') | (window[k] > '~'))
    if ends != 0 { return at + ends.trailing_zeros() }
    at += 16
  }

  at
}

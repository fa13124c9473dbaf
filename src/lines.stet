// The syntax that the plan, the register and a list of sightings share: lines of words.
part proofs/lines

// Input that can't be used, with the reason in the user's terms.
pub data Invalid { message: Text }

pub fn Invalid.on_line(self, line_number: Int) -> Invalid {
  Invalid { message: "line {line_number}: {@message}" }
}

pub fn without_byte_order_mark(file: [u8]) -> [u8] {
  claim result == unmarked(file)

  file.strip_prefix("\u{feff}") else file
}

pub spec fn unmarked(file: [u8]) -> [u8] {
  if file.size >= 3 and file[0] == 0xef and file[1] == 0xbb and file[2] == 0xbf {
    file[3..]
  } else {
    file
  }
}

// What follows a file's last line ending, or is all of a file that has none.
//
// Any bytes there get an ending before lines are added, so that nothing is joined to a new name.
// But some editors save an empty file as a lone byte-order mark, so that's no sign of a lost code.
pub table Tail         | needs_ending: Bool | may_be_cut_short: Bool {
  nothing              | false              | false
  lone_byte_order_mark | true               | false
  unended_line         | true               | true
}

pub fn tail_of(file: [u8]) -> Tail {
  if file.last() is none | some('\n') { return :nothing }
  if without_byte_order_mark(file).is_empty() { :lone_byte_order_mark } else { :unended_line }
}

// Returns the words that come before the line's comment, if it has one. Only a # that's a word by
// itself starts a comment, so a bird that's named #12 isn't skipped.
pub fn words_of(line: [u8]) -> List<Str> {
  claim if succeeds {
    is_before_comment(result.map(word => word.bytes), line.word_list())
  }

  text = line.utf8() else fail Invalid { message: "the line isn't UTF-8" }

  // This covers comments too. In a file whose lines end with a bare CR, one would hide the rest.
  for char in text.chars {
    if char != '\t' and char.is_unsafe_to_print() {
      fail Invalid { message: "the line has a control character" }
    }
  }

  var words = List<Str>()
  for word in text.words() {
    if word == "#" { break }
    words.push(word)
  }

  words
}

// Returns the words of a line of the plan or the register, which may end with a CR. An invisible
// character is refused in them, since it could make two names look the same, or two colors one.
pub fn words_in_file(line: [u8]) -> List<Str> {
  claim if succeeds {
    is_before_comment(result.map(word => word.bytes), line.word_list())
  }

  bare = line.strip_suffix("\r") else line
  prove bare.word_list() == line.word_list() by { space_after(bare, '\r') }

  words = words_of(bare)
  if bare.is_ascii() { return words }
  for word in words {
    if invisible_problem(word) is some(message) { fail Invalid { message } }
  }

  words
}

// The text has no space or control character, so it can be part of one word.
pub fn is_unbroken(text: Str) -> Bool {
  text.bytes.all(byte => not byte.is_space()) and text.chars.all(c => not c.is_unsafe_to_print())
}

// These look like a space, or like nothing at all.
pub table is_invisible(char: Char) -> Bool {
  '\u{a0}' or '\u{ad}' or '\u{1680}' or '\u{2000}'..='\u{200b}' => true
  '\u{202f}' or '\u{205f}' or '\u{2060}' or '\u{3000}' or '\u{feff}' => true
  else => false
}

// Names the first invisible character, if there is one.
pub fn invisible_problem(text: Str) -> Text? {
  claim (result is not none) == text.chars.any(is_invisible)

  for char in text.chars {
    invariant text.chars.any(is_invisible) == _rest.chars.any(is_invisible)

    if is_invisible(char) {
      return "there's an invisible character, U+{Int(char).hex(4).upper_ascii()}"
    }
  }

  none
}

pub spec fn is_before_comment(kept: [[u8]], words: [[u8]]) -> Bool {
  kept.size <= words.size
    and (every at, word in kept { word == words[at] and word != "#".bytes })
    and (kept.size == words.size or words[kept.size] == "#".bytes)
}

// Calls `handle` with the words of each line that has any, and adds the line's number to a failure.
pub fn each_numbered_line(file: [u8], handle: fn(Int, [Str]) fails Invalid) {
  var line_number = 0
  for line in without_byte_order_mark(file).split('\n') {
    line_number += 1
    {
      words = words_in_file(line)
      if not words.is_empty() { handle(line_number, words) }
    } catch e {
      fail e.on_line(line_number)
    }
  }
}

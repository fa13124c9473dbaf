// The syntax that the plan, the register and a list of sightings share: lines of words.
part proofs/lines

// Input that can't be used, with the reason in the user's terms.
pub data Invalid { message: Text }

pub fn Invalid.on_line(self, line_number: Int) -> Invalid {
  Invalid { message: "line {line_number}: {@message}" }
}

pub fn without_byte_order_mark(file: [u8]) -> [u8] {
  claim result == unmarked(file)

  file.strip_prefix("\u{feff}") else file
}

pub spec fn unmarked(file: [u8]) -> [u8] {
  if file.size >= 3 and file[0] == 0xef and file[1] == 0xbb and file[2] == 0xbf {
    file[3..]
  } else {
    file
  }
}

// Returns the words that come before the line's comment, if it has one. Only a # that's a word by
// itself starts a comment, so a bird that's named #12 isn't skipped.
pub fn words_of(line: [u8]) -> List<Str> {
  claim if succeeds {
    is_before_comment(result.map(word => word.bytes), line.word_list())
  }

  text = line.utf8() else fail Invalid { message: "the line isn't UTF-8" }

  // This covers comments too. In a file whose lines end with a bare CR, one would hide the rest.
  for char in text.chars {
    if char != '\t' and char.is_unsafe_to_print() {
      fail Invalid { message: "the line has a control character" }
    }
  }

  var words = List<Str>()
  for word in text.words() {
    if word == "#" { break }
    words.push(word)
  }

  words
}

pub spec fn is_before_comment(kept: [[u8]], words: [[u8]]) -> Bool {
  kept.size <= words.size
    and (every at, word in kept { word == words[at] and word != "#".bytes })
    and (kept.size == words.size or words[kept.size] == "#".bytes)
}

// Calls `handle` with the words of each line that has any, and adds the line's number to a failure.
pub fn each_numbered_line(file: [u8], handle: fn(Int, [Str]) fails Invalid) {
  var line_number = 0
  for line in without_byte_order_mark(file).split('\n') {
    line_number += 1
    {
      words = words_of(line.strip_suffix("\r") else line)
      if not words.is_empty() { handle(line_number, words) }
    } catch e {
      fail e.on_line(line_number)
    }
  }
}

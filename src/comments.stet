// The codes in a register's comments. They aren't birds, but some bird may be wearing them.
part proofs/comments

import ./code { Code }
import ./notation
import ./palette { Palette }

// Some word of a comment is this code, as it would be written for a bird.
pub spec fn have_code(text: [u8], worn: Code, palette: Palette) -> Bool {
  is_among(worn, words_in(text), palette)
}

pub spec fn words_in(text: [u8]) -> List<List<u8>> {
  opaque
  text.parts('\n').flat_map(line => words_on(line))
}

spec fn words_on(line: [u8]) -> List<List<u8>> {
  words = line.word_list()
  if words.find("#".bytes) is some(start) { words[start + 1..] } else { [] }
}

pub fn codes_in(text: [u8], palette: Palette) -> List<Code> {
  claim every worn: Code { result.has(worn) == have_code(text, worn, palette) }

  if not text.has('#') { return [] }
  var codes = List<Code>()
  spec var seen = List<List<u8>>()
  for line in text.split('\n') {
    invariant seen + _rest.remaining().flat_map(later => words_on(later)) == words_in(text)
    invariant are_codes_among(codes, seen, palette)

    if line.has('#') { add_codes_on(line, palette, edit codes) }
    spec seen = seen + words_on(line)
  }

  codes
}

spec fn is_among(worn: Code, words: [[u8]], palette: Palette) -> Bool {
  palette.words().can_write(worn) and words.has(palette.words().written(worn))
}

pub spec fn are_codes_among(codes: [Code], words: [[u8]], palette: Palette) -> Bool {
  every worn: Code { codes.has(worn) == is_among(worn, words, palette) }
}

fn add_codes_on(line: [u8], palette: Palette, edit codes: List<Code>) {
  claim every worn: Code {
    codes.has(worn) == ((old codes).has(worn) or is_among(worn, words_on(line), palette))
  }

  words = line.words().list()
  start = words.find("#".bytes) else return
  for at in start + 1..words.size {
    invariant every worn: Code {
      codes.has(worn)
        == ((old codes).has(worn) or is_among(worn, line.word_list()[start + 1..at], palette))
    }

    if as_code(words[at], palette) is some(worn) { codes.push(worn) }
  }
}

fn as_code(word: [u8], palette: Palette) -> Code? {
  claim every worn: Code { (result == worn) == palette.words().spell(worn, word) }

  // Most words are ruled out here, before a message is made for them.
  if not word.has('/') { return none }
  prove every worn: Code { is_utf8(palette.words().written(worn)) } by {
    notation.code_is_utf8(palette.words(), worn)
  }

  palette.parse_code(try word.utf8()) catch _ { return none }
}

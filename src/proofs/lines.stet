// Lemmas about lines and words.
part of lines

// The text is whole lines, so that more can follow it.
pub spec fn is_ended(text: [u8]) -> Bool { text.size == 0 or text[text.size - 1] == '\n' }

pub spec fn is_unspaced(word: [u8]) -> Bool {
  every byte in word { not byte.is_space() }
}

pub proof fn first_word(word: [u8], rest: [u8]) {
  require word.size > 0, is_unspaced(word), rest.size == 0 or rest[0].is_space()
  claim (word + rest).word_list() == [word] + rest.word_list()
}

pub proof fn space_before(space: u8, rest: [u8]) {
  require space.is_space()
  claim ([space] + rest).word_list() == rest.word_list()
}

pub proof fn space_after(line: [u8], space: u8) {
  require space.is_space()
  decreases line.size
  claim (line + [space]).word_list() == line.word_list()

  spec start = line.word_start(0)
  if start == line.size {} else {
    spec end = line.word_end(start + 1)
    space_after(line[end..], space)
  }
}

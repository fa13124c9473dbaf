// Lemmas about lines and words.
part of lines

// The text is whole lines, so that more can follow it.
pub spec fn is_ended(text: [u8]) -> Bool { text.size == 0 or text[text.size - 1] == '\n' }

pub spec fn is_unspaced(word: [u8]) -> Bool {
  every byte in word { not byte.is_space() }
}

pub proof fn first_word(word: [u8], rest: [u8]) {
  require word.size > 0, is_unspaced(word), rest.size == 0 or rest[0].is_space()
  claim (word + rest).word_list() == [word] + rest.word_list()

  spec text = word + rest
  prove text.word_start(0) == 0
  prove text.word_end(1) == word.size
  prove text[..word.size] == word and text[word.size..] == rest
}

pub proof fn space_before(space: u8, rest: [u8]) {
  require space.is_space()
  claim ([space] + rest).word_list() == rest.word_list()

  spec text = [space] + rest
  spec start = rest.word_start(0)
  prove every at in 0..rest.size { text[at + 1] == rest[at] }
  prove text.word_start(0) == start + 1
  if start < rest.size {
    spec end = rest.word_end(start + 1)
    prove text.word_end(start + 2) == end + 1
    prove text[start + 1..end + 1] == rest[start..end] and text[end + 1..] == rest[end..]
  }
}

pub proof fn space_after(line: [u8], space: u8) {
  require space.is_space()
  decreases line.size
  claim (line + [space]).word_list() == line.word_list()

  spec text = line + [space]
  spec start = line.word_start(0)
  if start == line.size {
    prove text.word_start(0) == text.size
  } else {
    spec end = line.word_end(start + 1)
    prove text.word_start(0) == start
    prove text.word_end(start + 1) == end
    prove text[start..end] == line[start..end] and text[end..] == line[end..] + [space]
    space_after(line[end..], space)
  }
}

// Lemmas about the codes and the names that a register's text has.
part of register

pub spec fn codes_in_parts(parts: [[u8]]) -> List<List<u8>> {
  if parts.size == 0 {
    []
  } else {
    codes_in_parts(parts[..parts.size - 1]) + codes_in(parts[parts.size - 1])
  }
}

pub proof fn nothing_has_no_codes() { claim codes_in([]) == [] }

proof fn lines_join(a: [u8], b: [u8]) {
  claim codes_in(a + ['\n'] + b) == codes_in(a) + codes_in(b)
  claim if not a.has('\n') { codes_in(a) == code_on(a) }
}

pub proof fn codes_join(a: [u8], b: [u8]) {
  require is_ended(a) or b.size == 0
  claim codes_in(a + b) == codes_in(a) + codes_in(b)

  nothing_has_no_codes()
  if a.size > 0 and b.size > 0 {
    spec lines_of_a = a[..a.size - 1]
    prove a == lines_of_a + ['\n'] + [] and a + b == lines_of_a + ['\n'] + b
  }
}

proof fn codes_split(text: [u8], at: Int) {
  require 0 < at <= text.size, at == text.size or text[at - 1] == '\n'
  claim codes_in(text) == codes_in(text[..at]) + codes_in(text[at..])

  codes_join(text[..at], text[at..])
}

proof fn first_line(text: [u8], end: Int) {
  require end == text.find_or_end('\n')
  claim codes_in(text) == code_on(text[..end]) + codes_in(text[min(end + 1, text.size)..])
}

pub proof fn usual_line(name: [u8], words: Words, worn: Code, ending: [u8]) {
  require name.size > 0, name != "#".bytes, lines.is_unspaced(name)
  require words.are_usable(), words.can_write(worn), ending == ['\n'] or ending == ['\r', '\n']
  claim codes_in(name + [' '] + words.written(worn) + ending) == [words.written(worn)]

  spec written = words.written(worn)
  spec bare = name + [' '] + written
  spec line = bare + ending[..ending.size - 1]
  notation.code_splits(words, worn)
  prove written.size >= 3
  lines.first_word(written, [])
  lines.space_before(' ', written)
  lines.first_word(name, [' '] + written)
  prove bare == name + ([' '] + written) and written + [] == written
  prove bare.word_list() == [name, written]
  lines.space_after(bare, '\r')
  prove line == bare or line == bare + ['\r']
  prove not line.has('\n') and code_on(line) == [written]
  prove bare + ending == line + ['\n'] + []
  lines_join(line, [])
  nothing_has_no_codes()
}

proof fn nothing_has_no_names() { claim names_in([]) == [] }

proof fn names_join(a: [u8], b: [u8]) {
  require is_ended(a)
  claim names_in(a + b) == names_in(a) + names_in(b)

  nothing_has_no_names()
  if a.size > 0 {
    spec lines_of_a = a[..a.size - 1]
    prove a == lines_of_a + ['\n'] + [] and a + b == lines_of_a + ['\n'] + b
  }
}

pub proof fn first_name(text: [u8], end: Int) {
  require end == text.find_or_end('\n')
  claim names_in(text) == name_on(text[..end]) + names_in(text[min(end + 1, text.size)..])
}

pub proof fn a_name_for_each_code(text: [u8]) {
  decreases text.size
  claim names_in(text).size == codes_in(text).size

  if text.size > 0 {
    spec end = text.find_or_end('\n')
    a_name_for_each_code(text[min(end + 1, text.size)..])
  }
}

// `below` starts with the line's ending, if it has one.
pub proof fn around_line(above: [u8], line: [u8], below: [u8]) {
  require is_ended(above), not line.has('\n'), below.size == 0 or below[0] == '\n'

  spec (text, rest) = (above + (line + below), below[min(1, below.size)..])
  claim names_in(text) == names_in(above) + name_on(line) + names_in(rest)
  claim codes_in(text) == codes_in(above) + code_on(line) + codes_in(rest)

  spec tail = line + below
  names_join(above, tail)
  codes_join(above, tail)
  first_name(tail, line.size)
  first_line(tail, line.size)
}

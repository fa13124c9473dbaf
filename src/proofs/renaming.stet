// Lemmas about replacing one of the names in a register's text.
part of renaming

spec fn is_name(name: [u8]) -> Bool {
  name.size > 0 and name != "#".bytes and lines.is_unspaced(name)
}

spec fn is_line_at(text: [u8], start: Int, line: [u8]) -> Bool {
  0 <= start <= text.size
    and is_ended(text[..start])
    and line == text[start..][..text[start..].find_or_end('\n')]
}

// The text with `word` in place of the `size` bytes at `start`.
spec fn spliced(text: [u8], start: Int, size: Int, word: [u8]) -> [u8] {
  require 0 <= start <= start + size <= text.size

  text[..start] + word + text[start + size..]
}

proof fn indent_is_skipped(indent: [u8], rest: [u8]) {
  require every byte in indent { byte.is_space() }
  decreases indent.size
  claim (indent + rest).word_list() == rest.word_list()

  if indent.size > 0 { indent_is_skipped(indent[1..], rest) }
}

proof fn line_renamed(line: [u8], old_name: [u8], new_name: [u8]) {
  require name_on(line) == [old_name], is_name(new_name)

  spec start = line.word_start(0)
  spec end = start + old_name.size
  claim end < line.size and line[start..end] == old_name and line[end].is_space()
  claim name_on(spliced(line, start, old_name.size, new_name)) == [new_name]
  claim code_on(spliced(line, start, old_name.size, new_name)) == code_on(line)

  // Each name is one word, and the same words follow it.
  prove line.word_list() == [old_name] + line[end..].word_list()
  lines.first_word(new_name, line[end..])
  indent_is_skipped(line[..start], new_name + line[end..])
}

proof fn text_renamed(text: [u8], line_start: Int, line: [u8], old_name: [u8], new_name: [u8]) {
  require is_line_at(text, line_start, line), name_on(line) == [old_name], is_name(new_name)

  spec start = line_start + line.word_start(0)
  spec end = start + old_name.size
  spec (names, at) = (names_in(text), names_in(text[..line_start]).size)
  claim end < text.size and text[start..end] == old_name and text[end].is_space()
  claim at < names.size and names[at] == old_name
  claim at < codes_in(text).size and code_on(line) == [codes_in(text)[at]]
  claim names_in(spliced(text, start, old_name.size, new_name))
    == names[..at] + [new_name] + names[at + 1..]
  claim codes_in(spliced(text, start, old_name.size, new_name)) == codes_in(text)

  line_renamed(line, old_name, new_name)
  spec (above, below) = (text[..line_start], text[line_start + line.size..])
  spec new_line = spliced(line, line.word_start(0), old_name.size, new_name)
  prove text == above + (line + below)
  prove spliced(text, start, old_name.size, new_name) == above + (new_line + below)
  register.around_line(above, line, below)
  register.around_line(above, new_line, below)
  register.a_name_for_each_code(above)
}

// The new name neither makes a byte-order mark at the start of the file, nor breaks one.
proof fn mark_is_kept(file: [u8], start: Int, size: Int, name: [u8]) {
  require 0 <= start <= start + size < lines.unmarked(file).size
  require start == 0 or lines.unmarked(file)[start - 1].is_space()
  require lines.unmarked(file)[start + size].is_space()
  require lines.unmarked(name) == name

  spec text = lines.unmarked(file)
  claim lines.unmarked(spliced(file, file.size - text.size + start, size, name))
    == spliced(text, start, size, name)
}

// Lemmas about adding lines to a register's text.
part of issuing

proof fn new_line(prefix: [u8], number: Int, words: Words, worn: Code) {
  require lines.is_unspaced(prefix), lines.unmarked(prefix) == prefix
  require words.are_usable(), words.can_write(worn)

  spec name = prefix + signed_decimal(number)
  spec line = name + [' '] + words.written(worn) + ['\n']
  claim codes_in(line) == [words.written(worn)] and codes_in_file(line) == [words.written(worn)]

  register.usual_line(name, words, worn, ['\n'])
}

proof fn last_line_ends(file: [u8]) {
  claim codes_in_file(file + ['\n']) == codes_in_file(file)

  prove lines.unmarked(file + ['\n']) == lines.unmarked(file) + ['\n'] + []

  register.nothing_has_no_codes()
}

proof fn file_grows(file: [u8], more: [u8]) {
  require is_ended(file), codes_in_file(more) == codes_in(more)
  claim codes_in_file(file + more) == codes_in_file(file) + codes_in(more)

  if file.size > 0 { register.codes_join(lines.unmarked(file), more) }
}

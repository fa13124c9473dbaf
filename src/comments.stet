// The codes in a register's comments. They aren't birds, but some bird may be wearing them.
import ./code { Code }
import ./palette { Palette }

// Some word of a comment is this code, as it would be written for a bird.
pub spec fn have_code(text: [u8], worn: Code, palette: Palette) -> Bool {
  palette.words().can_write(worn) and words_in(text).has(palette.words().written(worn))
}

pub spec fn words_in(text: [u8]) -> List<List<u8>> {
  opaque
  text.parts('\n').flat_map(line => words_on(line))
}

spec fn words_on(line: [u8]) -> List<List<u8>> {
  words = line.word_list()
  if words.find("#".bytes) is some(mark) { words[mark + 1..] } else { [] }
}

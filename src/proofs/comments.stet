// Lemmas about the words that a text's comments have.
part of comments

pub proof fn nothing_has_no_words() { claim words_in([]) == [] }

pub proof fn words_split(text: [u8], at: Int) {
  require 0 < at <= text.size, at == text.size or text[at - 1] == '\n'
  claim words_in(text) == words_in(text[..at]) + words_in(text[at..])

  nothing_has_no_words()
  if at < text.size {
    spec above = text[..at - 1]
    prove text[..at] == above + ['\n'] + [] and text == above + ['\n'] + text[at..]
  }
}

// Lemmas that take a written code apart again.
part of notation

pub proof fn words_are_usable(words: Words, symbol: u8) {
  require words.are_usable()
  claim words.of(symbol).size == 0 or is_word(words.of(symbol))
}

pub proof fn same_top_bands(words: Words, a: Leg, b: Leg, count: code.BandCount) {
  require every at in 0..count { band_at(a, at) == band_at(b, at) }
  claim words.with_commas(a, count) == words.with_commas(b, count)

  if count > 0 { same_top_bands(words, a, b, count - 1) }
}

pub proof fn leg_is_written(words: Words, leg: Leg, count: Int) {
  require 1 <= count <= 4
  require every at in 0..4 {
    if at < count { words.of(band_at(leg, at)).size > 0 } else { band_at(leg, at) == no_band }
  }

  claim words.can_write_leg(leg)
  claim words.written_leg(leg)
    == words.with_commas(leg, count - 1) + words.of(band_at(leg, count - 1))

  prove band_count(leg) == count
}

// A written leg splits at its commas into its bands' words.
pub proof fn leg_splits(words: Words, leg: Leg) {
  require words.are_usable(), words.can_write_leg(leg)

  spec text = words.written_leg(leg)
  claim text.size > 0 and every byte in text { byte > ' ' and byte != '/' }
  claim (text == bare_leg.bytes) == (leg == 0)
  claim if leg != 0 {
    text.parts(',').size == band_count(leg)
      and every at in 0..band_count(leg) { text.parts(',')[at] == words.of(band_at(leg, at)) }
  }

  unfold words.written_leg(leg)
  if leg != 0 {
    spec last = words.of(band_at(leg, band_count(leg) - 1))
    top_splits(words, leg, band_count(leg) - 1, last)
    parts_one(last, ',')
  }
}

proof fn top_splits(words: Words, leg: Leg, count: code.BandCount, rest: [u8]) {
  require words.are_usable()

  spec split = (words.with_commas(leg, count) + rest).parts(',')
  claim every byte in words.with_commas(leg, count) { byte > ' ' and byte != '/' }
  claim split.size == count + rest.parts(',').size and split[count..] == rest.parts(',')
  claim every at in 0..count { split[at] == words.of(band_at(leg, at)) }

  if count > 0 {
    spec word = words.of(band_at(leg, count - 1))
    words_are_usable(words, band_at(leg, count - 1))
    parts_join(word, ',', rest)
    top_splits(words, leg, count - 1, word + [','] + rest)
    prove words.with_commas(leg, count) + rest
      == words.with_commas(leg, count - 1) + (word + [','] + rest)
  }
}

// A written code splits at its slash into its legs.
pub proof fn code_splits(words: Words, worn: Code) {
  require words.are_usable(), words.can_write(worn)

  spec (left, right) = (words.written_leg(left_leg(worn)), words.written_leg(right_leg(worn)))
  claim words.written(worn).parts('/') == [left, right] and left.size > 0 and right.size > 0
  claim every byte in words.written(worn) { byte > ' ' }

  leg_splits(words, left_leg(worn))
  leg_splits(words, right_leg(worn))
  parts_join(left, '/', right)
}

pub proof fn same_parts(a: [u8], b: [u8], separator: u8) {
  require a.parts(separator) == b.parts(separator)
  claim a == b

  parts_rejoin(a, a.parts(separator), [separator])
  parts_rejoin(b, b.parts(separator), [separator])
}

pub proof fn code_is_utf8(words: Words, worn: Code) {
  claim is_utf8(words.written(worn))

  // A code is its two legs, with a slash between them.
  leg_is_utf8(words, left_leg(worn))
  leg_is_utf8(words, right_leg(worn))
}

proof fn leg_is_utf8(words: Words, leg: Leg) {
  claim is_utf8(words.written_leg(leg))

  if band_count(leg) > 0 {
    spec last = band_count(leg) - 1
    bands_are_utf8(words, leg, last)
    utf8_join(words.with_commas(leg, last), words.of(band_at(leg, last)))
  }
}

proof fn bands_are_utf8(words: Words, leg: Leg, count: code.BandCount) {
  claim is_utf8(words.with_commas(leg, count))

  if count > 0 {
    bands_are_utf8(words, leg, count - 1)
    utf8_join(words.with_commas(leg, count - 1), words.of(band_at(leg, count - 1)))
  }
}

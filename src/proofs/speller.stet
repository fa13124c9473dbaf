// Why the words of bytes that the speller handles stand for the names that they should.
part of speller

// The text from `start` to `end` is how this leg is written.
spec fn Speller.has_leg(self, text: [u8], start: Int, end: Int, leg: Leg) -> Bool {
  0 <= start <= end <= text.size
    and @words.can_write_leg(leg)
    and text[start..end] == @words.written_leg(leg)
}

// The two words have the name's bytes, and then zeros.
spec fn is_packed(name: [u8], low: u64, high: u64) -> Bool {
  0 <= name.size < lookahead and every k in 0..8 {
    byte_of(low, k) == (name.get(k) else 0) and byte_of(high, k) == (name.get(k + 8) else 0)
  }
}

proof fn packing_is_unique(a: [u8], b: [u8], low: u64, high: u64) {
  require is_packed(a, low, high), is_packed(b, low, high), not a.has(0), not b.has(0)
  claim a == b and (low == 0 or a.size > 0)
}

// The word begins with the letters of the leg's bands, with commas between them.
spec fn Speller.has_letters(self, word: u64, leg: Leg, count: Int) -> Bool {
  1 <= count <= 4
    and (every k in 0..3 { k + 1 >= count or byte_of(word, 2 * k + 1) == ',' })
    and every k in 0..4 {
      if k < count {
        @words.of(band_at(leg, k)) == [byte_of(word, 2 * k)]
      } else {
        band_at(leg, k) == 0
      }
    }
}

proof fn first_symbols(symbols: u32, count: Int) {
  require 1 <= count <= 4

  spec unused = u32(u64(0xffff_ffff) >> (8 * count))
  claim every k in 0..4 {
    band_at(symbols & ~unused, k) == if k < count { band_at(symbols, k) } else { 0 }
  } by bits

  claim has_zero_byte(symbols | unused)
    or every k in 0..4 { k >= count or band_at(symbols, k) != 0 } by bits
}

proof fn letters_are_leg(speller: Speller, text: [u8], at: Size, leg: Leg, count: Int) {
  require at + 8 <= text.size, speller.has_letters(text.load_le64(at), leg, count)
  claim speller.has_leg(text, at, at + 2 * count - 1, leg)

  spec words = speller.words
  loaded_word_has_bytes(text, at)
  notation.leg_is_written(words, leg, count)
  prove every k in 0..count { text[at..at + 2 * k] == words.with_commas(leg, k) }
  prove text[at..at + 2 * count - 1] == text[at..at + 2 * count - 2] + [text[at + 2 * (count - 1)]]
}

// The leg without its top `count` bands.
spec fn bands_from(leg: Leg, count: code.BandCount) -> Leg { u32.wrap(u64(leg) << (8 * count)) }

proof fn next_band(leg: Leg, done: code.BandCount) {
  claim (bands_from(leg, done) == 0) == (done >= code.band_count(leg)) by bits
  claim if done < 4 {
    bands_from(leg, done) >> 24 == band_at(leg, done)
      and bands_from(leg, done) <<% 8 == bands_from(leg, done + 1)
  } by bits
}

// How codes are written, for the claims of the code that reads and writes them. None of this runs.
part proofs/notation

import ./code { Code, Leg, band_at, band_count, left_leg, no_band, right_leg }
import ./palette { bare_leg }

// The word for each *symbol*. Color n's is names[n - 1], and the wildcards count down from 255.
pub spec data Words { names: List<Text>, wildcards: List<Text> }

// This is empty if the symbol has no word.
pub spec fn Words.of(self, symbol: u8) -> [u8] {
  if symbol == no_band { return [] }
  if 255 - symbol < @wildcards.size { return @wildcards[255 - symbol].bytes }
  if symbol <= @names.size { @names[symbol - 1].bytes } else { [] }
}

// No word could be taken for a bare leg, or for a separator.
pub spec fn Words.are_usable(self) -> Bool {
  (every name in @names { is_word(name) }) and every wildcard in @wildcards { is_word(wildcard) }
}

pub spec fn is_word(word: [u8]) -> Bool {
  word.size > 0
    and word != bare_leg.bytes
    and every byte in word { byte > ' ' and byte != ',' and byte != '/' }
}

// The leg has no gaps, and there's a word for each of its bands.
pub spec fn Words.can_write_leg(self, leg: Leg) -> Bool {
  every at in 0..4 { at >= band_count(leg) or @of(band_at(leg, at)).size > 0 }
}

pub spec fn Words.can_write(self, worn: Code) -> Bool {
  @can_write_leg(left_leg(worn)) and @can_write_leg(right_leg(worn))
}

// The text is how this code is written, as in R,O/G,B or R/none.
pub spec fn Words.spell(self, worn: Code, text: [u8]) -> Bool {
  @can_write(worn) and text == @written(worn)
}

pub spec fn Words.spell_all(self, codes: [Code], texts: [[u8]]) -> Bool {
  codes.size == texts.size and every at, worn in codes { @spell(worn, texts[at]) }
}

pub spec fn Words.written(self, worn: Code) -> [u8] {
  @written_leg(left_leg(worn)) + ['/'] + @written_leg(right_leg(worn))
}

pub spec fn Words.written_leg(self, leg: Leg) -> [u8] {
  opaque
  count = band_count(leg)
  if count == 0 {
    bare_leg.bytes
  } else {
    @with_commas(leg, count - 1) + @of(band_at(leg, count - 1))
  }
}

// The words for the leg's top bands, each with a comma after it.
pub spec fn Words.with_commas(self, leg: Leg, count: code.BandCount) -> [u8] {
  if count == 0 {
    []
  } else {
    @with_commas(leg, count - 1) + @of(band_at(leg, count - 1)) + [',']
  }
}

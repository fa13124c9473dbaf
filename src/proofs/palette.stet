// Why a written code has only one reading.
part of palette

// No two codes are written alike, so whichever reader accepts a text gives the same code.
pub proof fn spelling_is_unique(palette: Palette, a: Code, b: Code, text: [u8]) {
  require palette.words().spell(a, text), palette.words().spell(b, text)
  claim a == b

  notation.code_splits(palette.words(), a)
  notation.code_splits(palette.words(), b)
  leg_is_unique(palette, code.left_leg(a), code.left_leg(b))
  leg_is_unique(palette, code.right_leg(a), code.right_leg(b))
}

proof fn leg_is_unique(palette: Palette, a: Leg, b: Leg) {
  spec text = palette.words().written_leg(a)

  require palette.words().can_write_leg(a), palette.words().can_write_leg(b)
  require palette.words().written_leg(b) == text

  claim a == b

  leg_by_names(palette, a, text)
  leg_by_names(palette, b, text)
  if text != bare_leg.bytes { names_decide(palette, a, b, text.parts(',')) }
}

pub spec fn Palette.is_named(self, color: Color, name: [u8]) -> Bool {
  0 < color <= @names.size and @names[color - 1].bytes == name
}

// The leg's bands have just these names.
spec fn Palette.has_names(self, leg: Leg, names: [[u8]]) -> Bool {
  names.size <= leg_slots and every at in 0..4 {
    if at < names.size {
      @is_named(code.band_at(leg, at), names[at])
    } else {
      code.band_at(leg, at) == no_band
    }
  }
}

pub proof fn names_are_distinct(palette: Palette) {
  claim every a in 0..palette.names.size {
    every b in 0..palette.names.size {
      if palette.names[a].bytes == palette.names[b].bytes { a == b }
    }
  }
}

proof fn names_decide(palette: Palette, a: Leg, b: Leg, names: [[u8]]) {
  require palette.has_names(a, names), palette.has_names(b, names)
  claim a == b
}

proof fn leg_by_names(palette: Palette, leg: Leg, text: [u8]) {
  spec words = palette.words()
  claim (words.can_write_leg(leg) and text == words.written_leg(leg))
    == if text == bare_leg.bytes { leg == 0 } else { palette.has_names(leg, text.parts(',')) }

  code.what_count_says(leg)
  if words.can_write_leg(leg) { notation.leg_splits(words, leg) }
  if text != bare_leg.bytes and palette.has_names(leg, text.parts(',')) {
    prove code.band_count(leg) == text.parts(',').size
    prove words.can_write_leg(leg)
    notation.same_parts(text, words.written_leg(leg), ',')
  }
}

// Why patterns mean what a sighting's text says.
part of sighting

pub spec fn Pattern.is_valid(self, color_count: Int) -> Bool {
  @on(0).is_valid(color_count) and @on(1).is_valid(color_count)
}

pub spec fn LegPattern.is_hidden(self, at: Height) -> Bool { band_at(@hidden, at) != 0 }
pub spec fn LegPattern.is_unread(self, at: Height) -> Bool { band_at(@unread, at) != 0 }

pub spec fn LegPattern.is_empty(self, at: Height) -> Bool {
  not @is_hidden(at) and not @is_unread(at) and band_at(@colors, at) == no_band
}

pub spec fn LegPattern.shows(self, at: Height, color: Color) -> Bool {
  @is_hidden(at) or if @is_unread(at) { color != no_band } else { color == band_at(@colors, at) }
}

pub spec fn LegPattern.fits(self, leg: Leg) -> Bool {
  every at in 0..4 { @shows(at, band_at(leg, at)) }
}

// Each slot has one meaning. The bands come first, and the slots below are all empty or all hidden.
pub spec fn LegPattern.is_valid(self, color_count: Int) -> Bool {
  @has_whole_masks()
    and (every at in 0..4 { band_at(@colors, at) <= color_count })
    and every at in 0..3 {
      (not @is_empty(at) or @is_empty(at + 1)) and (not @is_hidden(at) or @is_hidden(at + 1))
    }
}

pub spec fn LegPattern.has_whole_masks(self) -> Bool {
  every at in 0..4 {
    spec (color, unread, hidden) =
      (band_at(@colors, at), band_at(@unread, at), band_at(@hidden, at))
    unread == 0 and hidden == 0
      or color == 0 and (unread == 0xff and hidden == 0 or unread == 0 and hidden == 0xff)
  }
}

pub proof fn fits_by_leg(seen: Pattern, form: Code) {
  require seen.on(0).has_whole_masks(), seen.on(1).has_whole_masks()
  claim seen.fits(form)
    == (seen.on(0).fits(code.left_leg(form)) and seen.on(1).fits(code.right_leg(form))) by bits
}

spec fn stand_for_leg(patterns: [LegPattern], text: [u8], palette: Palette) -> Bool {
  (every seen in patterns { seen.is_valid(palette.size()) }) and every leg: Leg {
    if is_gapless(leg) {
      (any seen in patterns { seen.fits(leg) }) == describes_leg(text, leg, palette)
    }
  }
}

proof fn legs_stand_for(
  patterns: [Pattern],
  lefts: [LegPattern],
  rights: [LegPattern],
  text: [u8],
  palette: Palette,
) {
  require text.parts('/') is [left, right]
    and stand_for_leg(lefts, left, palette)
    and stand_for_leg(rights, right, palette)
  require every seen in patterns { lefts.has(seen.on(0)) and rights.has(seen.on(1)) }
  require every on_left in lefts {
    every on_right in rights {
      any seen in patterns { seen.on(0) == on_left and seen.on(1) == on_right }
    }
  }

  claim stand_for(patterns, text, palette)

  prove every seen in patterns {
    every form: Code {
      seen.fits(form)
        == (seen.on(0).fits(code.left_leg(form)) and seen.on(1).fits(code.right_leg(form)))
    }
  } by {
    fits_by_leg(seen, form)
  }

  prove every form: Code {
    (any seen in patterns { seen.fits(form) })
      == ((any seen in lefts { seen.fits(code.left_leg(form)) })
        and any seen in rights { seen.fits(code.right_leg(form)) })
  }
}

spec fn Top.is_valid(self, color_count: Int) -> Bool {
  every at in 0..4 {
    spec (color, unread) = (band_at(@pattern.colors, at), band_at(@pattern.unread, at))
    not @pattern.is_hidden(at)
      and color <= color_count
      and if at < @size and color == 0 {
        unread == 0xff
      } else {
        unread == 0 and (at < @size or color == 0)
      }
  }
}

spec fn Top.fits(self, leg: Leg) -> Bool {
  every at in 0..4 { at >= @size or @pattern.shows(at, band_at(leg, at)) }
}

spec fn are_valid(tops: [Top], color_count: Int) -> Bool {
  every top in tops { top.is_valid(color_count) }
}

spec fn has_top(leg: Leg, count: Int) -> Bool { is_gapless(leg) and 0 <= count <= band_count(leg) }

// One of the tops fits just the leg's first `count` bands.
spec fn ends_at(tops: [Top], leg: Leg, count: Int) -> Bool {
  any top in tops { top.size == count and top.fits(leg) }
}

// One fits that many, or fewer.
spec fn ends_by(tops: [Top], leg: Leg, count: Int) -> Bool {
  any top in tops { top.size <= count and top.fits(leg) }
}

// None stands for a band that's unread.
spec fn is_note(seen: Color?, color_count: Int) -> Bool {
  if seen is some(color) { 0 < color <= color_count } else { true }
}

spec fn is_noted(band: Color, seen: Color?) -> Bool {
  if seen is some(color) { band == color } else { band != no_band }
}

spec fn add_band(tops: [Top], longer: [Top], seen: Color?) -> Bool {
  every leg: Leg {
    every count in 0..5 {
      ends_at(longer, leg, count)
        == (count > 0 and ends_at(tops, leg, count - 1) and is_noted(band_at(leg, count - 1), seen))
    }
  }
}

// The tops say what these notes do.
spec fn follow(tops: [Top], is_below_hidden: Bool, notes: [[u8]], palette: Palette) -> Bool {
  are_valid(tops, palette.size()) and every leg: Leg {
    every count in 0..5 {
      if has_top(leg, count) {
        describes_top(notes, leg, count, palette)
          == if is_below_hidden { ends_by(tops, leg, count) } else { ends_at(tops, leg, count) }
      }
    }
  }
}

proof fn band_follows(
  tops: [Top],
  longer: [Top],
  seen: Color?,
  notes: [[u8]],
  word: [u8],
  palette: Palette,
) {
  require follow(tops, false, notes, palette),
    add_band(tops, longer, seen),
    are_valid(longer, palette.size())
  require word != "*".bytes,
    if seen is some(color) {
      word != "?".bytes and palette.is_named(color, word)
    } else {
      word == "?".bytes
    }

  claim follow(longer, false, notes + [word], palette)
}

proof fn top_is_finished(top: Top, is_below_hidden: Bool, color_count: Int) {
  require top.is_valid(color_count)

  spec seen = top.finished(is_below_hidden)
  claim seen.is_valid(color_count)
  claim every leg: Leg {
    if is_gapless(leg) {
      seen.fits(leg)
        == (top.fits(leg)
          and if is_below_hidden {
            top.size <= band_count(leg)
          } else {
            top.size == band_count(leg)
          })
    }
  } by {
    code.what_count_says(leg)
    cases top.size
  }
}

proof fn tops_stand_for(
  patterns: [LegPattern],
  tops: [Top],
  is_below_hidden: Bool,
  text: [u8],
  palette: Palette,
) {
  require text != bare_leg.bytes, follow(tops, is_below_hidden, text.parts(','), palette)
  require patterns.size == tops.size,
    every at, top in tops { patterns[at] == top.finished(is_below_hidden) }
  claim stand_for_leg(patterns, text, palette)

  prove every leg: Leg {
    if is_gapless(leg) {
      (any seen in patterns { seen.fits(leg) }) == describes_leg(text, leg, palette)
    }
  } by {
    code.what_count_says(leg)
    prove every at, top in tops {
      patterns[at].fits(leg)
        == (top.fits(leg)
          and if is_below_hidden {
            top.size <= band_count(leg)
          } else {
            top.size == band_count(leg)
          })
    } by {
      top_is_finished(top, is_below_hidden, palette.size())
    }
  }
}

const unread_symbol = 255
const star_symbol = 254

spec fn has_star_by(symbols: Leg, at: Height) -> Bool {
  any k in 0..4 { k <= at and band_at(symbols, k) == star_symbol }
}

pub spec fn is_pattern_of(seen: LegPattern, symbols: Leg) -> Bool {
  every at in 0..4 {
    spec symbol = band_at(symbols, at)
    band_at(seen.colors, at) == (if symbol < star_symbol { symbol } else { 0 })
      and band_at(seen.unread, at) == (if symbol == unread_symbol { 0xff } else { 0 })
      and band_at(seen.hidden, at) == (if has_star_by(symbols, at) { 0xff } else { 0 })
      and (at == 0 or not has_star_by(symbols, at - 1) or symbol == 0)
  }
}

pub spec fn words_with_wildcards(palette: Palette) -> Words {
  Words { names: palette.names, wildcards }
}

// The pattern that's made from a speller's symbols means what their text does.
pub proof fn symbols_stand_for(seen: Pattern, symbols: Code, text: [u8], palette: Palette) {
  require words_with_wildcards(palette).spell(symbols, text)
  require is_pattern_of(seen.on(0), code.left_leg(symbols)),
    is_pattern_of(seen.on(1), code.right_leg(symbols))
  claim stand_for([seen], text, palette)

  notation.code_splits(words_with_wildcards(palette), symbols)
  symbols_stand_for_leg(seen.on(0), code.left_leg(symbols), palette)
  legs_stand_for([seen], [seen.on(0)], [seen.on(1)], text, palette)
}

// These are the words for the leg's symbols.
spec fn are_notes_of(notes: [[u8]], symbols: Leg, palette: Palette) -> Bool {
  notes.size <= 4 and every at, note in notes {
    spec symbol = band_at(symbols, at)
    (note == "?".bytes) == (symbol == unread_symbol)
      and (note == "*".bytes) == (symbol == star_symbol)
      and (symbol >= star_symbol or palette.is_named(symbol, note))
  }
}

proof fn symbols_stand_for_leg(seen: LegPattern, symbols: Leg, palette: Palette) {
  spec words = words_with_wildcards(palette)

  require words.can_write_leg(symbols), is_pattern_of(seen, symbols)

  claim stand_for_leg([seen], words.written_leg(symbols), palette)

  spec notes = words.written_leg(symbols).parts(',')
  spec count = band_count(symbols)
  notation.leg_splits(words, symbols)
  code.what_count_says(symbols)
  prove is_gapless(symbols)
  shape_of_symbols(seen, symbols)
  prove seen.is_valid(palette.size())
  if symbols != 0 {
    prove are_notes_of(notes, symbols, palette)
    prove every leg: Leg {
      if is_gapless(leg) {
        seen.fits(leg) == describes_top(notes, leg, band_count(leg), palette)
      }
    } by {
      code.what_count_says(leg)
      if band_at(symbols, count - 1) == star_symbol {
        plain_notes_describe(seen, symbols, notes[..count - 1], leg, palette)
        prove describes_top(notes, leg, band_count(leg), palette)
          == any fewer in 0..band_count(leg) + 1 {
            describes_top(notes[..count - 1], leg, fewer, palette)
          }

        prove seen.fits(leg)
          == (count - 1 <= band_count(leg)
            and describes_top(notes[..count - 1], leg, count - 1, palette))
      } else {
        plain_notes_describe(seen, symbols, notes, leg, palette)
      }
    }
  }
}

spec fn fits_top(seen: LegPattern, leg: Leg, count: Int) -> Bool {
  count <= band_count(leg) and every at in 0..4 { at >= count or seen.shows(at, band_at(leg, at)) }
}

proof fn shape_of_symbols(seen: LegPattern, symbols: Leg) {
  require is_gapless(symbols), is_pattern_of(seen, symbols)

  spec count = band_count(symbols)
  claim seen.is_valid(255) by bits
  claim every at in 0..4 { at + 1 >= count or band_at(symbols, at) != star_symbol } by bits
  claim every leg: Leg {
    if is_gapless(leg) {
      seen.fits(leg)
        == if has_star_by(symbols, 3) {
          fits_top(seen, leg, count - 1)
        } else {
          count == band_count(leg) and fits_top(seen, leg, count)
        }
    }
  } by bits
}

proof fn plain_notes_describe(
  seen: LegPattern,
  symbols: Leg,
  notes: [[u8]],
  leg: Leg,
  palette: Palette,
) {
  require is_pattern_of(seen, symbols), are_notes_of(notes, symbols, palette), is_gapless(leg)
  require every at in 0..notes.size { band_at(symbols, at) != star_symbol }
  decreases notes.size
  claim every count in 0..band_count(leg) + 1 {
    describes_top(notes, leg, count, palette)
      == (count == notes.size and fits_top(seen, leg, count))
  }

  code.what_count_says(leg)
  if notes.size > 0 {
    spec last = notes.size - 1
    names_are_distinct(palette)
    plain_notes_describe(seen, symbols, notes[..last], leg, palette)
    prove last >= band_count(leg)
      or seen.shows(last, band_at(leg, last))
        == (notes[last] == "?".bytes or palette.is_named(band_at(leg, last), notes[last]))
  }
}

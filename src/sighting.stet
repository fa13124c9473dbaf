// A sighting, which may be partial. It's written like a code, with ? for a band whose color wasn't
// made out, and * for a stretch of leg that wasn't seen and may have any number of bands.
part proofs/sighting

import ./code {
  BandCount, Code, Color, Height, Leg, band_at, band_count, is_gapless, leg_slots, no_band,
}
import ./notation { Words }
import ./palette { Palette, bare_leg, names_are_distinct, split_legs, too_many_bands }

// What a sighting's text means: a bird that looks like this form could have been written down so.
pub spec fn describes(text: [u8], form: Code, palette: Palette) -> Bool {
  text.parts('/') is [left, right]
    and describes_leg(left, code.left_leg(form), palette)
    and describes_leg(right, code.right_leg(form), palette)
}

spec fn describes_leg(text: [u8], leg: Leg, palette: Palette) -> Bool {
  if text == bare_leg.bytes {
    leg == 0
  } else {
    describes_top(text.parts(','), leg, band_count(leg), palette)
  }
}

// The notes account for just the leg's top `count` bands.
spec fn describes_top(notes: [[u8]], leg: Leg, count: Int, palette: Palette) -> Bool {
  decreases notes.size

  if notes.size == 0 { return count == 0 }
  (above, last) = (notes[..notes.size - 1], notes[notes.size - 1])
  if last == "*".bytes {
    return any fewer in 0..count + 1 { describes_top(above, leg, fewer, palette) }
  }

  0 < count <= leg_slots
    and (last == "?".bytes or palette.is_named(band_at(leg, count - 1), last))
    and describes_top(above, leg, count - 1, palette)
}

// Between them, the patterns fit just the forms that the text describes.
pub spec fn stand_for(patterns: [Pattern], text: [u8], palette: Palette) -> Bool {
  (every seen in patterns { seen.is_valid(palette.size()) }) and every form: Code {
    if is_gapless(code.left_leg(form)) and is_gapless(code.right_leg(form)) {
      (any seen in patterns { seen.fits(form) }) == describes(text, form, palette)
    }
  }
}

// What was seen in each slot. A slot whose byte is set in `unread` has a band of any color, and one
// that's set in `hidden` may also be empty. The others have what's in `colors`.
pub data Pattern { colors: Code = 0, unread: u64 = 0, hidden: u64 = 0 }

pub inline fn Pattern.known(self) -> u64 { ~(@unread | @hidden) }

pub inline fn Pattern.fits(self, form: Code) -> Bool {
  form & @known() == @colors and code.empty_slots(form) & @unread == 0
}

// A speller that's given these reads ? as 255 and * as 254.
pub const wildcards: List<Text> = ["?", "*"]

// Takes a sighting as a speller read it. Returns none if a hidden stretch has something below it.
pub inline fn pattern_of(symbols: Code) -> Pattern? {
  claim if result is some(seen) {
    is_pattern_of(seen.on(0), code.left_leg(symbols))
      and is_pattern_of(seen.on(1), code.right_leg(symbols))
  } by bits

  unread = code.empty_slots(~symbols)
  stars = code.empty_slots(~symbols ^ 0x0101_0101_0101_0101)
  next = (stars >> 8) & 0x00ff_ffff_00ff_ffff
  below = next | ((next >> 8) & 0x0000_ffff_0000_ffff) | ((next >> 16) & 0x0000_00ff_0000_00ff)
  if symbols & below != 0 { return none }
  Pattern { colors: symbols & ~(unread | stars), unread, hidden: stars | below }
}

// A form fits a sighting if it fits any of these. There's only one, unless a hidden stretch has
// something below it, and then there's one for each number of bands that it could hide.
pub fn parse(text: Str, palette: Palette) -> List<Pattern> {
  claim if succeeds { stand_for(result, text, palette) }

  (left, right) = split_legs(text)
  (lefts, rights) = (parse_leg(left, palette), parse_leg(right, palette))
  patterns = lefts.flat_map(on_left => rights.map(on_right => join(on_left, on_right)))
  prove every seen in patterns { lefts.has(seen.on(0)) and rights.has(seen.on(1)) }

  proof legs_stand_for(patterns, lefts, rights, text, palette)
  patterns
}

// One leg of a pattern.
pub data LegPattern { colors: Leg = 0, unread: Leg = 0, hidden: Leg = 0 }

pub inline fn Pattern.on(self, side: code.Side) -> LegPattern {
  LegPattern {
    colors: code.leg_on(@colors, side),
    unread: code.leg_on(@unread, side),
    hidden: code.leg_on(@hidden, side),
  }
}

fn join(left: LegPattern, right: LegPattern) -> Pattern {
  claim result.on(0) == left and result.on(1) == right by bits

  Pattern {
    colors: code.join(left.colors, right.colors),
    unread: code.join(left.unread, right.unread),
    hidden: code.join(left.hidden, right.hidden),
  }
}

// The top `size` bands of a leg.
data Top { size: BandCount, pattern: LegPattern }

fn parse_leg(text: Str, palette: Palette) -> List<LegPattern> {
  claim if succeeds { stand_for_leg(result, text, palette) }

  if text == bare_leg { return [LegPattern {}] }

  (tops, is_below_hidden) = parse_tops(text, palette)
  if tops.is_empty() { fail too_many_bands() }
  patterns = tops.map(top => top.finished(is_below_hidden))
  proof tops_stand_for(patterns, tops, is_below_hidden, text, palette)
  patterns
}

// Also returns whether the notes end with a hidden stretch.
fn parse_tops(text: Str, palette: Palette) -> (List<Top>, Bool) {
  claim if succeeds { follow(result.0, result.1, text.parts(','), palette) }

  var tops: List<Top> = [Top { size: 0, pattern: LegPattern {} }], is_below_hidden = false
  spec notes = text.parts(',')
  spec var done = 0
  for word in text.split(',') {
    invariant 0 <= done <= notes.size and _rest.remaining() == notes[done..]
    invariant follow(tops, is_below_hidden, notes[..done], palette)

    spec so_far = notes[..done]
    spec done += 1
    if word == "*" {
      is_below_hidden = true
      continue
    }

    if is_below_hidden { tops = with_hidden_stretch(tops, proof_only(palette.size())) }
    is_below_hidden = false
    color = if word == "?" { none } else { some(palette.color(word)) }
    longer = with_band(tops, color, proof_only(palette.size()))
    proof band_follows(tops, longer, color, so_far, word, palette)
    tops = longer
  }

  (tops, is_below_hidden)
}

fn with_hidden_stretch(tops: [Top], color_count: ProofOnly<Int>) -> List<Top> {
  proved require are_valid(tops, color_count)
  claim are_valid(result, color_count)
  claim every leg: Leg {
    every count in 0..5 {
      if has_top(leg, count) { ends_at(result, leg, count) == ends_by(tops, leg, count) }
    }
  }

  var longer = List<Top>()
  for done, top in tops {
    invariant are_valid(longer, color_count)
    invariant every leg: Leg {
      every count in 0..5 {
        if has_top(leg, count) {
          ends_at(longer, leg, count) == ends_by(tops[..done], leg, count)
        }
      }
    }

    var current = top
    loop {
      invariant are_valid(longer, color_count)
        and current.is_valid(color_count)
        and top.size <= current.size
      invariant every leg: Leg {
        if has_top(leg, current.size) { current.fits(leg) == top.fits(leg) }
      }

      invariant every leg: Leg {
        every count in 0..5 {
          if has_top(leg, count) {
            ends_at(longer, leg, count)
              == (ends_by(tops[..done], leg, count)
                or top.size <= count < current.size and top.fits(leg))
          }
        }
      }

      _ = longer.push_unique(current)
      if current.size == leg_slots { break }
      current = current.with_band(none)
    }
  }

  longer
}

// Adds a band at the bottom of each, and drops those that are full.
fn with_band(tops: [Top], seen: Color?, color_count: ProofOnly<Int>) -> List<Top> {
  proved require are_valid(tops, color_count) and is_note(seen, color_count)
  claim are_valid(result, color_count) and add_band(tops, result, seen)

  var longer = List<Top>()
  for top in tops {
    if top.size < leg_slots { longer.push(top.with_band(seen)) }
  }

  longer
}

fn Top.with_band(self, seen: Color?) -> Top {
  require @size < leg_slots
  claim result.size == @size + 1
  claim every count: Int {
    if @is_valid(count) and is_note(seen, count) { result.is_valid(count) }
  }

  claim every leg: Leg {
    if @is_valid(255) and is_note(seen, 255) {
      result.fits(leg) == (@fits(leg) and is_noted(band_at(leg, @size), seen))
    }
  }

  pattern = if seen is some(color) {
    LegPattern { ..@pattern, colors: code.leg_with_color(@pattern.colors, @size, color) }
  } else {
    LegPattern { ..@pattern, unread: code.leg_with_color(@pattern.unread, @size, 0xff) }
  }

  Top { size: @size + 1, pattern }
}

fn Top.finished(self, is_below_hidden: Bool) -> LegPattern {
  claim result.colors == @pattern.colors and result.unread == @pattern.unread
  claim every at in 0..4 {
    band_at(result.hidden, at) == if is_below_hidden and at >= @size { 0xff } else { 0 }
  } by bits

  LegPattern {
    ..@pattern,
    hidden: if is_below_hidden { u32(u64(0xffff_ffff) >> (8 * @size)) } else { 0 },
  }
}

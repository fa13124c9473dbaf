// A sighting, which may be partial. It's written like a code, with ? for a band whose color wasn't
// made out, and * for a stretch of leg that wasn't seen and may have any number of bands.
import ./code { BandCount, Code, Color, leg_slots }
import ./palette { Palette }

// What was seen in each slot. A slot whose byte is set in `unread` has a band of any color, and one
// that's set in `hidden` may also be empty. The others have what's in `colors`.
pub data Pattern { colors: Code = 0, unread: u64 = 0, hidden: u64 = 0 }

pub inline fn Pattern.known(self) -> u64 { ~(@unread | @hidden) }

pub inline fn Pattern.fits(self, form: Code) -> Bool {
  form & @known() == @colors and code.empty_slots(form) & @unread == 0
}

// A speller that's given these reads ? as 255 and * as 254.
pub const marks: List<Text> = ["?", "*"]

// Takes a sighting as a speller read it. Returns none if a hidden stretch has something below it.
pub inline fn pattern_of(symbols: Code) -> Pattern? {
  unread = code.empty_slots(~symbols)
  stars = code.empty_slots(~symbols ^ 0x0101_0101_0101_0101)
  next = (stars >> 8) & 0x00ff_ffff_00ff_ffff
  below = next | ((next >> 8) & 0x0000_ffff_0000_ffff) | ((next >> 16) & 0x0000_00ff_0000_00ff)
  if symbols & below != 0 { return none }
  Pattern { colors: symbols & ~(unread | stars), unread, hidden: stars | below }
}

// A form fits a sighting if it fits any of these. There's only one, unless a hidden stretch has
// something below it, and then there's one for each number of bands that it could hide.
pub fn parse(text: Str, names: Palette) -> List<Pattern> {
  (left, right) = palette.split_legs(text)
  lefts = parse_leg(left, names, first_slot: 0)
  rights = parse_leg(right, names, first_slot: leg_slots)
  lefts.flat_map(on_left => rights.map(on_right => Pattern {
    colors: on_left.colors | on_right.colors,
    unread: on_left.unread | on_right.unread,
    hidden: on_left.hidden | on_right.hidden,
  }))
}

// The top `size` bands of a leg.
data Top { size: BandCount, pattern: Pattern }

fn parse_leg(text: Str, names: Palette, first_slot: Int) -> List<Pattern> {
  var tops: List<Top> = [Top { size: 0, pattern: Pattern {} }], is_below_hidden = false
  if text != palette.bare_leg {
    for word in text.split(',') {
      if word == "*" {
        is_below_hidden = true
        continue
      }

      if is_below_hidden { tops = with_hidden_stretch(tops, first_slot) }
      is_below_hidden = false
      color = if word == "?" { none } else { some(names.color(word)) }
      tops = tops.filter_map(top => top.with_band(color, first_slot))
    }
  }

  if tops.is_empty() { fail palette.too_many_bands() }
  tops.map(top => {
    var hidden: Code = 0
    for slot in top.size..leg_slots { hidden = code.with_color(hidden, first_slot + slot, 0xff) }
    if is_below_hidden { Pattern { ..top.pattern, hidden } } else { top.pattern }
  })
}

fn with_hidden_stretch(tops: [Top], first_slot: Int) -> List<Top> {
  var longer = List<Top>()
  for top in tops {
    var next: Top? = top
    while next is some(current) {
      _ = longer.push_unique(current)
      next = current.with_band(none, first_slot)
    }
  }

  longer
}

// Adds a band at the bottom, or returns none if the leg is full.
fn Top.with_band(self, seen: Color?, first_slot: Int) -> Top? {
  if @size == leg_slots { return none }
  slot = first_slot + @size
  pattern = if seen is some(color) {
    Pattern { ..@pattern, colors: code.with_color(@pattern.colors, slot, color) }
  } else {
    Pattern { ..@pattern, unread: code.with_color(@pattern.unread, slot, 0xff) }
  }

  Top { size: @size + 1, pattern }
}

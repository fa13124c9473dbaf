// The names of the colors, and how a code is written with them: R,O/G,B is red over orange on the
// left leg, and green over blue on the right.
part proofs/palette

import ./code { Code, Color, Leg, leg_slots, no_band }
import ./lines { Invalid }
import ./notation { Words }

// How a leg with no bands is written.
pub const bare_leg = "none"

const max_colors = 255
const punctuation = ascii_set(",/?*")

// Color n's name is names[n - 1].
pub type Palette { pub readonly names: List<Text> = [], colors: Map<Text, Color> = Map() }
  claim @names.size <= max_colors
  claim every name in @names {
    notation.is_word(name) and not name.has('?') and not name.has('*')
  }
  claim every at, name in @names { @colors.get(name) == at + 1 }
  claim every name, color in @colors { color != no_band and @names.get(Int(color) - 1) == name }

pub spec fn Palette.words(self) -> Words { Words { names: @names, wildcards: [] } }

pub fn Palette.new() -> Palette { Palette {} }

pub fn Palette.add(edit self, name: Str) -> Color {
  require not name.is_empty() and name.bytes.all(byte => byte > ' ')  // It's one word of a line.
  claim if succeeds { @names == old @names + [name] and result == @names.size }

  if name == bare_leg or name.find_in(punctuation) is not none {
    fail Invalid {
      message: "a color can't be named {bare_leg}, or have any of , / ? * in its name",
    }
  }

  if @colors.has(name) {
    fail Invalid { message: "the color '{name}' is listed twice" }
  }

  if @names.size == max_colors {
    fail Invalid { message: "there can be at most {max_colors} colors" }
  }

  @names.push(name)
  color = u8(@names.size)
  @colors[name] = color
  color
}

pub fn Palette.color(self, name: Str) -> Color {
  claim if succeeds {
    @words().of(result) == name.bytes and 0 < result <= @names.size
  }

  claim every color: Color {
    if 0 < color <= @names.size and @words().of(color) == name.bytes {
      succeeds and result == color
    }
  }

  @colors.get(name) else fail Invalid { message: "'{name}' isn't one of the plan's colors" }
}

pub fn Palette.size(self) -> Size { @names.size }

pub fn Palette.name(self, color: Color) -> Str { @names[Int(color) - 1] }

// Splits a code or a sighting into its left and right legs.
pub fn split_legs(text: Str) -> (Str, Str) {
  claim if succeeds { text.parts('/') == [result.0.bytes, result.1.bytes] }
  claim succeeds == (text.parts('/') is [first, second] and first.size > 0 and second.size > 0)

  (left, rest) = text.cut('/')
  if rest is some(right) and not left.is_empty() and not right.is_empty() and not right.has('/') {
    return (left, right)
  }

  fail Invalid { message: "expected two legs, as in R,O/G,B or R,O/{bare_leg}, but got '{text}'" }
}

pub fn too_many_bands() -> Invalid {
  Invalid { message: "a leg can have at most {leg_slots} bands" }
}

pub fn Palette.parse_code(self, text: Str) -> Code {
  // A written code reads back as the same code, and no other text is accepted.
  claim every worn: Code {
    if @words().spell(worn, text) { succeeds and result == worn }
  }

  claim if succeeds { @words().spell(result, text) }

  prove every worn: Code {
    if @words().spell(worn, text) {
      spec (on_left, on_right) = (code.left_leg(worn), code.right_leg(worn))
      text.parts('/') == [@words().written_leg(on_left), @words().written_leg(on_right)]
        and @words().written_leg(on_left).size > 0
        and @words().written_leg(on_right).size > 0
        and worn == code.join(on_left, on_right)
    }
  } by {
    notation.code_splits(@words(), worn)
  }

  (left, right) = split_legs(text)
  (left_leg, right_leg) = (@parse_leg(left), @parse_leg(right))
  proof {
    code.legs_of_join(left_leg, right_leg)
    notation.same_parts(text, @words().written(code.join(left_leg, right_leg)), '/')
  }

  code.join(left_leg, right_leg)
}

fn Palette.parse_leg(self, text: Str) -> Leg {
  claim every leg: Leg {
    if @words().can_write_leg(leg) and text.bytes == @words().written_leg(leg) {
      succeeds and result == leg
    }
  }

  claim if succeeds {
    @words().can_write_leg(result) and text.bytes == @words().written_leg(result)
  }

  prove every leg: Leg {
    (@words().can_write_leg(leg) and text.bytes == @words().written_leg(leg))
      == if text == bare_leg { leg == 0 } else { @has_names(leg, text.parts(',')) }
  } by {
    leg_by_names(self, leg, text)
  }

  if text == bare_leg { return 0 }
  @parse_bands(text)
}

fn Palette.parse_bands(self, text: Str) -> Leg {
  claim every leg: Leg {
    if @has_names(leg, text.parts(',')) { succeeds and result == leg }
  }

  claim if succeeds { @has_names(result, text.parts(',')) }

  var colors = [no_band; leg_slots], count = 0
  for name in text.split(',') {
    invariant 0 <= count <= leg_slots
      and count <= text.parts(',').size
      and _rest.remaining() == text.parts(',')[count..]
    invariant every at in 0..4 {
      if at < count { @is_named(colors[at], text.parts(',')[at]) } else { colors[at] == no_band }
    }

    if count == leg_slots { fail too_many_bands() }
    colors[count] = @color(name)
    count += 1
  }

  packed = code.pack_leg(colors)
  prove every leg: Leg {
    if @has_names(leg, text.parts(',')) { leg == packed }
  } by {
    names_decide(self, leg, packed, text.parts(','))
  }

  packed
}
